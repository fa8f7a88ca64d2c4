test write_rate {
  0        => "0.0000"
  0.096    => "0.0960"
  0.06701  => "0.06701"
  0.067006 => "0.067006"
  0.000001 => "0.000001"
  1000     => "1000.0000"
}

test "a rate reads back as it's shown" (rate: Rate) {
  expect read_rate(write_rate(rate), each(".", ",")) == rate
}

test "the highest rate can have its comma, and no other comma is dropped" {
  expect read_rate(each("1000", "1,000", "1,000.00"), ".") == Rate(1000)
  expect read_rate(each("0,125", "1,00", "1,0000", "1,000.000001"), ".") is none
}

test "where decimals follow a comma, an entry that could be 1 or 1,000 is refused" {
  expect read_rate(each("1,000", "1.000"), ",") is none
  expect read_rate("1,00", ",") == Rate(1) and read_rate("1000", ",") == Rate(1000)
}
