import unicode

// Costs are worked out exactly, in ticks, and rounded to cents just once for each machine size. A
// tick is what one slot costs at $0.000001 an hour, so a very large bill has too many for an Int.
const ticks_in_cent = 40_000

pub type Dollars = Decimal(6)
pub type Rate = Dollars where 0 <= it <= 1000, "must be from 0 to 1,000"

// Half a cent is rounded up.
pub fn to_cents(ticks: i128) -> Int {
  require ticks >= 0
  claim -20_000 < result * 40_000 - ticks <= 20_000

  Int((ticks + ticks_in_cent / 2) / ticks_in_cent)
}

pub fn in_dollars(cents: Int) -> Text {
  sign = if cents < 0 { "−" } else { "" }
  "{sign}${(cents.abs() / 100).with_commas()}.{(cents.abs() % 100).zero_pad(2)}"
}

// Writes four decimals, or more if the rate has them.
pub fn write_rate(rate: Rate) -> Text {
  (dollars, decimals) = (rate.units / 1_000_000, rate.units % 1_000_000)
  if decimals % 100 == 0 { return "{dollars}.{(decimals / 100).zero_pad(4)}" }
  rate.text().without_trailing_zeros()
}

// Respells an entry with the digits 0 to 9, and with a point for its decimal mark.
pub fn in_plain_digits(typed: Str, decimal_mark: Str) -> Text {
  var number = ""
  for character in unicode.trim(typed).chars {
    if unicode.digit_value(character) is some(digit) {
      number.add("{digit}")
    } else if character is '٫' | '．' or "{character}" == decimal_mark {
      number.add(".")
    } else {
      number.push_char(character)
    }
  }

  number
}

// Reads a rate in any language's digits, with a point or with the person's own decimal mark.
pub fn read_rate(typed: Str, decimal_mark: Str) -> Rate? {
  var number = in_plain_digits(typed, decimal_mark)

  // Only the highest rate has thousands. Where decimals follow a comma, it could be taken for 1.
  if number == "1.000" and decimal_mark == "," { return none }
  if number.cut('.').0 == "1,000" { number = number.replace(",", "") }
  Rate.of(try Dollars.read(number))
}

expect [19_999, 20_000, 40_000].map(ticks => to_cents(ticks)) == [0, 1, 1]
expect [5, 123_456, -250].map(in_dollars) == ["$0.05", "$1,234.56", "−$2.50"]
