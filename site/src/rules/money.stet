// Costs are worked out exactly, in ticks. A tick is what one slot costs at $0.0001 an hour. They're
// rounded to cents just once for each machine size.
const ticks_in_cent = 400

pub type Dollars = Decimal(4)
pub type Rate = Dollars where 0 <= it <= 1000, "must be from 0 to 1,000"

// Half a cent is rounded up.
pub fn to_cents(ticks: Int) -> Int {
  require ticks >= 0
  claim -200 < result * 400 - ticks <= 200

  (ticks + ticks_in_cent / 2) / ticks_in_cent
}

pub fn in_dollars(cents: Int) -> Text {
  sign = if cents < 0 { "−" } else { "" }
  "{sign}${(cents.abs() / 100).with_commas()}.{(cents.abs() % 100).zero_pad(2)}"
}

expect [199, 200, 400].map(to_cents) == [0, 1, 1]
expect [5, 123_456, -250].map(in_dollars) == ["$0.05", "$1,234.56", "−$2.50"]
