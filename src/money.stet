// Exact amounts and rates. All of the library's rounding is in `share`.

// Any currency that has hundredths. Differences and sums are of this type.
pub type Amount = Decimal(2)

pub type Money = Amount where it >= 0, "can't be negative"

// The most that an Amount can hold, which is about 92 quadrillion.
pub const max_money: Money = Amount.units(Int.max_value())

pub type Rate = Decimal(4)

// 7.5 means 7.5%.
pub type Percent = Rate where 0 <= it <= 100, "must be from 0 to 100"

// 100%, in a Percent's units.
const whole = 1_000_000

pub data TooLarge {}

TooLarge is Shown {
  fn text(self) -> Text { "the amounts add up to more than {max_money}" }
}

// The percentage of a number of cents, to the nearest cent. Half a cent rounds up.
pub spec fn exact_share(cents: Int, percent: Percent) -> Int {
  (cents * percent.units + 500_000) / 1_000_000
}

pub fn share(amount: Money, percent: Percent) -> Money {
  claim result.units == exact_share(amount.units, percent)
  claim result <= amount

  Amount.units(amount.units.mul_div(percent.units, whole, :half_up) else never)
}

// How far `amount` is above `threshold`, or zero if it isn't.
pub fn excess(amount: Money, threshold: Money) -> Money {
  claim result.units == max(amount.units - threshold.units, 0)

  if amount > threshold { amount - threshold } else { 0 }
}

pub fn add(a: Money, b: Money) -> Money {
  claim fails == (a.units + b.units > max_money.units)
  claim if succeeds { result.units == a.units + b.units }

  if a > max_money - b { fail TooLarge {} }
  a + b
}

pub fn sum(amounts: [Money]) -> Money {
  spec exact = amounts.sum(amount => amount.units)
  claim fails == (exact > max_money.units)
  claim if succeeds { result.units == exact }

  var total: Money = 0
  for amount in amounts { total = add(total, amount) }
  total
}
