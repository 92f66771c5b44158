// Income by kind, and the ways to take an amount off it.

import ./money { Money }

// From the bottom of the stack to the top. The last three are investment income.
pub type Kind = wages | other | interest | dividends | gains

pub data Income {
  wages: Money = 0,
  other: Money = 0,  // Anything else that isn't from investments, such as a pension.
  interest: Money = 0,
  dividends: Money = 0,
  gains: Money = 0,
}

// The year's income before losses, and what they left of it.
pub data Netted { before: Income, after: Income }

pub fn Income.of_kind(self, kind: Kind) -> Money {
  match kind {
    :wages => @wages
    :other => @other
    :interest => @interest
    :dividends => @dividends
    :gains => @gains
  }
}

pub fn Income.add(edit self, kind: Kind, amount: Money) {
  match kind {
    :wages => @wages += amount
    :other => @other += amount
    :interest => @interest += amount
    :dividends => @dividends += amount
    :gains => @gains += amount
  }
}

pub spec fn Income.cents(self) -> Int {
  @wages.units + @other.units + @interest.units + @dividends.units + @gains.units
}

pub fn Income.total(self) -> Money fails money.TooLarge {
  claim fails == (@cents() > money.max_money.units)
  claim if succeeds { result.units == @cents() }

  var total: Money = 0
  for kind in Kind.all { total = money.add(total, @of_kind(kind)) }
  total
}

// Takes all that it can of `wanted` from one kind, and returns how much that was.
pub fn take_from(edit income: Income, kind: Kind, wanted: Money) -> Money {
  part = min(wanted, income.of_kind(kind))
  match kind {
    :wages => income.wages -= part
    :other => income.other -= part
    :interest => income.interest -= part
    :dividends => income.dividends -= part
    :gains => income.gains -= part
  }

  part
}

// Takes all that it can of `wanted` from the bottom of the stack up, and returns how much that was.
pub fn take_from_bottom(edit income: Income, wanted: Money) -> Money {
  claim result.units == min(wanted.units, (old income).cents())
  claim (old income).covers(income) and income.cents() == (old income).cents() - result.units
  claim stack_of(income) == stack_of(old income).lowered(result.units)

  var rest = wanted
  for kind in Kind.all { rest -= take_from(edit income, kind, rest) }
  wanted - rest
}

// What's left of each kind once `amount` has come off the bottom.
pub fn less_from_bottom(take income: Income, amount: Money) -> Income {
  claim stack_of(result) == stack_of(old income).lowered(amount.units)
  claim result.cents() == max((old income).cents() - amount.units, 0)

  _ = take_from_bottom(edit income, amount)
  income
}

// No kind of `part` is more than this income has of that kind.
pub spec fn Income.covers(self, part: Income) -> Bool {
  part.wages <= @wages
    and part.other <= @other
    and part.interest <= @interest
    and part.dividends <= @dividends
    and part.gains <= @gains
}

// An Income in exact cents, for claims. They use this and not the methods above, so that a slip in
// the code can't change what's claimed of it.
pub spec data Stack { wages: Int, other: Int, interest: Int, dividends: Int, gains: Int }

pub spec fn Stack.cents(self) -> Int { @wages + @other + @interest + @dividends + @gains }

pub spec fn Stack.of_kind(self, kind: Kind) -> Int {
  match kind {
    :wages => @wages
    :other => @other
    :interest => @interest
    :dividends => @dividends
    :gains => @gains
  }
}

pub spec fn stack_of(income: Income) -> Stack {
  Stack {
    wages: income.wages.units,
    other: income.other.units,
    interest: income.interest.units,
    dividends: income.dividends.units,
    gains: income.gains.units,
  }
}

// What's left of each kind once `cents` have come off the bottom.
pub spec fn Stack.lowered(self, cents: Int) -> Stack {
  earned = @wages + @other
  Stack {
    wages: max(@wages - cents, 0),
    other: max(@other - max(cents - @wages, 0), 0),
    interest: max(@interest - max(cents - earned, 0), 0),
    dividends: max(@dividends - max(cents - earned - @interest, 0), 0),
    gains: max(@gains - max(cents - earned - @interest - @dividends, 0), 0),
  }
}
