// Income by kind, and the ways to take an amount off it.

import ./money { Money }

// From the bottom of the stack to the top. The last three are investment income.
pub type Kind = wages | other | interest | dividends | gains

pub data Income {
  wages: Money = 0,
  other: Money = 0,  // Anything else that isn't from investments, such as a pension.
  interest: Money = 0,
  dividends: Money = 0,
  gains: Money = 0,
}

pub fn Income.of_kind(self, kind: Kind) -> Money {
  match kind {
    :wages => @wages
    :other => @other
    :interest => @interest
    :dividends => @dividends
    :gains => @gains
  }
}

pub fn Income.add(edit self, kind: Kind, amount: Money) {
  match kind {
    :wages => @wages += amount
    :other => @other += amount
    :interest => @interest += amount
    :dividends => @dividends += amount
    :gains => @gains += amount
  }
}

// What's left of each kind.
pub fn Income.less(self, taken: Income) -> Income {
  proved require @covers(taken)

  Income {
    wages: @wages - taken.wages,
    other: @other - taken.other,
    interest: @interest - taken.interest,
    dividends: @dividends - taken.dividends,
    gains: @gains - taken.gains,
  }
}

pub spec fn Income.cents(self) -> Int {
  @wages.units + @other.units + @interest.units + @dividends.units + @gains.units
}

pub fn Income.total(self) -> Money fails money.TooLarge {
  claim fails == (@cents() > money.max_money.units)
  claim if succeeds { result.units == @cents() }

  var total: Money = 0
  for kind in Kind.all { total = money.add(total, @of_kind(kind)) }
  total
}

// Takes all that it can of `wanted` from what's left of one kind, and returns how much that was.
pub fn take_from(kind: Kind, wanted: Money, income: Income, edit taken: Income) -> Money {
  proved require income.covers(taken)

  part = min(wanted, income.of_kind(kind) - taken.of_kind(kind))
  taken.add(kind, part)
  part
}

// No kind of `part` is more than this income has of that kind.
pub spec fn Income.covers(self, part: Income) -> Bool {
  part.wages <= @wages
    and part.other <= @other
    and part.interest <= @interest
    and part.dividends <= @dividends
    and part.gains <= @gains
}

// An Income in exact cents, for claims. They use this and not the methods above, so that a slip in
// the code can't change what's claimed of it.
pub spec data Stack { wages: Int, other: Int, interest: Int, dividends: Int, gains: Int }

pub spec fn Stack.cents(self) -> Int { @wages + @other + @interest + @dividends + @gains }

pub spec fn Stack.of_kind(self, kind: Kind) -> Int {
  match kind {
    :wages => @wages
    :other => @other
    :interest => @interest
    :dividends => @dividends
    :gains => @gains
  }
}

pub spec fn stack_left(income: Income, taken: Income) -> Stack {
  Stack {
    wages: income.wages.units - taken.wages.units,
    other: income.other.units - taken.other.units,
    interest: income.interest.units - taken.interest.units,
    dividends: income.dividends.units - taken.dividends.units,
    gains: income.gains.units - taken.gains.units,
  }
}

pub spec fn stack_of(income: Income) -> Stack {
  Stack {
    wages: income.wages.units,
    other: income.other.units,
    interest: income.interest.units,
    dividends: income.dividends.units,
    gains: income.gains.units,
  }
}

// What's left of each kind once `cents` have come off the bottom.
pub spec fn Stack.lowered(self, cents: Int) -> Stack {
  earned = @wages + @other
  Stack {
    wages: max(@wages - cents, 0),
    other: max(@other - max(cents - @wages, 0), 0),
    interest: max(@interest - max(cents - earned, 0), 0),
    dividends: max(@dividends - max(cents - earned - @interest, 0), 0),
    gains: max(@gains - max(cents - earned - @interest - @dividends, 0), 0),
  }
}
