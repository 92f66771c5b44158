// Uses credits against the tax, one after another.

import ./money { Money }
import ./names

// The kinds differ only in what happens to the part that the tax doesn't use up.
pub type Kind =
  | refundable     // It's paid out.
  | nonrefundable  // It's carried into next year.
  | expiring       // It's lost. This kind isn't refundable either.

pub data Credit { name: Text, kind: Kind, amount: Money }

// They're used in this order. Two of one name would both get what was carried in under it.
pub type Credits = List<Credit>
  where names.are_distinct(it.map(credit => credit.name)), "two credits have the same name"

// `available` is this year's amount and what was carried in. It's split into `used` and `unused`.
pub data CreditLine { name: Text, kind: Kind, available: Money, used: Money, unused: Money }

// Skipping an unknown credit would lose it, and a refundable one would pay out a credit that was
// nonrefundable when it was earned.
pub type BadCarry = unknown(Text) | refundable(Text)

BadCarry is Shown {
  fn text(self) -> Text {
    match self {
      :unknown(name) => "the credit \"{name}\" is carried in, but isn't in the tables"
      :refundable(name) => "the credit \"{name}\" is refundable, so it can't be carried in"
    }
  }
}

pub spec fn can_carry_in(credits: [Credit], carried_in: Map<Text, Money>) -> Bool {
  every name, _ in carried_in {
    any credit in credits { credit.name == name and credit.kind != :refundable }
  }
}

fn check_carried_in(credits: Credits, carried_in: Map<Text, Money>) {
  claim succeeds == can_carry_in(credits, carried_in)

  kinds = Map.of(credits, credit => (credit.name, credit.kind))
  for name, _ in carried_in {
    kind = kinds.get(name) else fail BadCarry.unknown(name)
    if kind == :refundable { fail BadCarry.refundable(name) }
  }
}

pub spec fn cents_available(credit: Credit, carried_in: Map<Text, Money>) -> Int {
  credit.amount.units + if carried_in.get(credit.name) is some(amount) { amount.units } else { 0 }
}

pub spec fn cents_used(lines: [CreditLine]) -> Int { lines.sum(line => line.used.units) }

pub spec fn cents_paid_out(lines: [CreditLine]) -> Int {
  lines.sum(line => if line.kind == :refundable { line.unused.units } else { 0 })
}

pub spec fn cents_refundable(credits: [Credit]) -> Int {
  credits.sum(credit => if credit.kind == :refundable { credit.amount.units } else { 0 })
}

// Each credit has a line, and pays all that it can of the tax that those before it left.
pub spec fn is_used_in_order(
  lines: [CreditLine],
  credits: [Credit],
  carried_in: Map<Text, Money>,
  tax: Int,
) -> Bool {
  lines.size == credits.size and every at, line in lines {
    line.name == credits[at].name
      and line.kind == credits[at].kind
      and line.available.units == cents_available(credits[at], carried_in)
      and line.used.units == min(line.available.units, tax - cents_used(lines[..at]))
      and line.used.units + line.unused.units == line.available.units
  }
}

pub fn use_in_order(
  credits: Credits,
  carried_in: Map<Text, Money>,
  tax: Money,
) -> List<CreditLine> {
  claim succeeds
    == (can_carry_in(credits, carried_in)
      and every credit in credits { cents_available(credit, carried_in) <= money.max_money.units })
  claim if succeeds { is_used_in_order(result, credits, carried_in, tax.units) }
  claim if succeeds { 0 <= cents_used(result) <= tax.units }

  claim if succeeds {
    cents_paid_out(result)
      <= cents_refundable(credits)
      <= credits.sum(credit => cents_available(credit, carried_in))
  }

  // Nothing is left unused while there's tax to pay, and no credit jumps the queue.
  claim if succeeds {
    every at, line in result {
      if line.unused > 0 { cents_used(result[..=at]) == tax.units }
    }
  }

  check_carried_in(credits, carried_in)
  var lines = List<CreditLine>(), tax_left = tax
  for at, credit in credits {
    invariant is_used_in_order(lines, credits[..at], carried_in, tax.units)
    invariant tax_left.units == tax.units - cents_used(lines) and tax_left <= tax

    available = money.add(credit.amount, carried_in.get(credit.name) else 0)
    used = min(available, tax_left)
    unused = available - used
    lines.push(CreditLine { name: credit.name, kind: credit.kind, available, used, unused })
    tax_left -= used
  }

  lines
}
