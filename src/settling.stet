// Turns the tax, the credits and what's been paid into the amount that's owed or refunded.

import ./credits { Credit, CreditLine }
import ./losses { LossLine }
import ./money { Money }

pub data Settlement {
  tax_after_credits: Money,
  credits_paid_out: Money,  // The unused part of the refundable credits.
  paid: Money,
  owed: Money,
  refund: Money,
  carry_forward: Map<Text, Money>,               // This is next year's `carried_in`.
  loss_carry_forward: Map<Text, Money> = Map(),  // This is next year's `losses_carried_in`.
}

// What the filer still has to pay, which is negative for a refund.
pub spec fn balance(lines: [CreditLine], tax: Int, paid: Int) -> Int {
  tax - credits.cents_used(lines) - credits.cents_paid_out(lines) - paid
}

// Each figure follows from the tax, the credits' lines and what was paid.
pub spec fn is_settled(settlement: Settlement, lines: [CreditLine], tax: Int, paid: Int) -> Bool {
  settlement.tax_after_credits.units == tax - credits.cents_used(lines)
    and settlement.credits_paid_out.units == credits.cents_paid_out(lines)
    and settlement.paid.units == paid
    and settlement.owed.units == max(balance(lines, tax, paid), 0)
    and settlement.refund.units == max(-balance(lines, tax, paid), 0)
}

// The map has the unused part of each nonrefundable credit, and nothing else. An entry of zero
// would get next year's filing refused, once a credit that's used up is dropped from the tables.
pub spec fn is_carried(carried: Map<Text, Money>, lines: [CreditLine]) -> Bool {
  (every line in lines {
    if line.kind == :nonrefundable and line.unused > 0 { carried.get(line.name) == line.unused }
  })
    and every name, amount in carried {
      amount > 0 and any line in lines {
        line.name == name and line.kind == :nonrefundable and line.unused == amount
      }
    }
}

pub fn settle(lines: [CreditLine], tax: Money, paid: Money, loss_lines: [LossLine]) -> Settlement {
  proved require credits.cents_used(lines) <= tax.units
  proved require every j in 0..lines.size {
    every i in 0..j { lines[i].name != lines[j].name }
  }

  proved require every j in 0..loss_lines.size {
    every i in 0..j { loss_lines[i].name != loss_lines[j].name }
  }

  claim fails == (credits.cents_paid_out(lines) + paid.units > money.max_money.units)
  claim if succeeds { is_settled(result, lines, tax.units, paid.units) }
  claim if succeeds { is_carried(result.carry_forward, lines) }
  claim if succeeds { losses.is_carried(result.loss_carry_forward, loss_lines) }

  var tax_after_credits = tax, credits_paid_out: Money = 0, carry_forward = Map<Text, Money>()
  for at, line in lines {
    invariant tax_after_credits.units == tax.units - credits.cents_used(lines[..at])

    tax_after_credits -= line.used
    match line.kind {
      :refundable => credits_paid_out = money.add(credits_paid_out, line.unused)
      :nonrefundable => if line.unused > 0 { carry_forward[line.name] = line.unused }
      :expiring => {}
    }
  }

  covered = money.add(paid, credits_paid_out)
  Settlement {
    tax_after_credits,
    credits_paid_out,
    paid,
    owed: money.excess(tax_after_credits, covered),
    refund: money.excess(covered, tax_after_credits),
    carry_forward,
    loss_carry_forward: losses.carry_forward(loss_lines),
  }
}

// With the same credits, a lower tax never leaves a higher balance.
pub proof fn less_tax_is_no_worse(
  low: [CreditLine],
  high: [CreditLine],
  listed: [Credit],
  carried_in: Map<Text, Money>,
  low_tax: Int,
  high_tax: Int,
) {
  require low_tax <= high_tax
  require credits.is_used_in_order(low, listed, carried_in, low_tax)
  require credits.is_used_in_order(high, listed, carried_in, high_tax)

  claim low_tax - credits.cents_used(low) <= high_tax - credits.cents_used(high)
  claim credits.cents_paid_out(low) >= credits.cents_paid_out(high)

  if listed.size > 0 {
    last = listed.size - 1
    less_tax_is_no_worse(low[..last], high[..last], listed[..last], carried_in, low_tax, high_tax)
  }
}
