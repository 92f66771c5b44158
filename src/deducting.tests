import ./allowances { Allowance }
import ./samples { amounts, example_tables, with_allowance }

fn deduct_from(income: Income, tables: Tables, method: Method, medical: Money = 0) -> Deducted {
  filing = Filing { income, expenses: amounts([("medical", medical)]) }
  deduct(tables, filing, method, income, allowances.allow(tables.allowances, income))
}

// A standard deduction of 200, and an allowance of 50 that has no kind.
fn small_tables() -> Tables {
  tables = Tables { ..example_tables(), standard_deduction: 200 }
  with_allowance(tables, "personal", Allowance { amount: 50 })
}

test "the deduction and the allowances both come off the bottom" {
  expect deduct_from(Income { wages: 900, gains: 100 }, small_tables(), :standard, medical: 999)
    == Deducted { expenses: [], deduction: 200, taxable: Income { wages: 650, gains: 100 } }
  expect deduct_from(Income { wages: 100 }, small_tables(), :standard).taxable == Income {}
}

test "the itemized deduction is what's allowed of the expenses" {
  deducted = deduct_from(Income { wages: 900, gains: 100 }, small_tables(), :itemized, medical: 350)
  expect deducted.expenses == [ExpenseLine { name: "medical", spent: 350, allowed: 300 }]
  expect (deducted.deduction, deducted.taxable) == (300, Income { wages: 550, gains: 100 })
}

test "what's exempt comes off its own kind before the deduction does" {
  var tables = Tables { ..example_tables(), standard_deduction: 15 }
  tables.allowances["savings"] = Allowance { amount: 22, against: :interest }
  tables.allowances["exempt"] = Allowance { amount: 9, against: :gains }
  income = Income { wages: 10, interest: 30, dividends: 40, gains: 49 }
  expect deduct_from(income, tables, :standard).taxable
    == Income { interest: 3, dividends: 40, gains: 40 }
}
