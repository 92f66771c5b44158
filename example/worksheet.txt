Income         Amount   Deducted    Taxable
  wages     72,000.00  18,518.58  53,481.42
  interest   1,250.50       0.00   1,250.50
  gains     15,000.00       0.00  15,000.00
  total     88,250.50  18,518.58  69,731.92

Allowances      Full  Withdrawn   Allowed
  personal  4,000.00   2,062.63  1,937.37

Expenses         Spent    Allowed
  medical     9,000.00   2,381.21
  local tax  12,400.00  10,000.00
  charity     4,200.00   4,200.00

Method      Deduction  Allowances    Taxable       Tax
  standard  15,000.00    1,937.37  71,313.13  9,045.86
  itemized  16,581.21    1,937.37  69,731.92  8,460.81  chosen

Brackets         From         To     Amount  Rate       Tax
  wages          0.00  12,000.00  12,000.00   10%  1,200.00
  wages     12,000.00  48,000.00  36,000.00   12%  4,320.00
  wages     48,000.00  53,481.42   5,481.42   22%  1,205.91
  interest  53,481.42  54,731.92   1,250.50   22%    275.11
  gains     54,731.92  60,000.00   5,268.08    0%      0.00
  gains     60,000.00  69,731.92   9,731.92   15%  1,459.79

Credits      Available      Used    Unused
  education   1,500.00  1,500.00      0.00
  solar       7,800.00  6,960.81    839.19  carried
  child       1,000.00      0.00  1,000.00  paid out

Result                Amount
  tax               8,460.81
  credits used      8,460.81
  credits paid out  1,000.00
  already paid      2,500.00
  refund            3,500.00

Carry into next year  Amount
  solar               839.19
