Income      Amount   Deducted    Taxable
  wages  70,000.00  10,000.00  60,000.00
  gains   8,000.00   3,000.00   5,000.00
  total  78,000.00  13,000.00  65,000.00

Allowances      Full  Withdrawn   Allowed   Against    Unused   Applied
  exempt    3,000.00       0.00  3,000.00     gains      0.00  3,000.00
  savings   1,000.00       0.00  1,000.00  interest  1,000.00      0.00

Method      Deduction  Allowances applied    Taxable        Tax
  standard  10,000.00            3,000.00  65,000.00   8,750.00  chosen
  itemized       0.00            3,000.00  75,000.00  10,750.00

Brackets       From         To     Amount  Rate       Tax
  wages        0.00  40,000.00  40,000.00   10%  4,000.00
  wages   40,000.00  60,000.00  20,000.00   20%  4,000.00
  gains   60,000.00  65,000.00   5,000.00   15%    750.00

Result                Amount
  tax               8,750.00
  credits used          0.00
  credits paid out      0.00
  already paid          0.00
  owed              8,750.00
