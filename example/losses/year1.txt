Income      Amount    Losses  After losses   Deducted    Taxable
  wages  60,000.00  3,000.00     57,000.00  10,000.00  47,000.00
  gains   4,000.00  4,000.00          0.00       0.00       0.00
  total  64,000.00  7,000.00     57,000.00  10,000.00  47,000.00

Losses      Available  Against own  Against other  Given back   Carried
  shares    10,000.00     4,000.00       3,000.00        0.00  3,000.00
  business       0.00         0.00           0.00        0.00      0.00
  rental         0.00         0.00           0.00        0.00      0.00

Method      Deduction  Allowances    Taxable       Tax
  standard  10,000.00        0.00  47,000.00  5,400.00  chosen
  itemized       0.00        0.00  57,000.00  7,400.00

Brackets       From         To     Amount  Rate       Tax
  wages        0.00  40,000.00  40,000.00   10%  4,000.00
  wages   40,000.00  47,000.00   7,000.00   20%  1,400.00

Result                Amount
  tax               5,400.00
  credits used          0.00
  credits paid out      0.00
  already paid          0.00
  owed              5,400.00

Losses to carry into next year    Amount
  shares                        3,000.00
