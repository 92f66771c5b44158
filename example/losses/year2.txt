Income      Amount    Losses  After losses   Deducted    Taxable
  wages  55,000.00      0.00     55,000.00  10,000.00  45,000.00
  gains  12,000.00  3,500.00      8,500.00       0.00   8,500.00
  total  67,000.00  3,500.00     63,500.00  10,000.00  53,500.00

Losses      Available  Against own  Against other  Given back  Carried
  shares     3,500.00     3,500.00           0.00        0.00     0.00
  business       0.00         0.00           0.00        0.00     0.00
  rental         0.00         0.00           0.00        0.00     0.00

Method      Deduction  Allowances    Taxable       Tax
  standard  10,000.00        0.00  53,500.00  5,525.00  chosen
  itemized       0.00        0.00  63,500.00  8,275.00

Brackets       From         To     Amount  Rate       Tax
  wages        0.00  40,000.00  40,000.00   10%  4,000.00
  wages   40,000.00  45,000.00   5,000.00   20%  1,000.00
  gains   45,000.00  50,000.00   5,000.00    0%      0.00
  gains   50,000.00  53,500.00   3,500.00   15%    525.00

Result                Amount
  tax               5,525.00
  credits used          0.00
  credits paid out      0.00
  already paid          0.00
  owed              5,525.00
