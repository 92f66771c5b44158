{
  "brackets": {
    "ordinary": [
      {"from": 0, "percent": 10},
      {"from": 12000, "percent": 12},
      {"from": 48000, "percent": 22}
    ],
    "gains": [
      {"from": 0, "percent": 0},
      {"from": 60000, "percent": 15}
    ]
  },
  "standard_deduction": 15000,
  "itemized_deductions": {
    "medical": {"floor_percent": 7.5},
    "local tax": {"cap": 10000},
    "charity": {}
  },
  "allowances": {
    "personal": {"amount": 4000, "withdrawal": {"above": 80000, "percent": 25}}
  },
  "credits": [
    {"name": "education", "kind": "expiring", "amount": 1500},
    {"name": "solar", "kind": "nonrefundable", "amount": 7000},
    {"name": "child", "kind": "refundable", "amount": 1000}
  ]
}
