{
  "brackets": {
    "ordinary": [{"from": 0, "percent": 10}, {"from": 40000, "percent": 20}],
    "gains": [{"from": 0, "percent": 0}, {"from": 50000, "percent": 15}]
  },
  "standard_deduction": 10000,
  "itemized_deductions": {"medical": {"floor_percent": 5}, "charity": {}},
  "losses": [
    {"name": "shares", "against": "gains", "limit": 3000},
    {"name": "business", "against": "other"},
    {"name": "rental", "against": "other", "limit": 0}
  ]
}
