{
  "brackets": {
    "ordinary": [{"from": 0, "percent": 10}, {"from": 40000, "percent": 20}],
    "gains": [{"from": 0, "percent": 0}, {"from": 50000, "percent": 15}]
  },
  "standard_deduction": 10000,
  "itemized_deductions": {"charity": {}},
  "credits": [{"name": "solar", "kind": "nonrefundable", "amount": 500}]
}
