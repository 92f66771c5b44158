{
  "income": {"wages": 55000, "gains": 8000},
  "expenses": {"charity": 2000},
  "paid": 5200
}
