{
  "income": {"wages": 60000, "gains": 4000},
  "losses": {"shares": 10000}
}
