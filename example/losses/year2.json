{
  "income": {"wages": 55000, "gains": 12000},
  "losses": {"shares": 500},
  "losses_carried_in": {"shares": 3000.00}
}
