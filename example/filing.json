{
  "income": {"wages": 72000, "interest": 1250.50, "gains": 15000},
  "expenses": {"medical": 9000, "local tax": 12400, "charity": 4200},
  "carried_in": {"solar": 800},
  "paid": 2500
}
