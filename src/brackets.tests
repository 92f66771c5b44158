const schedule: Schedule = [
  Bracket { from: 0, percent: 10 },
  Bracket { from: 100, percent: 20 },
  Bracket { from: 300, percent: 50 },
]

test "a span is cut at each edge that it crosses" {
  expect split(schedule, 50, 400) == [
    Slice { from: 50, to: 100, percent: 10, tax: 5 },
    Slice { from: 100, to: 300, percent: 20, tax: 40 },
    Slice { from: 300, to: 400, percent: 50, tax: 50 },
  ]
}

test "a span that starts and ends on edges has no empty slice" {
  expect split(schedule, 100, 300) == [Slice { from: 100, to: 300, percent: 20, tax: 40 }]
  expect split(schedule, 100, 100).is_empty()
}

test "only the cent above an edge pays the higher rate" {
  expect split(schedule, 299, 300.01) == [
    Slice { from: 299, to: 300, percent: 20, tax: 0.20 },
    Slice { from: 300, to: 300.01, percent: 50, tax: 0.01 },
  ]
}

test "a schedule starts from zero and rises" {
  zero = Bracket { from: 0, percent: 10 }
  five = Bracket { from: 5, percent: 10 }
  nine = Bracket { from: 9, percent: 10 }
  expect Schedule.of([zero, five, nine]) is not none
  expect Schedule.of([]) is none
  expect Schedule.of([five]) is none
  expect Schedule.of([zero, five, five]) is none
  expect Schedule.of([zero, nine, five]) is none
}
