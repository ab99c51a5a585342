fn regulator_of(budgets: [Accesses]) -> Regulator {
  Regulator.new(budgets.sum(), budgets.map(budget => Reservation { budget }))
}

test "budgets have to add up to the total" {
  reservations = [Reservation { budget: 60 }, Reservation { budget: 40 }]
  expect Regulator.new(each(0, 99, 101), reservations) fails WrongTotal { budgeted: 100, .. }
  expect Regulator.new(100, reservations).accounts.map(account => account.limit()) == [60, 40]
}

test "a core that has used its budget stays paused until the next period" {
  var regulator = regulator_of([60, 40])
  expect regulator.on_overflow(1, 40) == :pause
  expect regulator.on_overflow(1, each(0, 40)) == :pause
  expect regulator.accounts.map(account => account.is_paused) == [false, true]

  regulator.start_period([60, 40])
  expect not regulator.accounts[1].is_paused and regulator.accounts[1].limit() == 40
}

test "an overflow left over from the last period pauses nobody" {
  var regulator = regulator_of([60, 40])
  regulator.start_period([60, 40])
  expect regulator.on_overflow(1, 3) == :run(37)
}

test "each core's demand is predicted from its own count" {
  var regulator = regulator_of([60, 40])
  regulator.start_period([16, 40])
  expect regulator.accounts.map(account => account.predicted) == [39, 40]
}
