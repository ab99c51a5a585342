import ./helpers { regulator_of }

test "when the pool holds one loan, each paused core waits a period for each that's ahead of it" {
  var regulator = regulator_of([20, 0, 0, 0, 0, 0], loan_size: 20)

  // The donor is idle in every other period, so only half of them have a donation.
  var calls = List<Call>()
  for period in 0..20 {
    for core in 1..6 { calls.push(:event(core, :overflow(20))) }
    calls.push(:start_period([if period % 2 == 0 { 0 } else { 20 }, 0, 0, 0, 0, 0]))
  }

  core = each(1..6)
  expect regulator.on_overflow(core, 0) == :pause
  expect periods_passed_over(edit regulator, core, calls) == core - 1
  expect regulator.accounts[core].borrowed == 10
}

test "a core that books the whole pool in every period can't keep the paused cores waiting" {
  var regulator = regulator_of([20, 1, 0, 0, 0], loan_size: 5)

  var calls = List<Call>()
  for _ in 0..10 {
    for core in 2..5 { calls.push(:event(core, :overflow(21))) }
    calls.extend([:book(0, 0), :book(1, 1000), :start_period([0, 1, 0, 0, 0])])
  }

  core = each(2..5)
  expect regulator.on_overflow(core, 0) == :pause
  expect periods_passed_over(edit regulator, core, calls) == core - 2
  expect regulator.accounts[core].borrowed == 5 and regulator.accounts[1].borrowed == 15
}

test "paused cores take turns when the only donations come from finishing early" {
  var regulator = regulator_of([20, 1, 0, 0, 0], loan_size: 5)

  // A loan of 5 can't resume a core that has slipped to 21, but it's still that core's turn.
  (count, stays_paused) = each((1, false), (21, true))
  var calls = List<Call>()
  for _ in 0..10 {
    calls.extend([:book(0, 20), :start_period([15, 1, 0, 0, 0])])
    for core in 1..5 { calls.push(:event(core, :overflow(count))) }
    calls.push(:event(0, :finish(15)))
  }

  core = each(2..5)
  expect regulator.on_overflow(core, 0) == :pause
  expect periods_passed_over(edit regulator, core, calls) == core - 1
  expect regulator.accounts[core].borrowed == 5
  expect regulator.accounts[core].is_paused == stays_paused
}

test "a core with a large tally waits until it's overdue" {
  var regulator = regulator_of([100, 0, 0], loan_size: 100)
  regulator.start_period([0, 0, 0])

  var calls = List<Call>()
  for _ in 0..10 {
    calls.extend([:event(2, :overflow(1)), :book(0, 99), :start_period([0, 0, 1])])
  }

  expect regulator.on_overflow(1, 50) == :pause
  expect periods_passed_over(edit regulator, 1, calls) == 3
  expect regulator.accounts[1].borrowed == 1
}

test "periods in which a core withdraws don't count toward its wait" {
  var regulator = regulator_of([60, 0], loan_size: 10)
  var calls = List<Call>()
  for _ in 0..10 {
    calls.extend([:event(1, :finish(0)), :event(0, :finish(59)), :start_period([59, 0])])
  }

  calls.push(:event(0, :finish(59)))

  expect regulator.on_overflow(1, 0) == :pause
  expect periods_passed_over(edit regulator, 1, calls) == 0
  expect regulator.accounts[1].borrowed == 1
}

test "a core can use what it booked after another has taken all of the pool" {
  var regulator = regulator_of([60, 40], loan_size: 10)
  verdict = verdict_after_booking(
    edit regulator,
    0,
    45,
    counts: [0, 40],
    events: [(1, :finish(5)), (1, :overflow(100))],
    count: 5,
  )
  expect verdict == :run(40) and regulator.pool() == 0
}

test "a core that goes on counting while it's paused is resumed past all of that" {
  var regulator = regulator_of([60, 40], loan_size: 10)
  events: List<(Size, Event)> = [
    (1, :overflow(71)),
    (0, :finish(45)),
    (0, :finish(0)),
    (1, :overflow(99)),
  ]
  expect highest_count_in_pause(edit regulator, 1, 40, events) == 71
  expect regulator.accounts[1].limit() == 75
}

test "a core that finished while it was paused leaves all of the pool to the others" {
  var regulator = regulator_of([60, 40], loan_size: 10)
  expect regulator.on_overflow(1, 40) == :pause
  finish_while_paused(edit regulator, 1, 40, [
    (1, :overflow(39)),
    (0, :finish(25)),
    (1, :finish(0)),
  ])
  expect regulator.pool() == 35
}
