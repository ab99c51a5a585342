import ./bandwidth { Reservation }

test "when the pool holds one loan, each paused core waits a period for each that's ahead of it" {
  reservations = [Reservation { budget: 20 }] + List.filled(5, Reservation { budget: 0 })
  var regulator = Regulator.new(20, reservations, loan_size: 20)

  // The donor is idle in every other period, so only half of them have a donation.
  var calls = List<Call>()
  for period in 0..20 {
    for core in 1..6 { calls.push(:on_overflow(core, 20)) }
    calls.push(:start_period([if period % 2 == 0 { 0 } else { 20 }, 0, 0, 0, 0, 0]))
  }

  core = each(1..6)
  expect regulator.on_overflow(core, 0) == :pause
  expect periods_passed_over(edit regulator, core, calls) == core - 1
  expect regulator.accounts[core].borrowed == 10
}
