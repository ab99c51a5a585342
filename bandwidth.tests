import random
import sim
import tasks
import ./helpers { regulator_of }

fn Regulator.grants(self) -> List<Int> { @accounts.map(account => account.grant()) }

fn Regulator.lent(self) -> List<Accesses> { @accounts.map(account => account.lent) }

fn Regulator.limits(self) -> List<Accesses> { @accounts.map(account => Accesses(account.limit())) }

fn Regulator.pauses(self) -> List<Bool> { @accounts.map(account => account.is_paused) }

fn Regulator.book_all(edit self, bookings: [Booking]) {
  for core, accesses in bookings { @book(core, accesses) }
}

// The core uses all that it gets, until it's paused.
fn Regulator.run_until_paused(edit self, core: Size) {
  while @on_overflow(core, @accounts[core].limit()) is :run(_) {}
}

// Core 0 was idle, so it has donated 30 of its 60. Core 1 used all of its 40.
fn with_idle_donor() -> Regulator {
  var regulator = regulator_of([60, 40])
  regulator.start_period([0, 40])
  regulator
}

// Cores 0 and 1 were idle, so they have donated 3 and 20.
fn with_two_donors() -> Regulator {
  var regulator = regulator_of([6, 40, 0], loan_size: 10)
  regulator.start_period([0, 0, 0])
  regulator
}

// Cores 2 and 3 have no budget and are paused, and core 1 will donate all of its 40.
fn with_two_asking() -> Regulator {
  var regulator = regulator_of([20, 40, 0, 0], loan_size: 10)
  for core in [2, 3] { regulator.run_until_paused(core) }
  regulator.book(1, 0)
  regulator
}

// Cores 1 and 2 are paused, and core 1 has then finished early.
fn with_withdrawn_request() -> Regulator {
  var regulator = regulator_of([30, 30, 40], loan_size: 10)
  for core in [1, 2] { regulator.run_until_paused(core) }
  regulator.finish_early(1, 30)
  regulator
}

// Setting up, and what is refused.

test "budgets have to add up to the total" {
  reservations = [Reservation { budget: 60 }, Reservation { budget: 40 }]
  expect Regulator.new(each(0, 99, 101), reservations, 20) fails WrongTotal { budgeted: 100, .. }
  expect Regulator.new(100, reservations, 20).accounts.map(account => account.limit()) == [60, 40]
}

test "a refusal says which sum is which" {
  refusal = WrongTotal { total: 99, budgeted: 100 }
  expect "{refusal}" == "the budgets add up to 100 accesses, but the total is 99"
}

test "a core that doesn't exist can't book" {
  sim.allow_panics(1)
  expect tasks.isolated(() => {
    var regulator = regulator_of([60, 40])
    regulator.book(2, 5)
    regulator.bookings
  }) fails tasks.StopReport { .. }
}

test "a core that doesn't exist can't finish early" {
  sim.allow_panics(1)
  expect tasks.isolated(() => {
    var regulator = regulator_of([60, 40], loan_size: 10)
    regulator.finish_early(2, 0)
    regulator.pool()
  }) fails tasks.StopReport { .. }
}

test "a core that doesn't exist can't overflow" {
  sim.allow_panics(1)
  expect tasks.isolated(() => {
    var regulator = regulator_of([60, 40])
    regulator.on_overflow(2, 0)
  }) fails tasks.StopReport { .. }
}

test "a period can't start with too few counts, or too many" {
  counts = List.filled(each(1, 3), Accesses(0))
  sim.allow_panics(1)
  expect tasks.isolated(() => {
    var regulator = regulator_of([60, 40])
    regulator.start_period(counts)
    regulator.pool()
  }) fails tasks.StopReport { .. }
}

test "a regulator with no cores can start a period" {
  var regulator = regulator_of([])
  regulator.start_period([])
  expect regulator.total == 0 and regulator.pool() == 0 and regulator.line.is_empty()
}

// Predictions and loans.

test "each core's demand is predicted from its own count" {
  var regulator = regulator_of([60, 40])
  regulator.start_period([16, 40])
  expect regulator.accounts.map(account => account.predicted) == [39, 40]
}

test "an overflow left over from the last period pauses nobody" {
  var regulator = regulator_of([60, 40])
  regulator.start_period([60, 40])
  expect regulator.on_overflow(1, 3) == :run(37)
}

test "a greedy core borrows a loan at a time, until the pool is empty" {
  var regulator = with_idle_donor()
  expect regulator.pool() == 30 and regulator.grants() == [60, 40]
  expect regulator.on_overflow(1, 40) == :run(20)
  expect regulator.on_overflow(1, 60) == :run(10)
  expect regulator.on_overflow(1, 70) == :pause
  expect regulator.pool() == 0 and regulator.grants() == [30, 70]
}

test "a donor takes back what hasn't been lent, and has everything in the next period" {
  var regulator = with_idle_donor()
  expect regulator.on_overflow(1, 40) == :run(20)
  expect regulator.on_overflow(0, 30) == :run(10)
  expect regulator.on_overflow(0, 40) == :pause

  regulator.start_period([40, 60])
  expect regulator.pool() == 0 and regulator.grants() == [60, 40]
}

test "a loan is drawn from as many donors as it takes, lowest number first" {
  var regulator = with_two_donors()
  expect regulator.accounts.map(account => account.donation()) == [3, 20, 0]
  expect regulator.on_overflow(2, 0) == :run(10)
  expect regulator.lent() == [3, 7, 0]
  expect regulator.on_overflow(2, 10) == :run(10)
  expect regulator.on_overflow(2, 20) == :run(3)
  expect regulator.on_overflow(2, 23) == :pause
}

test "accesses that slipped past the limit come out of the next loans" {
  var regulator = with_idle_donor()
  expect regulator.on_overflow(1, 63) == :run(7)
}

test "a core past its limit gets the fewest whole loans that let it run" {
  var regulator = with_two_donors()
  expect regulator.on_overflow(2, 14) == :run(6)
  expect regulator.accounts[2].borrowed == 20 and regulator.lent() == [3, 17, 0]
}

test "a donor past its limit takes back its own donation, and then borrows a whole loan" {
  var regulator = with_two_donors()
  expect regulator.on_overflow(0, 7) == :run(9)
  expect regulator.accounts[0].borrowed == 10 and regulator.lent() == [0, 10, 0]
}

test "a count far past the limit is covered at once, however small the loans" {
  var regulator = regulator_of([0, 1 << 47], loan_size: 1)
  regulator.start_period([0, 0])
  expect regulator.on_overflow(0, 1 << 45) == :run(1)
  expect regulator.on_overflow(0, 1 << 47) == :pause
  expect regulator.grants() == [1 << 46, 1 << 46]
}

test "the largest total can be lent to a core with no budget" {
  most = (1 << 48) - 1
  var regulator = regulator_of([0, most], loan_size: most)
  for _ in 0..48 { regulator.start_period([0, 0]) }
  expect regulator.on_overflow(0, 0) == :run(most)
  expect regulator.on_overflow(0, most) == :pause
}

// Protected cores.

test "a protected core lends nothing however long it's idle" {
  var regulator = regulator_of([60, 40], protected: [0])
  for _ in 0..100 {
    regulator.start_period([0, 40])
    expect regulator.on_overflow(1, 40) == :pause
    expect regulator.accounts[0].limit() == 60
  }
}

test "a protected core may borrow" {
  var regulator = regulator_of([60, 40], protected: [0])
  regulator.start_period([60, 0])
  expect regulator.on_overflow(0, 60) == :run(20)
}

test "a protected core and one that was paused keep their budgets, whatever they book" {
  var regulator = regulator_of([60, 40], loan_size: 10, protected: [0])
  expect regulator.on_overflow(1, 40) == :pause
  regulator.book(0, 5)
  regulator.book(1, 5)
  regulator.start_period([0, 40])
  expect regulator.limits() == [60, 40] and regulator.pool() == 0
  expect regulator.accounts.map(account => account.predicted) == [5, 40]
}

test "a protected core that finishes early gives up nothing" {
  var regulator = regulator_of([60, 40], loan_size: 10, protected: [0])
  regulator.finish_early(0, 25)
  expect regulator.limits() == [60, 40] and regulator.accounts[0].donation() == 0
  expect regulator.on_overflow(1, 40) == :pause
}

test "a protected core can withdraw its request too" {
  var regulator = regulator_of([60, 40], loan_size: 10, protected: [1])
  regulator.run_until_paused(1)
  regulator.finish_early(1, 40)
  regulator.finish_early(0, 25)
  expect regulator.limits() == [25, 40] and regulator.pauses() == [false, true]
}

// A pause, and the period after it.

test "a core that has used its budget stays paused until the next period" {
  var regulator = regulator_of([60, 40])
  expect regulator.on_overflow(1, 40) == :pause
  expect regulator.on_overflow(1, each(0, 40)) == :pause
  expect regulator.accounts.map(account => account.is_paused) == [false, true]

  regulator.start_period([60, 40])
  expect not regulator.accounts[1].is_paused and regulator.accounts[1].limit() == 40
}

test "a core that was paused has its whole budget in the next period, even if it was resumed" {
  var regulator = regulator_of([60, 10, 30], loan_size: 10)
  regulator.start_period([0, 10, 30])
  for core in [1, 0] { regulator.run_until_paused(core) }
  regulator.finish_early(2, 0)
  expect regulator.limits() == [40, 50, 0] and regulator.pauses() == [false, false, false]

  if each(false, true) { regulator.book(0, 5) }
  regulator.start_period([30, 50, 0])
  expect regulator.accounts[0].limit() == 60

  regulator.start_period([0, 10, 0])
  expect regulator.accounts[0].limit() == 30
}

test "a paused core with no budget stays paused until it gets a loan" {
  var regulator = regulator_of([0, 0, 40])
  expect regulator.on_overflow(0, 0) == :pause and regulator.on_overflow(1, 0) == :pause

  // Core 2 used its whole budget, so it donates nothing.
  regulator.start_period([0, 0, 40])
  expect regulator.accounts.map(account => account.is_paused) == [true, true, false]

  // Now it donates enough for one loan.
  regulator.start_period([0, 0, 0])
  expect regulator.accounts.map(account => account.is_paused) == [false, true, false]
  expect regulator.grants() == [20, 0, 20]
}

test "a new period forgets a paused core's highest count" {
  var regulator = regulator_of([60, 0], loan_size: 10)
  for reported in [0, 25] { expect regulator.on_overflow(1, reported) == :pause }

  regulator.start_period([0, 25])
  expect regulator.limits() == [30, 10] and regulator.pauses() == [false, false]
}

test "a core with no budget that was resumed isn't waiting for the next period's first loan" {
  var regulator = regulator_of([0, 40], loan_size: 10)
  regulator.run_until_paused(0)
  regulator.finish_early(1, 0)
  expect regulator.limits() == [10, 0]

  regulator.start_period([10, 0])
  expect regulator.limits() == [0, 20] and regulator.pauses() == [false, false]
}

test "a core with no budget only counts as paused in a new period if its first loans leave it so" {
  var regulator = regulator_of([0, 0, 40])
  for core in [0, 1] { regulator.run_until_paused(core) }
  regulator.start_period([0, 0, 0])
  expect regulator.accounts.map(account => account.was_paused) == [false, true, false]
}

// The line.

test "paused cores with no budget take turns at the period's first loans" {
  var regulator = regulator_of([20, 0, 0, 0], loan_size: 10)
  expect regulator.line == [0, 1, 2, 3]

  periods: List<([Size; 4], [Accesses; 3])> = [
    ([0, 1, 2, 3], [10, 0, 0]),
    ([0, 2, 3, 1], [0, 10, 5]),
    ([0, 3, 2, 1], [0, 8, 10]),
    ([0, 1, 3, 2], [10, 0, 9]),
  ]
  for (expected_line, limits) in periods {
    for core in 1..4 { regulator.run_until_paused(core) }
    regulator.start_period([0] + regulator.limits()[1..])

    expect regulator.line == expected_line and regulator.limits()[1..] == limits
    for core in 1..4 {
      expect regulator.accounts[core].is_paused == (limits[core - 1] == 0)
    }
  }
}

test "ties keep their order in the line, and the last in line is served when it asks" {
  var regulator = regulator_of([40, 10, 10], loan_size: 10)
  regulator.start_period([0, 10, 10])
  expect regulator.on_overflow(1, 10) == :run(10)
  expect regulator.line == [0, 1, 2]

  regulator.start_period([0, 20, 10])
  expect regulator.line == [0, 2, 1]

  regulator.start_period([0, 10, 10])
  expect regulator.line == [0, 2, 1]
  expect regulator.on_overflow(1, 10) == :run(10)
}

test "taking back a donation doesn't cost a core its place in the line" {
  var regulator = with_idle_donor()
  expect regulator.on_overflow(0, 30) == :run(30)
  regulator.start_period([60, 40])
  expect regulator.line == [0, 1]
}

test "a tally loses a 1,024th of itself before it gains the last period's loans" {
  (count, expected_line) = each((2046, [0, 2, 1]), (2047, [0, 1, 2]))
  var regulator = regulator_of([10_000, 1, 1], loan_size: 1)
  regulator.start_period([0, 1, 1])
  expect regulator.on_overflow(1, 2048) == :run(1) and regulator.accounts[1].borrowed == 2048
  regulator.start_period([0, 2048, 1])
  expect regulator.line == [0, 2, 1]

  expect regulator.on_overflow(2, count) == :run(1)
  regulator.start_period([0, 1, count])
  expect regulator.line.map(core => Int(core)) == expected_line
}

test "a core that has been passed over once for each core goes first, whatever its tally" {
  var regulator = regulator_of([100, 0, 0], loan_size: 100)
  regulator.start_period([0, 0, 0])
  expect regulator.on_overflow(1, 0) == :run(50) and regulator.on_overflow(1, 50) == :pause
  expect regulator.on_overflow(2, 0) == :pause

  for period in 3..=10 {
    regulator.book(0, 99)
    regulator.start_period([0] + regulator.limits()[1..])
    if period is 6 | 10 {
      expect regulator.line == [1, 0, 2] and regulator.limits() == [99, 1, 0]
      expect regulator.on_overflow(1, 1) == :pause
    } else {
      expect regulator.line == [0, 2, 1] and regulator.limits() == [99, 0, 1]
      expect regulator.on_overflow(2, 1) == :pause
    }
  }
}

test "a core with no budget is passed over even in a period in which it withdrew" {
  var regulator = regulator_of([60, 0], loan_size: 10)
  regulator.run_until_paused(1)
  for expected_line in [[0, 1], [1, 0]] {
    regulator.finish_early(1, 0)
    regulator.finish_early(0, 59)
    expect regulator.pool() == 1 and regulator.pauses() == [false, true]

    regulator.start_period([59, 0])
    expect regulator.line.map(core => Int(core)) == expected_line
  }
}

test "a core is only passed over in a period that had a donation, even one that was taken back" {
  var regulator = regulator_of([60, 0], loan_size: 10)
  expect regulator.on_overflow(1, 0) == :pause
  for _ in 0..3 {
    regulator.start_period([60, 0])
    expect regulator.pool() == 0 and regulator.line == [0, 1]
  }

  for expected_line in [[0, 1], [1, 0]] {
    regulator.finish_early(1, 0)
    regulator.finish_early(0, 20)
    expect regulator.on_overflow(0, 20) == :run(40)
    regulator.start_period([60, 0])
    expect regulator.line.map(core => Int(core)) == expected_line
  }
}

// An idle core lends to equal ones that want all that they can get. Either they book one loan each,
// or they overflow at the same moments.
test "equal cores borrow about the same, however the pool divides among them" (seed: Int) {
  var rng = random.new(seed)
  borrowers = rng.between(2, 8)
  loan_size = rng.between(1000, 100_000)
  budget: Accesses = if rng.chance(0.5) { 0 } else { rng.between(1, 100_000) }
  idle_budget: Accesses = rng.between(1, 2 * borrowers * loan_size)
  is_booking = rng.chance(0.5)
  var regulator = regulator_of([idle_budget] + List.filled(borrowers, budget), loan_size)
  var borrowed = List.filled(borrowers, 0)

  for period in 1..=500 {
    if is_booking {
      for core in 1..=borrowers { regulator.book(core, budget + loan_size) }
    }

    regulator.start_period([0] + regulator.limits()[1..])
    while not is_booking and regulator.pauses()[1..].has(false) {
      for core in regulator.line.filter(core => core > 0) {
        _ = regulator.on_overflow(core, regulator.accounts[core].limit())
      }
    }

    // Someone has to go first, which is worth a loan, and the line slowly forgets who did.
    for index, edit total in borrowed { total += regulator.accounts[1 + index].borrowed }
    ranked = borrowed.sorted()
    expect ranked[borrowers - 1] - ranked[0] <= loan_size + period * loan_size.ceil_div(1024)
  }
}

test "a line of any length is reordered as a stable sort would" {
  cores = each(1, 2, 3, 7, 64, 1000, 100_000)
  most_borrowed = each(1, 3, 1000)
  var regulator = regulator_of([1 << 40] + List.filled(cores - 1, Accesses(0)), loan_size: 1)
  var rng = random.new(cores), idle = List.filled(cores, Accesses(0))
  var tallies = List.filled(cores, 0)
  regulator.start_period(idle)

  for _ in 0..3 {
    for core in 1..cores {
      amount = rng.between(0, most_borrowed)
      if amount > 0 { expect regulator.on_overflow(core, amount - 1) == :run(1) }
      tallies[core] += amount - tallies[core] / 1024
    }

    expected = regulator.line.sorted_by(core => tallies[core])
    regulator.start_period(idle)
    expect regulator.line == expected
  }
}

// Booking.

test "the latest booking is the next period's prediction, and later ones follow from it" {
  var regulator = regulator_of([60, 40], loan_size: 10)
  regulator.book(0, 10)
  regulator.book(0, 45)
  expect regulator.limits() == [60, 40]

  regulator.start_period([0, 40])
  expect regulator.limits() == [45, 40] and regulator.pool() == 15

  regulator.start_period([0, 40])
  expect regulator.limits() == [22, 40]
}

test "booking 0 donates the whole budget, and the core can still take back what's left" {
  var regulator = regulator_of([60, 40], loan_size: 10)
  regulator.book(0, 0)
  regulator.start_period([60, 40])
  expect regulator.limits() == [0, 40] and regulator.pool() == 60
  expect not regulator.accounts[0].is_paused

  expect regulator.on_overflow(1, 40) == :run(10)
  expect regulator.on_overflow(0, 0) == :run(50)
  regulator.start_period([20, 50])
  expect regulator.limits() == [60, 40]
}

test "bookings over the budget are filled exactly, in the line's order, until the pool is empty" {
  var regulator = regulator_of([10, 10, 50], loan_size: 10)
  regulator.book_all([33, 40, 14])
  regulator.start_period([10, 10, 0])
  expect regulator.limits() == [33, 23, 14] and regulator.pauses() == [false, false, false]

  regulator.book_all([33, 40, 14])
  regulator.start_period([33, 23, 14])
  expect regulator.line == [2, 1, 0] and regulator.limits() == [16, 40, 14]
}

test "bookings are filled after the first paused core with no budget, and before the others" {
  (booked, limits) = each((45, [45, 0, 10, 5]), (60, [50, 0, 10, 0]))
  var regulator = with_two_asking()
  regulator.book(0, booked)
  regulator.start_period([20, 0, 0, 0])
  expect regulator.accounts.map(account => account.limit()) == limits
  expect regulator.pauses() == [false, false, false, booked == 60]
}

test "the first paused core's loan counts toward its booking, and the next gets only its booking" {
  (booked, limits) = each((0, [10, 10]), (3, [10, 3]), (14, [14, 14]), (40, [40, 0]))
  var regulator = with_two_asking()
  regulator.book_all([20, 0, booked, booked])
  regulator.start_period([20, 0, 0, 0])
  expect regulator.accounts[2..].map(account => account.limit()) == limits
  expect regulator.pauses() == [false, false, false, booked == 40]
}

test "a booking of any size takes the pool, lowest donor first, and it isn't taken back" {
  var regulator = regulator_of([6, 40, 0], loan_size: 10)
  regulator.book(2, 4)
  regulator.start_period([0, 0, 0])
  expect regulator.lent() == [3, 1, 0]

  regulator.book_all([0, 0, each(47, 1 << 48, Int.max_value())])
  regulator.start_period([0, 0, 0])
  expect regulator.limits() == [0, 0, 46]
  expect regulator.on_overflow(1, 0) == :pause and regulator.limits() == [0, 0, 46]
}

// What a core gives up by finishing early.

test "a core that finishes early donates the rest of its budget, even in the first period" {
  var regulator = regulator_of([60, 40], loan_size: 10)
  regulator.finish_early(0, 25)
  expect regulator.limits() == [25, 40] and regulator.grants() == [60, 40]
  expect regulator.accounts[0].donation() == 35 and regulator.pool() == 35

  expect regulator.on_overflow(1, 40) == :run(10)
  expect regulator.grants() == [50, 50] and regulator.pool() == 25
}

test "a core may have work again and finish again, and its donation is the highest it has been" {
  var regulator = regulator_of([60, 40], loan_size: 10)
  regulator.finish_early(0, 25)
  expect regulator.on_overflow(1, 40) == :run(10)
  expect regulator.on_overflow(0, 25) == :run(25) and regulator.pool() == 0

  regulator.finish_early(0, 30)
  expect regulator.limits() == [30, 50] and regulator.pool() == 20
  expect regulator.accounts[0].donation() == 35
}

test "finishing at the limit or past it changes nothing" {
  var regulator = regulator_of([60, 40], loan_size: 10)
  for count in [60, 75, (1 << 48) - 1] {
    regulator.finish_early(0, count)
    expect regulator.limits() == [60, 40] and regulator.pool() == 0
  }
}

test "finishing early adds to the predicted leftovers, and changes no prediction" {
  var regulator = regulator_of([60, 40], loan_size: 10)
  regulator.start_period([0, 40])
  expect regulator.limits() == [30, 40] and regulator.pool() == 30

  regulator.finish_early(0, 8)
  expect regulator.limits() == [8, 40] and regulator.accounts[0].predicted == 30
  expect regulator.accounts[0].donation() == 52 and regulator.pool() == 52

  regulator.start_period([8, 40])
  expect regulator.limits() == [19, 40]
  expect regulator.accounts[0].donation() == 41 and regulator.pool() == 41
}

test "a core that finishes early gives up what it booked, but keeps its loan and its next booking" {
  var regulator = regulator_of([60, 40], loan_size: 10)
  regulator.book_all([85, 10])
  regulator.start_period([0, 40])
  expect regulator.limits() == [85, 10] and regulator.pool() == 5

  regulator.book(0, 50)
  regulator.finish_early(0, 20)
  expect regulator.limits() == [45, 10] and regulator.pool() == 45
  expect regulator.accounts[0].borrowed == 25

  regulator.start_period([20, 10])
  expect regulator.limits() == [50, 10] and regulator.pool() == 40
}

test "a core can give up the budget that it was promised after a pause" {
  var regulator = regulator_of([60, 40], loan_size: 10)
  regulator.run_until_paused(1)
  regulator.start_period([60, 40])
  regulator.finish_early(1, 5)
  expect regulator.limits() == [60, 5] and regulator.pool() == 35
}

test "loans go back to a lower-numbered donor once it has finished early" {
  var regulator = regulator_of([30, 30, 40], loan_size: 10)
  regulator.book(1, 0)
  regulator.start_period([30, 0, 40])
  expect regulator.on_overflow(2, 40) == :run(10) and regulator.lent() == [0, 10, 0]

  regulator.finish_early(0, 26)
  expect regulator.on_overflow(2, 50) == :run(10)
  expect regulator.lent() == [4, 16, 0] and regulator.pool() == 14
}

// Resuming a core within a period.

test "what a core gives up resumes the paused cores at once, in the line's order" {
  (count, limits, pool) = each((56, [10, 14, 0], 0), (45, [10, 20, 5], 0), (25, [20, 20, 10], 5))
  var regulator = regulator_of([60, 10, 10, 0], loan_size: 10)
  regulator.finish_early(0, 59)
  expect regulator.on_overflow(1, 10) == :run(1)
  regulator.start_period([59, 11, 10, 0])
  expect regulator.line == [0, 2, 3, 1]

  for core in 1..4 { regulator.run_until_paused(core) }
  regulator.finish_early(0, count)
  expect regulator.accounts[1..].map(account => account.limit()) == limits
  expect regulator.pauses() == [false, count >= 45, false, count == 56]
  expect regulator.pool() == pool
}

test "a core that slipped past its limit stays paused until its loans cover that" {
  var regulator = regulator_of([30, 30, 40], loan_size: 10)
  expect regulator.on_overflow(2, 65) == :pause

  regulator.finish_early(0, 18)
  expect regulator.limits() == [18, 30, 52] and regulator.accounts[2].is_paused

  regulator.finish_early(1, 0)
  expect regulator.limits() == [18, 0, 72] and not regulator.accounts[2].is_paused
}

test "a paused core is served for the highest count that its overflows gave" {
  (count, limit, is_paused, pool) = each((25, 60, false, 15), (50, 50, true, 0))
  var regulator = regulator_of([60, 40], loan_size: 10)
  for reported in [40, 55, 42] { expect regulator.on_overflow(1, reported) == :pause }

  regulator.finish_early(0, count)
  expect regulator.accounts[1].limit() == limit and regulator.accounts[1].is_paused == is_paused
  expect regulator.pool() == pool
}

test "the largest total can be given up to a paused core" {
  most = (1 << 48) - 1
  var regulator = regulator_of([0, most], loan_size: each(1, most))
  expect regulator.on_overflow(0, most - 1) == :pause
  regulator.finish_early(1, 0)
  expect regulator.on_overflow(0, most - 1) == :run(1) and regulator.on_overflow(1, 0) == :pause
}

// Withdrawing a request.

test "a paused core has nothing to give up, whatever count it finishes with" {
  var regulator = regulator_of([60, 40], loan_size: 10)
  regulator.run_until_paused(1)
  regulator.finish_early(1, each(0, 25, 40, 41))
  expect regulator.limits() == [60, 40] and regulator.pauses() == [false, true]
}

test "a paused core that has finished early leaves the loan to one with work" {
  var regulator = with_withdrawn_request()
  regulator.finish_early(0, 20)
  expect regulator.limits() == [20, 30, 50] and regulator.pauses() == [false, true, false]
}

test "a request stays withdrawn, even beside a pool, until the core overflows at its limit" {
  var regulator = with_withdrawn_request()
  regulator.finish_early(0, 5)
  if each(false, true) { expect regulator.on_overflow(1, 29) == :pause }
  expect regulator.limits() == [5, 30, 50] and regulator.pauses() == [false, true, false]
  expect regulator.pool() == 15

  expect regulator.on_overflow(1, 30) == :run(10)
}

test "a core that asks again is served for the highest count of its whole pause" {
  var regulator = regulator_of([60, 40], loan_size: 10)
  expect regulator.on_overflow(1, 55) == :pause
  regulator.finish_early(1, 55)

  if each(false, true) { expect regulator.on_overflow(1, 42) == :pause }
  regulator.finish_early(0, 25)
  expect regulator.on_overflow(1, 42) == :run(18)
}

test "the next period treats a core that withdrew like any paused core" {
  var regulator = regulator_of([60, 40, 0], loan_size: 10)
  for core in [1, 2] {
    regulator.run_until_paused(core)
    regulator.finish_early(core, 0)
  }

  regulator.start_period([0, 0, 0])
  expect regulator.limits() == [30, 40, 10] and regulator.pauses() == [false, false, false]
}

test "a core that withdrew and then booked is resumed with its booking" {
  var regulator = regulator_of([60, 0], loan_size: 10)
  expect regulator.on_overflow(1, 0) == :pause
  regulator.finish_early(1, 0)
  regulator.book(1, 25)

  regulator.start_period([0, 0])
  expect regulator.limits() == [30, 25] and regulator.pool() == 5
  expect regulator.pauses() == [false, false]
}
