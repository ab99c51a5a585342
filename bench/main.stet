// Times the regulator's four calls alone, and then whole simulations.
import bandwidth { Accesses, Regulator, Reservation }
import random
import bandwidth/simulation { Core, Playback, Policy, RunTime, Scenario }

// Half of the cores are idle, and the others borrow until they're paused.
fn time_overflows(cores: Size, periods: Size) {
  reservations = List.filled(cores, Reservation { budget: 50_000 })
  var regulator = Regulator.new(cores * 50_000, reservations, loan_size: 10_000)
  var counts = List.filled(cores, Accesses(0)), overflows = 0

  start = Clock.monotonic()
  for _ in 0..periods {
    for core in 0..cores by 2 {
      counts[core] = regulator.accounts[core].limit()
      loop {
        overflows += 1
        :run(more) = regulator.on_overflow(core, counts[core]) else break
        counts[core] += more
      }
    }

    regulator.start_period(counts)
  }

  nanoseconds = 1e9 * (Clock.monotonic() - start).float_seconds() / F64(overflows)
  Console.print(
    "{cores} cores: {nanoseconds.to_fixed(1)} ns an overflow, with its share of the timer"
  )
}

// One core has the whole budget, and lends it to the others. Each of those borrows a random number
// of loans, so the timer has to reorder the whole line.
fn time_shuffled_line(cores: Size, periods: Size) {
  var reservations = List.filled(cores, Reservation { budget: 0 })
  reservations[0] = Reservation { budget: 1 << 40 }
  var rng = random.new(1), elapsed = 0s
  counts = List.filled(cores, Accesses(0))

  for _ in 0..periods {
    // Earlier tallies would keep much of the line in order, so each round has a new regulator.
    var regulator = Regulator.new(1 << 40, reservations, loan_size: 1)
    regulator.start_period(counts)
    for core in 1..cores { _ = regulator.on_overflow(core, rng.below(1_000_000)) }
    start = Clock.monotonic()
    regulator.start_period(counts)
    elapsed += Clock.monotonic() - start
  }

  nanoseconds = 1e9 * elapsed.float_seconds() / F64(periods * cores)
  Console.print("{cores} cores: the timer takes {nanoseconds.to_fixed(0)} ns a core, if all move")
}

// Half of the cores book 0, and the others book twice their budgets.
fn time_bookings(cores: Size, periods: Size) {
  reservations = List.filled(cores, Reservation { budget: 50_000 })
  var regulator = Regulator.new(cores * 50_000, reservations, loan_size: 10_000)
  counts = List.filled(cores, Accesses(0))

  start = Clock.monotonic()
  for _ in 0..periods {
    for core in 0..cores { regulator.book(core, core % 2 * 100_000) }
    regulator.start_period(counts)
  }

  nanoseconds = 1e9 * (Clock.monotonic() - start).float_seconds() / F64(periods * cores)
  Console.print(
    "{cores} cores: {nanoseconds.to_fixed(1)} ns a booking, with its share of the timer"
  )
}

// Half of the cores finish early, each with one loan's worth left. The others may be paused first.
fn time_early_finishes(cores: Size, periods: Size, has_pauses: Bool) {
  reservations = List.filled(cores, Reservation { budget: 50_000 })
  var regulator = Regulator.new(cores * 50_000, reservations, loan_size: 10_000)
  counts = List.filled(cores, Accesses(50_000))  // So no period starts with a donation.

  start = Clock.monotonic()
  for _ in 0..periods {
    if has_pauses {
      for core in 1..cores by 2 { _ = regulator.on_overflow(core, 50_000) }
    }

    for core in 0..cores by 2 { regulator.finish_early(core, 40_000) }
    regulator.start_period(counts)
  }

  nanoseconds = 1e9 * (Clock.monotonic() - start).float_seconds() / F64(periods * cores / 2)
  paused = if has_pauses { "half" } else { "none" }
  Console.print("{cores} cores: {nanoseconds.to_fixed(0)} ns an early finish, with {paused} paused")
}

// Every fourth core plays back, and the rest render at different rates.
fn time_simulation(core_count: Size, policy: Policy, time: RunTime) {
  shot = Playback { rate: 150, frame_interval: 1s / 24, frame_sizes: [3_200_000, 2_000_000] }
  cores = List.filled_by(core_count, core => {
    if core % 4 == 0 { return Core { task: :playback(shot), budget: 150_000 } }
    Core { task: :render(250 + core), budget: 40_000 }
  })

  total = cores.sum(core => core.budget)
  scenario = Scenario {
    bus_capacity: 100 * core_count,
    period: 1ms,
    total,
    loan_size: 10_000,
    cores,
  }

  start = Clock.monotonic()
  accesses = simulation.run(scenario, policy, time).sum(report => report.accesses)
  elapsed = Clock.monotonic() - start
  Console.print(
    "{core_count} cores: simulated {time} of {policy.name} ({accesses.with_commas()} accesses) in {elapsed}"
  )
}

fn main() {
  time_overflows(4, periods: 10_000_000)
  time_overflows(4096, periods: 10_000)
  time_shuffled_line(256, periods: 10_000)
  time_shuffled_line(4096, periods: 1000)
  time_shuffled_line(65_536, periods: 50)
  time_bookings(4096, periods: 10_000)
  for has_pauses in [false, true] {
    time_early_finishes(4, periods: 10_000_000, has_pauses)
    time_early_finishes(4096, periods: 50, has_pauses)
  }

  for policy in [Policy.sharing, Policy.booking] {
    time_simulation(4, policy, 1h)
    time_simulation(64, policy, 1m)
  }
}
