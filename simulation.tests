import random
import ./helpers { scenario_of, short_budget }

// Alone, each frame takes 400 of its 1,000 microseconds. The render would fill the bus by itself.
fn studio(is_protected: Bool) -> Scenario {
  frames = Playback { rate: 4, frame_interval: 1ms, frame_sizes: [1600] }
  cores: List<Core> = [
    Core { task: :playback(frames), budget: 40, is_protected },
    Core { task: :render(36), budget: 20 },
  ]

  scenario_of(cores, bus_capacity: 10, period: 10us, loan_size: 10)
}

// The demo's machine, with other cores.
fn workstation(cores: [Core], loan_size: LoanSize = 10_000) -> Scenario {
  scenario_of(cores, bus_capacity: 400, period: 1ms, loan_size: loan_size)
}

fn workstation_playback() -> Core {
  frame_sizes: List<FrameSize> = [3_200_000, 2_000_000, 2_100_000, 1_900_000]
  frames = Playback { rate: 150, frame_interval: 41_666us, frame_sizes }
  Core { task: :playback(frames), budget: 150_000 }
}

fn steady_playback(budget: Accesses, rate: Rate, frame_size: FrameSize) -> Core {
  frames = Playback { rate, frame_interval: 41_666us, frame_sizes: [frame_size] }
  Core { task: :playback(frames), budget }
}

// The first can use only 50,000 of its budget in a period, and the second needs more than its own.
fn slow_and_fast_playback() -> List<Core> {
  slow = steady_playback(budget: 90_000, rate: 50, frame_size: 1_500_000)
  fast = steady_playback(budget: 30_000, rate: 200, frame_size: 3_000_000)
  [slow, fast]
}

fn renders(count: Size, budget: Accesses) -> List<Core> {
  List.filled(count, Core { task: :render(300), budget })
}

// A number from `low` to `high` that's often at either end, and otherwise of any magnitude.
fn any_magnitude(edit rng: random.Rng, low: Int, high: Int) -> Int {
  match rng.below(4) {
    0 => low
    1 => high
    else => max(low, rng.between(low, high) >> rng.below(40))
  }
}

// No regulation, fixed budgets and sharing.

test "budgets that miss the total are refused under every policy" {
  scenario = Scenario { ..studio(is_protected: false), total: 61 }
  expect run(scenario, each(Policy.all), 1ms) fails WrongTotal { total: 61, budgeted: 60 }
}

test "an unregulated render makes every frame late" {
  // Playback gets a tenth of the bus, so frames finish every 1.6 ms.
  expect run(studio(is_protected: false), :unregulated, 8ms) == [
    CoreReport {
      accesses: 8000,
      frames: FrameReport { finished: 5, late: 8, worst_delay: 3600us, mean_delay: 2400us },
    },
    CoreReport { accesses: 72_000 },
  ]
}

test "fixed budgets keep playback on time, for one interrupt a period" {
  reports = run(studio(is_protected: false), :fixed, 8ms)
  expect reports[0].frames is some(FrameReport { finished: 8, late: 0, .. })
  expect reports[1] is CoreReport { accesses: 16_000, borrowed: 0, overflows: 800, .. }
}

test "sharing gives the render what playback lends" {
  reports = run(studio(is_protected: false), :sharing, 8ms)
  expect reports[0].frames is some(FrameReport { finished: 8, late: 0, .. })
  expect reports[0].lent > 0 and reports[1].borrowed == reports[0].lent
  expect reports[1].accesses == 16_000 + reports[1].borrowed
}

test "protected playback runs just as it does with fixed budgets" {
  scenario = studio(is_protected: true)
  expect run(scenario, :sharing, 8ms) == run(scenario, :fixed, 8ms)
}

test "another core's loans can make protected playback late, unless that donor is protected too" {
  (is_protected, late, worst_delay) = each((false, 6, 27_585us), (true, 0, 8175us))
  player = Core { ..workstation_playback(), is_protected: true }
  donor = Core { task: :idle, budget: 130_000, is_protected }
  cores = [player, donor] + List.filled(3, Core { task: :render(900), budget: 40_000 })
  frames = run(workstation(cores), :sharing, 1s)[0].frames
  expect frames?.late == late and frames?.worst_delay == worst_delay
}

test "a render that's granted nothing stays paused, and out of playback's way" {
  frames = Playback { rate: 4, frame_interval: 1ms, frame_sizes: [3800] }
  cores: List<Core> = [
    Core { task: :playback(frames), budget: 40, is_protected: true },
    Core { task: :render(36), budget: 0 },
  ]
  scenario = scenario_of(cores, bus_capacity: 10, period: 10us, loan_size: 10)

  // The render's counter overflows in the first microsecond.
  reports = run(scenario, each(:fixed, :sharing), 8ms)
  expect reports[0].frames == FrameReport { finished: 8, late: 0, worst_delay: 1us, mean_delay: 0s }
  expect reports[1] == CoreReport { overflows: 1, paused: 8ms - 1us }
}

test "a run can end partway through a period" {
  cores: List<Core> = [Core { task: :render(10), budget: 25 }, Core { task: :idle, budget: 40 }]
  scenario = scenario_of(cores, bus_capacity: 10, period: 10us, loan_size: 100)

  // The render makes 25 accesses, then 25 and a loan of 20, and then 25 and 5 of a loan of 30.
  expect run(scenario, :sharing, 23us) == [
    CoreReport { accesses: 100, borrowed: 50, overflows: 4, paused: 12us },
    CoreReport { lent: 50 },
  ]
}

// Booking.

test "playback borrows for the frames that it books, and lends its budget between them" {
  reports = run(short_budget(), :booking, 60us)
  expect reports[0] is CoreReport { borrowed: 30, lent: 30, .. }
    and reports[0].frames?.finished == 3
  expect reports[2] is CoreReport { accesses: 222, borrowed: 162, .. }
}

test "a period that the run's end cuts short is booked as a whole one" {
  // The frame that arrives at 25 is booked, although the run is over by then.
  expect run(short_budget(), :booking, 21us)[0] is CoreReport { borrowed: 15, lent: 0, .. }
}

test "booking has the delays of fixed budgets, and still speeds up the renders" {
  (budget, policy, late, worst_delay, rendered) = each(
    (40_000, Policy.fixed, 0, 6084us, 1_200_000_000),
    (40_000, Policy.sharing, 0, 7708us, 2_005_173_561),
    (40_000, Policy.booking, 0, 6084us, 1_958_250_000),
    (83_333, Policy.fixed, 0, 17_624us, 2_499_990_000),
    (83_333, Policy.sharing, 120, 29_989us, 3_336_633_274),
    (83_333, Policy.booking, 0, 17_624us, 2_957_790_000),
  )

  reports = run(workstation([workstation_playback()] + renders(3, budget)), policy, 10s)
  expect reports[0].frames?.late == late and reports[0].frames?.worst_delay == worst_delay
  expect reports[1..].sum(report => report.accesses) == rendered
}

test "playback that needs more than its budget only beats the renders to the pool by booking" {
  player = Core { ..workstation_playback(), budget: 60_000 }
  scenario = workstation([player, Core { task: :idle, budget: 90_000 }] + renders(3, 40_000))
  expect run(scenario, :fixed, 10s)[0].frames?.late == 120
  expect run(scenario, :sharing, 10s)[0].frames?.late == 120

  reports = run(scenario, :booking, 10s)
  expect reports[0].frames?.late == 0 and reports[0].frames?.worst_delay == 6633us
  expect reports[0] is CoreReport { borrowed: 425_382_799, lent: 301_740_000, .. }
  expect reports[2..].sum(report => report.accesses) == 1_976_177_210
}

test "a slow playback leaves what it can't use for one that needs it" {
  reports = run(workstation(slow_and_fast_playback()), :booking, 10s)
  expect reports.map(report => report.frames?.late) == [0, 0]
  expect reports[1].borrowed == 448_354_400
}

test "a paused render borrows ahead of the bookings, unless it has a budget of even 1" {
  (budget, late, rendered) = each((0, 16, 9_990_000), (1, 0, 9_947_800))
  reports = run(workstation(slow_and_fast_playback() + renders(1, budget)), :booking, 1s)
  expect reports[0].frames?.late == 0 and reports[1].frames?.late == late
  expect reports[2].accesses == rendered
}

test "slow playbacks make room lowest-numbered first, unless they're protected" {
  (protected, first_lent, second_lent, borrowed) = each(
    ([false, false, false], 20, 10, 30),
    ([false, false, true], 20, 10, 30),
    ([true, false, false], 0, 20, 20),
  )

  var cores = List<Core>()
  for core, (budget, rate) in [(30, 1), (30, 1), (10, 4)] {
    frames = Playback { rate, frame_interval: 1ms, frame_sizes: [1000] }
    cores.push(Core { task: :playback(frames), budget, is_protected: protected[core] })
  }

  reports = run(scenario_of(cores, bus_capacity: 100, period: 10us, loan_size: 10), :booking, 20us)
  expect reports.map(report => report.lent) == [first_lent, second_lent, 0]
  expect reports[2].borrowed == borrowed
}

test "a lone playback keeps even what it can't use from the renders" {
  player = Core { ..workstation_playback(), budget: 280_000 }
  cores = [player] + List.filled(3, Core { task: :render(900), budget: 40_000 })
  reports = run(workstation(cores), :booking, 10s)
  expect reports[0].lent == 1_316_000_000 and reports[0].frames?.late == 0
}

// Who gets the pool.

test "renders that overflow in the same microsecond are served in the line's order" {
  render = Core { task: :render(10), budget: 10 }
  cores: List<Core> = [Core { task: :idle, budget: 16 }, render, render]
  scenario = scenario_of(cores, bus_capacity: 100, period: 10us, loan_size: 100)

  reports = run(scenario, :sharing, 50us)
  expect reports[1] is CoreReport { accesses: 72, borrowed: 22, .. }
  expect reports[2] is CoreReport { accesses: 77, borrowed: 27, .. }
}

test "31 renders with no budget borrow about the same, and no frame is late" {
  reports = run(workstation([workstation_playback()] + renders(31, budget: 0)), :sharing, 1s)
  borrowed = reports[1..].map(report => report.borrowed)
  expect borrowed.min() == 2_816_088 and borrowed.max() == 2_825_152
  expect borrowed.sum() == 87_450_023
  expect reports[0].frames is some(FrameReport { finished: 24, late: 0, .. })
}

test "renders take turns at loans as large as the pool" {
  cores = [workstation_playback()] + renders(3, budget: 40_000)
  reports = run(workstation(cores, loan_size: 150_000), :sharing, 1s)
  expect reports[1..].map(report => report.borrowed) == [26_908_122, 26_854_107, 26_938_678]
}

test "a small donation doesn't make the front of the line the worst place" {
  donors: List<Core> = [Core { task: :idle, budget: 3000 }, Core { task: :idle, budget: 20_000 }]
  reports = run(workstation(donors + renders(3, budget: 40_000)), :sharing, 1s)
  expect reports[2..].map(report => report.borrowed) == [7_647_157, 7_653_830, 7_653_025]
}

test "equal renders borrow evenly from a pool that's just over one loan" {
  cores = [Core { task: :idle, budget: 10_100 }] + renders(3, budget: 0)
  reports = run(workstation(cores), :sharing, 10s)
  expect reports[1..].map(report => report.borrowed) == [33_657_598, 33_660_372, 33_661_838]
}

test "equal renders borrow evenly between the frames that playback books" {
  cores = [workstation_playback()] + renders(3, budget: 40_000)
  reports = run(workstation(cores, loan_size: 140_000), :booking, 10s)
  expect reports[1..].map(report => report.borrowed) == [252_750_000, 252_760_000, 252_740_000]
  expect reports[0].frames?.late == 0
}

test "equal playbacks that book borrow evenly, and no frame is late" {
  players = List.filled(3, steady_playback(budget: 60_000, rate: 150, frame_size: 3_600_000))
  reports = run(workstation(players + [Core { task: :idle, budget: 91_000 }]), :booking, 10s)
  expect reports[..3].map(report => report.frames?.late) == [0, 0, 0]
  expect reports[..3].map(report => report.borrowed) == [300_710_380, 300_680_794, 300_761_087]
}

test "a faster render asks sooner, and can borrow more from the back of the line" {
  cores: List<Core> = [
    Core { task: :idle, budget: 16 },
    Core { task: :render(5), budget: 10 },
    Core { task: :render(10), budget: 10 },
  ]
  scenario = scenario_of(cores, bus_capacity: 100, period: 10us, loan_size: 100)
  expect run(scenario, :sharing, 50us).map(report => report.borrowed) == [0, 0, 8 + 12 + 14 + 15]
}

test "a render that asks a moment later may borrow nothing, unless the loans are small" {
  (loan_size, borrowed) =
    each((10_000, [0, 9_980_012, 9_979_993]), (100, [6_653_362, 6_653_315, 6_653_328]))
  cores = [Core { task: :idle, budget: 20_000 }] + renders(1, 40_000) + renders(2, 39_999)
  reports = run(workstation(cores, loan_size), :sharing, 1s)
  expect reports[1..].map(report => Int(report.borrowed)) == borrowed
}

// The smallest and largest runs.

test "a machine with no cores reports nothing" {
  scenario = Scenario { bus_capacity: 1, period: 1ms, total: 0, loan_size: 1, cores: [] }
  expect run(scenario, each(Policy.all), each(0s, 5ms)) == []
}

test "every core of a wide machine is protected, lends or is paused as it should be" {
  group: List<Core> = [
    Core { task: :idle, budget: 40, is_protected: true },
    Core { task: :idle, budget: 40 },
    Core { task: :render(10), budget: 25 },
  ]
  cores = List.filled_by(300, core => group[core % 3])
  scenario = scenario_of(cores, bus_capacity: 1000, period: 10us, loan_size: 20)

  // Each render is paused after 3 microseconds, and then, with a loan of 20, after 5.
  expected: List<CoreReport> = [
    CoreReport {},
    CoreReport { lent: 20 },
    CoreReport { accesses: 70, borrowed: 20, overflows: 3, paused: 12us },
  ]
  expect run(scenario, :sharing, 20us) == List.filled_by(300, core => expected[core % 3])
}

test "the longest run at the highest rate is counted exactly" {
  most = (1 << 48) - 1
  frames = Playback { rate: 1 << 20, frame_interval: 1us, frame_sizes: [(1 << 48) - (1 << 20)] }
  task = each(Task.render(1 << 20), Task.playback(frames))
  scenario = Scenario {
    bus_capacity: 1 << 20,
    period: 4m,
    total: most,
    loan_size: most,
    cores: [Core { task, budget: most }],
  }

  expect run(scenario, each(Policy.all), 2400h)[0].accesses == 8_640_000_000_000 << 20
}

test "a period and a frame interval can be as long as any Duration" {
  longest = Duration.from_ms(Int.max_value())
  frames = Playback { rate: 1, frame_interval: longest, frame_sizes: [5] }
  scenario = Scenario {
    bus_capacity: 1,
    period: longest,
    total: 5,
    loan_size: 1,
    cores: [Core { task: :playback(frames), budget: 5 }],
  }

  expect run(scenario, each(:sharing, :booking), 1h)[0].frames
    is some(FrameReport { finished: 1, late: 0, .. })
}

test "a pause that outlasts the longest jump is counted in full" {
  cores: List<Core> = [Core { task: :render(10), budget: 25 }]
  scenario = scenario_of(cores, bus_capacity: 10, period: 1m, loan_size: 1)
  expect run(scenario, each(:fixed, :sharing), 2m)
    == [CoreReport { accesses: 50, overflows: 2, paused: 2m - 6us }]
}

test "loans far larger than the bus can use are totaled exactly" {
  most = (1 << 48) - 1
  cores: List<Core> = [Core { task: :render(1), budget: 0 }, Core { task: :idle, budget: most }]
  scenario = scenario_of(cores, bus_capacity: 1, period: 1us, loan_size: most)

  // The idle core keeps half as much in each period, and the rest is lent in one loan.
  var expected: i128 = 0, kept = most
  for _ in 0..40_000 {
    expected += most - kept
    kept /= 2
  }

  reports = run(scenario, :sharing, 40ms)
  expect reports[0].borrowed == expected and reports[1].lent == expected
}

test "bookings that add up to more than an Int holds still get what slow playback can't use" {
  frames = Playback { rate: 1 << 20, frame_interval: 1s, frame_sizes: [(1 << 48) - 1] }
  slow = Core { task: :playback(Playback { ..frames, rate: 1 }), budget: 1 << 47 }
  cores = [slow] + List.filled(3, Core { task: :playback(frames), budget: 1 })
  reports = run(Scenario { ..workstation(cores), period: 1200h }, :booking, 2400h)
  expect reports[0].lent == (1 << 47) - 1200h.micros()
}

// The claims on `run` don't rule out a panic, and the plain simulation can only reach small
// numbers.
test "a run with numbers of any size stays within the bus and the clock" (seed: Int) {
  var rng = random.new(seed), cores = List<Core>(), total = 0
  most = (1 << 48) - 1

  // The longest runs take two million jumps, so they get no more weight than other magnitudes.
  end = max(1, 2400h.micros() >> rng.below(44))

  // A run takes time for each period, frame and loan, so there are only some 20 of each.
  shortest = end.ceil_div(20)
  for _ in 0..rng.between(1, 8) {
    rate = any_magnitude(edit rng, 1, 1 << 20)
    frames = Playback {
      rate,
      frame_interval: any_magnitude(edit rng, shortest, 1 << 60) * 1us,
      frame_sizes: [any_magnitude(edit rng, 1, most), any_magnitude(edit rng, 1, most)],
    }

    tasks: List<Task> = [:idle, :render(rate), :playback(frames)]
    budget = any_magnitude(edit rng, 0, most - total)
    total += budget
    cores.push(Core { task: tasks[rng.below(3)], budget, is_protected: rng.chance(0.3) })
  }

  scenario = Scenario {
    bus_capacity: any_magnitude(edit rng, 1, 1 << 20),
    period: any_magnitude(edit rng, shortest, end) * 1us,
    total,
    loan_size: any_magnitude(edit rng, 1 + total / 20, most),
    cores,
  }

  for policy in Policy.all {
    reports = run(scenario, policy, end * 1us)
    expect reports.sum(report => report.accesses) <= scenario.bus_capacity * end
    for report in reports {
      expect 0s <= report.paused < end * 1us
      if policy is :unregulated {
        expect report == CoreReport { accesses: report.accesses, frames: report.frames }
      }

      frames = report.frames else continue
      expect 0s <= (frames.mean_delay else 0s) <= frames.worst_delay <= end * 1us
    }
  }
}
