// Alone, each frame takes 400 of its 1,000 microseconds. The render would fill the bus by itself.
fn studio(is_protected: Bool) -> Scenario {
  frames = Playback { rate: 4, frame_interval: 1ms, frame_sizes: [1600] }
  cores: List<Core> = [
    Core { task: :playback(frames), budget: 40, is_protected },
    Core { task: :render(36), budget: 20 },
  ]

  Scenario { bus_capacity: 10, period: 10us, total: 60, loan_size: 10, cores }
}

test "an unregulated render makes every frame late" {
  // Playback gets a tenth of the bus, so frames finish every 1.6 ms.
  expect run(studio(is_protected: false), :unregulated, 8ms) == [
    CoreReport {
      accesses: 8000,
      frames: FrameReport { finished: 5, late: 8, worst_delay: 3600us, mean_delay: 2400us },
    },
    CoreReport { accesses: 72_000 },
  ]
}

test "fixed budgets keep playback on time, for one interrupt a period" {
  reports = run(studio(is_protected: false), :fixed, 8ms)
  expect reports[0].frames is some(FrameReport { finished: 8, late: 0, .. })
  expect reports[1] is CoreReport { accesses: 16_000, borrowed: 0, overflows: 800, .. }
}

test "sharing gives the render what playback lends" {
  reports = run(studio(is_protected: false), :sharing, 8ms)
  expect reports[0].frames is some(FrameReport { finished: 8, late: 0, .. })
  expect reports[0].lent > 0 and reports[1].borrowed == reports[0].lent
  expect reports[1].accesses == 16_000 + reports[1].borrowed
}

test "protected playback runs just as it does with fixed budgets" {
  scenario = studio(is_protected: true)
  expect run(scenario, :sharing, 8ms) == run(scenario, :fixed, 8ms)
}

test "a run can end partway through a period" {
  cores: List<Core> = [Core { task: :render(10), budget: 25 }, Core { task: :idle, budget: 40 }]
  scenario = Scenario { bus_capacity: 10, period: 10us, total: 65, loan_size: 100, cores }

  // The render makes 25 accesses, then 25 and a loan of 20, and then 25 and 5 of a loan of 30.
  expect run(scenario, :sharing, 23us) == [
    CoreReport { accesses: 100, borrowed: 50, overflows: 4, paused: 12us },
    CoreReport { lent: 50 },
  ]
}

test "budgets that miss the total are refused under every policy" {
  scenario = Scenario { ..studio(is_protected: false), total: 61 }
  expect run(scenario, each(Policy.all), 1ms) fails WrongTotal { total: 61, budgeted: 60 }
}
