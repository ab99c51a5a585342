import ./simulation { Core, Playback }

fn scenario_of(cores: [Core]) -> Scenario {
  Scenario {
    bus_capacity: 10,
    period: 10us,
    total: cores.sum(core => core.budget),
    loan_size: 100,
    cores,
  }
}

test "the gain counts the renders and not playback" {
  frames = Playback { rate: 1, frame_interval: 1ms, frame_sizes: [1] }
  scenario = scenario_of([
    Core { task: :playback(frames), budget: 40 },
    Core { task: :render(10), budget: 25 },
  ])

  // Playback lends nothing, then 20 and then 30.
  results = compare(scenario, 30us)
  expect results.render_accesses(:fixed) == 75 and results.render_gain() == 50
  expect "{results}".ends_with("made 50 more accesses than with fixed budgets (66.7%).")
}

test "sharing can cost the renders, if the total is more than the bus can carry" {
  frames = Playback { rate: 10, frame_interval: 1ms, frame_sizes: [1000] }
  scenario = scenario_of([
    Core { task: :playback(frames), budget: 0 },
    Core { task: :render(10), budget: 100 },
    Core { task: :idle, budget: 100 },
  ])
  expect "{compare(scenario, 20us)}".ends_with(
    "made 45 fewer accesses than with fixed budgets (-23.7%)."
  )
}

test "starved cores show no mean delay and no percentage" {
  frames = Playback { rate: 1, frame_interval: 1ms, frame_sizes: [5] }
  scenario =
    scenario_of([Core { task: :playback(frames), budget: 0 }, Core { task: :render(1), budget: 0 }])
  expect "{compare(scenario, 2ms)}" == """
    policy       core  frames  late  mean delay  worst delay
    unregulated     0       2     0    0.000 ms     0.000 ms
    fixed           0       0     2           -     1.995 ms
    sharing         0       0     2           -     1.995 ms

    policy       core  accesses  borrowed  lent  overflows    paused
    unregulated     0        10         0     0          0  0.000 ms
    unregulated     1     2,000         0     0          0  0.000 ms
    fixed           0         0         0     0        200  1.800 ms
    fixed           1         0         0     0        200  1.800 ms
    sharing         0         0         0     0        200  1.800 ms
    sharing         1         0         0     0        200  1.800 ms

    With sharing, the renders made 0 more accesses than with fixed budgets.
    """
}

expect with_commas(999) == "999" and with_commas(1000) == "1,000"
expect with_commas(i128(Int.max_value()) + 1) == "9,223,372,036,854,775,808"
