import ./helpers { scenario_of }
import ./simulation { Core, Playback }

test "the gain counts the renders and not playback" {
  frames = Playback { rate: 1, frame_interval: 1ms, frame_sizes: [1] }
  scenario = scenario_of([
    Core { task: :playback(frames), budget: 40 },
    Core { task: :render(10), budget: 25 },
  ])

  // Playback lends nothing, then 20 and then 30.
  results = compare(scenario, 30us)
  expect results.render_accesses(:fixed) == 75 and results.render_gain() == 50

  // If it books, it has no work after the first period, and lends all of its 40 in the other two.
  expect results.render_gain(:booking) == 80
  expect "{results}".lines().last_items(2) == [
    "With sharing, the renders made 50 more accesses than with fixed budgets (66.7%).",
    "With booking, the renders made 80 more accesses than with fixed budgets (106.7%).",
  ]
}

// The bus has room for them all. In the second period the idle cores donate half of their budgets,
// and the renders borrow 10 and the other 6. Playback needs 8 accesses a period, and falls behind.
// If it books the 10 that it then needs, it borrows 4 first, and the renders borrow 10 and 2.
fn two_renders_and_two_donors() -> Scenario {
  frames = Playback { rate: 2, frame_interval: 5us, frame_sizes: [4] }
  cores: List<Core> = [
    Core { task: :render(2), budget: 4 },
    Core { task: :idle, budget: 12 },
    Core { task: :render(3), budget: 9, is_protected: true },
    Core { task: :playback(frames), budget: 6 },
    Core { task: :idle, budget: 20 },
  ]
  scenario_of(cores, loan_size: 10)
}

test "the gain counts every render, protected or not" {
  results = compare(two_renders_and_two_donors(), 20us)
  expect Policy.all.map(policy => results.render_accesses(policy))
    == [40 + 60, 8 + 18, 18 + 24, 18 + 20]
  expect results.render_gain() == 10 + 6 and results.render_gain(:booking) == 10 + 2
}

test "each number is printed in its own row and column" {
  expect "{compare(two_renders_and_two_donors(), 20us)}" == """
    policy       core  frames  late  mean delay  worst delay
    unregulated     3       4     0    0.000 ms     0.000 ms
    fixed           3       3     2    0.001 ms     0.004 ms
    sharing         3       3     2    0.001 ms     0.004 ms
    booking         3       4     1    0.001 ms     0.004 ms

    policy       core  accesses  borrowed  lent  overflows    paused
    unregulated     0        40         0     0          0  0.000 ms
    unregulated     1         0         0     0          0  0.000 ms
    unregulated     2        60         0     0          0  0.000 ms
    unregulated     3        16         0     0          0  0.000 ms
    unregulated     4         0         0     0          0  0.000 ms
    fixed           0         8         0     0          2  0.014 ms
    fixed           1         0         0     0          0  0.000 ms
    fixed           2        18         0     0          2  0.012 ms
    fixed           3        12         0     0          2  0.007 ms
    fixed           4         0         0     0          0  0.000 ms
    sharing         0        18        10     0          3  0.009 ms
    sharing         1         0         0     6          0  0.000 ms
    sharing         2        24         6     0          3  0.010 ms
    sharing         3        12         0     0          2  0.007 ms
    sharing         4         0         0    10          0  0.000 ms
    booking         0        18        10     0          3  0.009 ms
    booking         1         0         0     6          0  0.000 ms
    booking         2        20         2     0          3  0.012 ms
    booking         3        16         4     0          1  0.003 ms
    booking         4         0         0    10          0  0.000 ms

    With sharing, the renders made 16 more accesses than with fixed budgets (61.5%).
    With booking, the renders made 12 more accesses than with fixed budgets (46.2%).
    """
}

test "the table shows each playback, and what lending cost the one that isn't protected" {
  frames = Playback { rate: 2, frame_interval: 15us, frame_sizes: [1, 8] }
  scenario = scenario_of([
    Core { task: :playback(frames), budget: 8 },
    Core { task: :playback(frames), budget: 8, is_protected: true },
    Core { task: :render(5), budget: 0 },
  ])

  // Core 0 has lent 4 by the time its large frame arrives, and has to finish it in the next period.
  expect compare(scenario, 30us).frame_table().lines() == [
    "policy       core  frames  late  mean delay  worst delay",
    "unregulated     0       2     0    0.000 ms     0.000 ms",
    "unregulated     1       2     0    0.000 ms     0.000 ms",
    "fixed           0       2     0    0.000 ms     0.000 ms",
    "fixed           1       2     0    0.000 ms     0.000 ms",
    "sharing         0       2     0    0.001 ms     0.003 ms",
    "sharing         1       2     0    0.000 ms     0.000 ms",
    "booking         0       2     0    0.000 ms     0.000 ms",
    "booking         1       2     0    0.000 ms     0.000 ms",
  ]
}

test "sharing can cost the renders, if the total is more than the bus can carry" {
  frames = Playback { rate: 10, frame_interval: 1ms, frame_sizes: [1000] }
  scenario = scenario_of([
    Core { task: :playback(frames), budget: 0 },
    Core { task: :render(10), budget: 100 },
    Core { task: :idle, budget: 100 },
  ])
  expect "{compare(scenario, 20us)}".lines().last_items(2) == [
    "With sharing, the renders made 50 fewer accesses than with fixed budgets (-25.6%).",
    "With booking, the renders made 50 fewer accesses than with fixed budgets (-25.6%).",
  ]
}

test "starved cores show no mean delay and no percentage" {
  frames = Playback { rate: 1, frame_interval: 1ms, frame_sizes: [5] }
  scenario =
    scenario_of([Core { task: :playback(frames), budget: 0 }, Core { task: :render(1), budget: 0 }])
  expect "{compare(scenario, 2ms)}" == """
    policy       core  frames  late  mean delay  worst delay
    unregulated     0       2     0    0.000 ms     0.000 ms
    fixed           0       0     2           -     1.995 ms
    sharing         0       0     2           -     1.995 ms
    booking         0       0     2           -     1.995 ms

    policy       core  accesses  borrowed  lent  overflows    paused
    unregulated     0        10         0     0          0  0.000 ms
    unregulated     1     2,000         0     0          0  0.000 ms
    fixed           0         0         0     0          1  1.999 ms
    fixed           1         0         0     0          1  1.999 ms
    sharing         0         0         0     0          1  1.999 ms
    sharing         1         0         0     0          1  1.999 ms
    booking         0         0         0     0          1  1.999 ms
    booking         1         0         0     0          1  1.999 ms

    With sharing, the renders made 0 more accesses than with fixed budgets.
    With booking, the renders made 0 more accesses than with fixed budgets.
    """
}

expect with_commas(999) == "999" and with_commas(1000) == "1,000"
expect with_commas(i128(Int.max_value()) + 1) == "9,223,372,036,854,775,808"
