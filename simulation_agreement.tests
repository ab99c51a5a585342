// Runs the same scenarios in the simulator and the plain simulation, and compares their reports.
import random
import ./helpers { scenario_of }
import ./plain_simulation { plain_run }
import ./simulation { Core, FrameSize, Playback, Policy, Scenario, Task, run }

type Small = Int where 1 <= it <= 30
type SampleTask = idle | render(Small) | playback(Small, Small, [Small; 3])
data SampleCore { task: SampleTask, budget: u8, is_protected: Bool }

fn SampleCore.core(self) -> Core {
  task: Task = match @task {
    :idle => :idle
    :render(rate) => :render(rate)
    :playback(rate, interval, sizes) => {
      :playback(Playback {
        rate,
        frame_interval: interval * 1us,
        frame_sizes: sizes.map(size => FrameSize(size * size)),
      })
    }
  }

  Core { task, budget: @budget, is_protected: @is_protected }
}

// Each core's share of the bus is about its budget, so some cores lend while others run out. In a
// generated scenario of this width, the bus would be too slow for any core to reach its limit.
fn random_scenario(core_count: Size, seed: Int) -> Scenario {
  var rng = random.new(seed), cores = List<Core>()
  for _ in 0..core_count {
    rate = rng.between(1, 12)
    task: SampleTask = match rng.below(3) {
      0 => :idle
      1 => :render(rate)
      else => :playback(rate, rng.between(5, 30), [rng.between(1, 9), 2, 5])
    }

    cores.push(SampleCore { task, budget: u8(rng.below(60)), is_protected: rng.chance(0.3) }.core())
  }

  scenario_of(cores, bus_capacity: 3 * core_count, period: 10us, loan_size: rng.between(1, 12))
}

// Compares a run under each policy with the plain simulation's, and checks the rules on its
// reports.
fn check_run(scenario: Scenario, end: Int) {
  Scenario { period, total, loan_size, cores, .. } = scenario
  for policy in Policy.all {
    reports = run(scenario, policy, end * 1us)
    expect reports == plain_run(scenario, policy, end)
    expect reports.sum(report => report.borrowed) == reports.sum(report => report.lent)
    expect reports.sum(report => report.accesses) <= scenario.bus_capacity * end
    if policy is :unregulated { continue }

    periods = end.ceil_div(period.micros())
    for core, report in reports {
      expect report.accesses <= periods * cores[core].budget - report.lent + report.borrowed
      if cores[core].is_protected or policy is :fixed { expect report.lent == 0 }
    }

    // Apart from full loans, each core causes at most one pause, and one short loan or taking back.
    expect reports.sum(report => report.overflows) <= periods * (total / loan_size + 2 * cores.size)
  }
}

test "jumping between events matches simulating every access" (
  samples: [SampleCore; 4],
  bus_capacity: Small,
  period: Small,
  loan_size: Small,
  end: u8,
) {
  cores = samples.map(sample => sample.core())
  check_run(scenario_of(cores, bus_capacity, period * 1us, loan_size), end)
}

test "machines of other widths match simulating every access" {
  check_run(random_scenario(each(1, 2, 3, 5, 9, 17, 70), seed: each(0..12)), end: 95)
}

test "a core whose share rounds down to nothing just waits" {
  cores: List<Core> = [
    Core { task: :render(1), budget: 5 },
    Core { task: :render(1 << 20), budget: 5 },
  ]
  scenario = scenario_of(cores, bus_capacity: 1, period: 20us, loan_size: 1)
  policy = each(Policy.all)
  expect run(scenario, policy, 50us) == plain_run(scenario, policy, 50)
}
