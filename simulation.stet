// Simulates cores that contend for memory, with or without the regulator.

pub module

import ./bandwidth { Accesses, LoanSize, WrongTotal }
import ./bus
import ./machine { Machine }
import ./playback

pub type Rate = bus.Rate
pub type Playback = playback.Playback
pub type FrameSize = playback.FrameSize
pub type Interval = playback.Interval
pub type FrameReport = playback.FrameReport

// Up to 100 days, which keeps a run's count of accesses within 64 bits at any Rate.
pub type RunTime = Duration where 0s <= it <= 2400h

// A render asks for memory at its rate for as long as it's allowed to.
pub type Task = idle | render(Rate) | playback(Playback)

pub data Core { task: Task, budget: Accesses, is_protected: Bool = false }

pub data Scenario {
  bus_capacity: Rate,
  period: Interval,
  total: Accesses,  // The accesses that are granted in each period.
  loan_size: LoanSize,
  cores: List<Core>,
}

// `fixed` enforces the budgets and lends nothing.
pub type Policy = unregulated | fixed | sharing

// One core's totals for a whole run.
pub data CoreReport {
  accesses: Int = 0,
  borrowed: i128 = 0,  // A loan counts even if it goes unused, so these can outgrow an Int.
  lent: i128 = 0,
  overflows: Int = 0,
  paused: Duration = 0s,
  frames: FrameReport? = none,  // Only playback has frames.
}

// Returns a report for each of the scenario's cores, in order.
pub fn run(scenario: Scenario, policy: Policy, time: RunTime) -> List<CoreReport> fails WrongTotal {
  var simulated = Machine.new(scenario, policy)
  end = time.micros()
  if policy is :unregulated {
    simulated.run_unregulated(end)
  } else {
    while simulated.now < end {
      simulated.run_period(min(simulated.now + scenario.period.micros(), end))
    }
  }

  simulated.reports()
}
