// Simulates cores that contend for memory, with or without the regulator.

pub module

import ./bandwidth { Accesses, LoanSize, WrongTotal }
import ./bus
import ./machine { Machine }
import ./playback

pub type Rate = bus.Rate
pub type Playback = playback.Playback
pub type FrameSize = playback.FrameSize
pub type Interval = playback.Interval
pub type FrameReport = playback.FrameReport

// Up to 100 days, which keeps a run's count of accesses within 64 bits at any Rate.
pub type RunTime = Duration where 0s <= it <= 2400h

// A render asks for memory at its rate for as long as it's allowed to.
pub type Task = idle | render(Rate) | playback(Playback)

pub data Core { task: Task, budget: Accesses, is_protected: Bool = false }

pub data Scenario {
  bus_capacity: Rate,
  period: Interval,
  total: Accesses,  // The accesses that are granted in each period.
  loan_size: LoanSize,
  cores: List<Core>,
}

// `fixed` enforces the budgets and lends nothing. `booking` is sharing, with every playback core
// booking each period after the first.
pub type Policy = unregulated | fixed | sharing | booking

// One core's totals for a whole run.
pub data CoreReport {
  accesses: Int = 0,
  borrowed: i128 = 0,  // A loan counts even if it goes unused, so these can outgrow an Int.
  lent: i128 = 0,
  overflows: Int = 0,
  paused: Duration = 0s,
  frames: FrameReport? = none,  // Only playback has frames.
}

// Returns a report for each of the scenario's cores, in order.
pub fn run(scenario: Scenario, policy: Policy, time: RunTime) -> List<CoreReport> fails WrongTotal {
  spec periods = time.micros().ceil_div(scenario.period.micros())

  claim fails == (scenario.cores.sum(core => core.budget) != scenario.total)
  claim if succeeds { result.size == scenario.cores.size }

  // A protected core lends nothing, and with fixed budgets no core does.
  claim if succeeds {
    every core, report in result {
      if scenario.cores[core].is_protected or policy is :fixed { report.lent == 0 }
    }
  }

  // Everything that was borrowed was lent.
  claim if succeeds {
    result.sum(report => report.borrowed) == result.sum(report => report.lent)
  }

  // However greedy the cores are, none gets more than its grants, nor all of them more than the
  // total.
  claim if succeeds and policy is not :unregulated {
    result.sum(report => report.accesses) <= periods * scenario.total
      and every core, report in result {
        report.accesses <= periods * scenario.cores[core].budget - report.lent + report.borrowed
      }
  }

  // Under `booking`, playback with work is allowed its budget, or its rate times the period if
  // that's less.
  claim before Machine.run_period(current, _, _) {
    if policy is :booking {
      current.keeps_promises_until(current.now + scenario.period.micros())
    }
  }

  claim terminates

  var simulated = Machine.new(scenario, policy)
  end = time.micros()
  if policy is :unregulated {
    simulated.run_unregulated(end)
  } else {
    spec var done = 0
    while simulated.now < end {
      invariant simulated.is_set_up_for(scenario, policy) and simulated.is_between_periods()
      invariant done <= periods and simulated.now == min(done * scenario.period.micros(), end)
      invariant simulated.is_within_grants(done)
      invariant if policy is :booking and simulated.now < end {
        simulated.keeps_promises_until(simulated.now + scenario.period.micros())
      }

      // A period that the run's end cuts short is booked as a whole one.
      next_start = min(simulated.now + scenario.period.micros(), end)
      is_booked = policy is :booking and next_start < end
      simulated.run_period(
        next_start,
        book_until: if is_booked { next_start + scenario.period.micros() } else { none },
      )
      spec done += 1
    }
  }

  simulated.reports()
}
