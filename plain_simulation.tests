// A slow and obvious simulation to compare the real one with. It visits every microsecond, and asks
// the plain regulator about every access.
import ./plain_regulator { PlainRegulator }
import ./simulation { CoreReport, FrameReport, Playback, Policy, Scenario, Task }

type PlainCpu {
  task: Task,
  fraction: Int = 0,
  queue: List<Int> = [],  // What's left of each frame that has arrived.
  finish_times: List<Int> = [],
  report: CoreReport = CoreReport {},
}

pub fn plain_run(scenario: Scenario, policy: Policy, end: Int) -> List<CoreReport> {
  run_cpus(scenario, policy, end).map(cpu => {
    :playback(playback) = cpu.task else return cpu.report
    frames = frame_report(playback, scenario.bus_capacity, cpu.finish_times, end)
    CoreReport { ..cpu.report, frames }
  })
}

fn run_cpus(scenario: Scenario, policy: Policy, end: Int) -> List<PlainCpu> {
  var regulator = PlainRegulator { loan_size: scenario.loan_size }
  for core in scenario.cores {
    regulator.add_core(core.budget, core.is_protected or policy is :fixed)
  }

  var cpus = scenario.cores.map(core => PlainCpu { task: core.task })
  var counts = List.filled(cpus.size, 0)
  for now in 0..end {
    if now > 0 and now % scenario.period.micros() == 0 {
      if policy is :booking {
        for core, cpu in cpus {
          regulator.cores[core].booking =
            cpu.booking(now, scenario.period.micros(), scenario.cores[core].budget)
        }

        make_room(edit regulator, scenario)
      }

      regulator.start_period(counts)
      counts.fill(0)
    }

    for edit cpu in cpus { cpu.receive_frame(now) }
    rates = List.filled_by(cpus.size, core => if regulator.cores[core].is_paused {
      0
    } else {
      cpus[core].rate()
    })

    for core in copy regulator.line {
      edit cpu = cpus[core]
      if regulator.cores[core].is_paused { cpu.report.paused += 1us }
      cpu.fraction += (rates[core] << 20) * scenario.bus_capacity
        / max(rates.sum(), scenario.bus_capacity)
      for _ in 0..(cpu.fraction >> 20) {
        if policy is not :unregulated {
          if counts[core] == regulator.cores[core].tokens { cpu.report.overflows += 1 }
          if not regulator.allows(core, counts[core]) { break }
        }

        counts[core] += 1
        if cpu.access_finishes_frame(now) { break }
      }

      cpu.fraction %= 1 << 20
    }
  }

  for core, edit cpu in cpus {
    cpu.report.borrowed = regulator.cores[core].borrowed
    cpu.report.lent = regulator.cores[core].lent
  }

  cpus
}

// For each access that's booked over a budget, the first playback that can spare one books one
// less.
fn make_room(edit regulator: PlainRegulator, scenario: Scenario) {
  for _ in 0..regulator.cores.sum(core => max((core.booking else 0) - core.budget, 0)) {
    for number, edit core in regulator.cores {
      if scenario.cores[number].task is :playback(playback)
          and not core.is_protected
          and core.booking is some(booked)
          and booked > playback.rate * scenario.period.micros() {
        core.booking = booked - 1
        break
      }
    }
  }
}

fn PlainCpu.receive_frame(edit self, now: Int) {
  if @task is :playback(playback) and now % playback.frame_interval.micros() == 0 {
    frame = now / playback.frame_interval.micros()
    @queue.push(playback.frame_sizes[frame % playback.frame_sizes.size])
  }
}

// Looks ahead by receiving the whole period's frames on a copy of the core.
fn PlainCpu.booking(self, now: Int, period: Int, budget: Int) -> Int? {
  :playback(playback) = @task else return none
  var ahead = copy self
  for moment in now..now + period { ahead.receive_frame(moment) }
  work = ahead.queue.sum()
  if work == 0 { 0 } else { max(budget, min(work, playback.rate * period)) }
}

fn PlainCpu.rate(self) -> Int {
  match @task {
    :idle => 0
    :render(rate) => rate
    :playback(playback) => if @queue.is_empty() { 0 } else { playback.rate }
  }
}

fn PlainCpu.access_finishes_frame(edit self, now: Int) -> Bool {
  @report.accesses += 1
  if @queue.is_empty() { return false }
  @queue[0] -= 1
  if @queue[0] > 0 { return false }
  _ = @queue.remove(0)
  @finish_times.push(now + 1)
  true
}

fn frame_report(playback: Playback, capacity: Int, finish_times: [Int], end: Int) -> FrameReport {
  interval = playback.frame_interval.micros()
  var late = 0, worst = 0, total = 0, alone = 0
  for frame in 0..end.ceil_div(interval) {
    alone = max(alone, frame * interval)
    var left: Int = playback.frame_sizes[frame % playback.frame_sizes.size]
    while left > 0 {
      left -= min(playback.rate, capacity)
      alone += 1
    }

    deadline = (frame + 1) * interval
    if finish_times.get(frame) is some(finish) {
      if finish > deadline { late += 1 }
      worst = max(worst, finish - alone)
      total += finish - alone
    } else {
      if end >= deadline { late += 1 }
      worst = max(worst, end - alone)
    }
  }

  finished = finish_times.size
  FrameReport {
    finished,
    late,
    worst_delay: worst * 1us,
    mean_delay: if finished == 0 { none } else { total / finished * 1us },
  }
}
