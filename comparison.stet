// Runs one scenario under each policy, to show playback's delays and what the renders gained.

pub module

import unicode
import ./bandwidth { WrongTotal }
import ./simulation { CoreReport, Policy, RunTime, Scenario }

pub type Comparison { render_cores: List<Size>, runs: List<List<CoreReport>> }

pub fn compare(scenario: Scenario, time: RunTime) -> Comparison fails WrongTotal {
  claim fails == (scenario.cores.sum(core => core.budget) != scenario.total)

  // Each policy has the reports of its own run, and its total counts every render and nothing else.
  claim if succeeds {
    every policy: Policy {
      result.reports(policy) == simulation.run(scenario, policy, time)
    }
  }

  claim if succeeds {
    every policy: Policy {
      if result.render_accesses(policy) returns accesses {
        accesses == made_by_renders(scenario, result.reports(policy))
      }
    }
  }

  var render_cores = List<Size>()
  for number, core in scenario.cores {
    invariant render_cores == range_list(0, number).filter(each => is_render(scenario, each))

    if core.task is :render(_) { render_cores.push(number) }
  }

  Comparison {
    render_cores,
    runs: Policy.all.map(policy => simulation.run(scenario, policy, time)),
  }
}

pub spec fn is_render(scenario: Scenario, core: Int) -> Bool {
  scenario.cores.get(core)?.task is some(:render(_))
}

pub spec fn made_by_renders(scenario: Scenario, reports: [CoreReport]) -> Int {
  range_list(0, scenario.cores.size)
    .filter(core => is_render(scenario, core))
    .sum(core => reports.get(core)?.accesses else 0)
}

// A report for each of the scenario's cores, in order.
pub fn Comparison.reports(self, policy: Policy) -> [CoreReport] { @runs[Int(policy)] }

pub fn Comparison.render_accesses(self, policy: Policy) -> Int {
  @render_cores.sum(core => @reports(policy)[core].accesses)
}

// How many more accesses the renders made under a policy than with fixed budgets.
pub fn Comparison.render_gain(self, policy: Policy = :sharing) -> Int {
  @render_accesses(policy) - @render_accesses(:fixed)
}

pub Comparison is Shown {
  fn text(self) -> Text {
    "{@frame_table()}\n{@core_table()}\n{@gain_sentence(:sharing)}\n{@gain_sentence(:booking)}"
  }
}

fn Comparison.frame_table(self) -> Text {
  var rows: List<List<Text>> = [["policy", "core", "frames", "late", "mean delay", "worst delay"]]
  for policy in Policy.all {
    for core, report in @reports(policy) {
      frames = report.frames else continue
      mean = frames.mean_delay.map(milliseconds) else "-"
      rows.push([
        policy.name,
        "{core}",
        frames.finished.with_commas(),
        frames.late.with_commas(),
        mean,
        milliseconds(frames.worst_delay),
      ])
    }
  }

  format_rows(rows)
}

fn Comparison.core_table(self) -> Text {
  var rows: List<List<Text>> = [
    ["policy", "core", "accesses", "borrowed", "lent", "overflows", "paused"],
  ]
  for policy in Policy.all {
    for core, report in @reports(policy) {
      rows.push([
        policy.name,
        "{core}",
        report.accesses.with_commas(),
        with_commas(report.borrowed),
        with_commas(report.lent),
        report.overflows.with_commas(),
        milliseconds(report.paused),
      ])
    }
  }

  format_rows(rows)
}

fn Comparison.gain_sentence(self, policy: Policy) -> Text {
  gain = @render_gain(policy)
  baseline = @render_accesses(:fixed)
  direction = if gain < 0 { "fewer" } else { "more" }
  var sentence = "With {policy.name}, the renders made {gain.abs().with_commas()} {direction} accesses than with fixed budgets"
  if baseline > 0 {
    sentence.add(" ({(100.0 * F64(gain) / F64(baseline)).to_fixed(1)}%)")
  }

  sentence + "."
}

// Every column but the first holds numbers.
fn format_rows(rows: [List<Text>]) -> Text {
  unicode.format_table(rows, [:left, :right, :right, :right, :right, :right, :right])
}

fn milliseconds(time: Duration) -> Text {
  "{time.ms().with_commas()}.{(time.micros() % 1000).zero_pad(3)} ms"
}

// An i128 has no `with_commas` of its own.
fn with_commas(count: i128) -> Text {
  var rest = count, groups = ""
  while rest >= 1000 {
    groups = ",{Int(rest % 1000).zero_pad(3)}{groups}"
    rest /= 1000
  }

  "{rest}{groups}"
}
