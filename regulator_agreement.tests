// Makes the same calls of the regulator and the plain one, and compares them after each.
import random
import ./bandwidth { Accesses, Regulator, Reservation, Verdict }
import ./plain_regulator { PlainRegulator }

type Few = Int where 0 <= it <= 40
type CoreNumber = Int where 0 <= it < 4

// `exhaust` overflows exactly at the limit, while `overflow` may be below it or past it.
type Step =
  | period([Few; 4])
  | idle_period
  | exhaust(CoreNumber)
  | overflow(CoreNumber, Few)
  | book(CoreNumber, Few)
  | finish(CoreNumber, Few)

fn check_steps(cores: [(Few, Bool); 4], extra_loan: Few, steps: [Step]) {
  reservations = cores.map(((budget, is_protected)) => Reservation { budget, is_protected })
  total = reservations.sum(reservation => reservation.budget)
  var regulator = Regulator.new(total, reservations, 1 + extra_loan)
  var plain = PlainRegulator { loan_size: 1 + extra_loan }
  for (budget, is_protected) in cores { plain.add_core(budget, is_protected) }

  for step in steps {
    match step {
      :period(counts) => start_both(edit regulator, edit plain, counts)
      :idle_period => start_both(edit regulator, edit plain, [0; 4])
      :exhaust(core) => overflow_both(edit regulator, edit plain, core, plain.cores[core].tokens)
      :overflow(core, count) => overflow_both(edit regulator, edit plain, core, count)
      :book(core, accesses) => {
        regulator.book(core, accesses)
        plain.cores[core].booking = accesses
      }
      :finish(core, count) => {
        regulator.finish_early(core, count)
        plain.finish_early(core, count)
      }
    }

    expect regulator.accounts.sum(account => account.grant()) == total
    expect regulator.pool() == plain.pool.size
    expect regulator.line.map(core => Int(core)) == plain.line
    for core, account in regulator.accounts {
      expect account.limit() == plain.cores[core].tokens
      expect account.predicted == plain.cores[core].predicted
      expect account.is_paused == plain.cores[core].is_paused
      expect account.pooled == plain.pool.count(donor => donor == core)
      expect account.lent == plain.cores[core].lent_this_period
      expect account.donation() == plain.cores[core].donation
    }
  }
}

fn start_both(edit regulator: Regulator, edit plain: PlainRegulator, counts: [Few; 4]) {
  regulator.start_period(counts.map(count => Accesses(count)))
  plain.start_period(counts.map(count => Int(count)))
}

fn overflow_both(
  edit regulator: Regulator,
  edit plain: PlainRegulator,
  core: Size,
  count: Accesses,
) {
  is_allowed = plain.allows(core, count)
  expected: Verdict = if is_allowed { :run(plain.cores[core].tokens - count) } else { :pause }
  expect regulator.on_overflow(core, count) == expected
}

test "it agrees with a regulator that hands out tokens" (
  cores: [(Few, Bool); 4],
  extra_loan: Few,
  steps: List<Step>,
) {
  check_steps(cores, extra_loan, steps)
}

// A generated list of steps is seldom long enough for a tally to fade, or lean enough for a core to
// become overdue. Here the pool swings between plenty and a trickle.
test "it agrees over long runs, in which cores with no budget depend on one donor" (seed: Int) {
  var rng = random.new(seed), steps = List<Step>()
  plenty = rng.float()
  for _ in 0..150 {
    steps.push(:book(0, if rng.chance(plenty) { 0 } else { rng.between(39, 40) }))
    steps.push(:idle_period)
    for _ in 0..rng.below(6) {
      core = rng.between(1, 3)
      steps.push(match rng.below(8) {
        0 => :finish(0, 39)
        1 => :finish(core, 0)
        2 => :overflow(rng.below(4), rng.between(0, 40))
        else => :exhaust(core)
      })
    }
  }

  check_steps([(40, false), (0, false), (0, false), (0, false)], rng.between(0, 40), steps)
}
