// The simulated hardware: cores, their counters, and the interrupts that call the regulator.
//
// Time passes in microseconds. The bus is shared out as each begins, and the cores then make their
// accesses in the order of the regulator's line. The shares only change when a counter overflows, a
// period ends, or a frame arrives or finishes, so the machine jumps straight from one such event to
// the next.

part playback_booking

import ./bandwidth { Accesses, Account, Booking, Regulator, Reservation }
import ./bus { Rate, Speed, fractions_per_access }
import ./playback { Player }
import ./simulation { CoreReport, Policy, Scenario, Task }

// A longer quiet stretch takes several jumps, so that a speed times a jump fits in 64 bits.
const max_jump = 1 << 22

type Jump = Int where 1 <= it <= max_jump
type Fraction = Int where 0 <= it < fractions_per_access
type Work = idle | render(Rate) | playback(Player)

type Cpu {
  work: Work,
  count: Int = 0,
  limit: Int = Int.max_value(),  // No run is long enough to overflow a counter that isn't set.
  is_paused: Bool = false,
  speed: Speed = 0,
  fraction: Fraction = 0,  // How far the core is toward its next access.
  totals: CoreReport = CoreReport {},
}

// The counter is set as the regulator says. The core stays within it, and is only paused at it.
spec fn Cpu.obeys(self, account: Account) -> Bool {
  @limit == account.limit()
    and @is_paused == account.is_paused
    and 0 <= @count <= @limit
    and if @is_paused { @count == @limit }
}

// Whether the totals took in just the accesses that were counted since `before`, and no loans.
spec fn Cpu.has_counted_since(self, before: Cpu) -> Bool {
  @totals.accesses - before.totals.accesses == @count - before.count
    and @totals.borrowed == before.totals.borrowed
    and @totals.lent == before.totals.lent
}

// Whether the totals took in the account's loans since `before`, and no accesses.
spec fn Cpu.has_added_loans(self, before: Cpu, account: Account) -> Bool {
  @count == before.count
    and @is_paused == before.is_paused
    and @totals.accesses == before.totals.accesses
    and @totals.borrowed == before.totals.borrowed + account.borrowed
    and @totals.lent == before.totals.lent + account.lent
}

// Whether a core's totals show that it kept the rules, in the period that it began as `before` and
// with `account`. Its account for the next period is `next`.
spec fn Cpu.kept_rules(
  self,
  before: Cpu,
  account: Account,
  next: Account,
  is_booking: Bool,
) -> Bool {
  made = @totals.accesses - before.totals.accesses
  lent = @totals.lent - before.totals.lent
  grant = account.budget - lent + (@totals.borrowed - before.totals.borrowed)

  0 <= lent <= account.budget - account.predicted
    and 0 <= made <= grant
    and (if @is_paused { made == grant and next.limit() >= account.budget })
    and ((is_booking and @work is :playback(_)) or next.limit() >= min(made, account.budget))
}

fn Cpu.new(task: Task, capacity: Rate) -> Cpu {
  work: Work = match task {
    :idle => :idle
    :render(rate) => :render(rate)
    :playback(frames) => :playback(Player.new(frames, capacity))
  }

  Cpu { work }
}

// The rate that the core asks of the bus, or none if it isn't running.
fn Cpu.rate(self, now: Int) -> Rate? {
  if @is_paused { return none }
  match @work {
    :idle => none
    :render(rate) => rate
    :playback(player) => if player.arrives_at <= now { player.playback.rate } else { none }
  }
}

// Shortens a jump, so that it ends no later than the microsecond of this core's next event.
fn Cpu.until_event(self, now: Int, jump: Jump) -> Jump {
  var uneventful = @limit - @count
  if @work is :playback(player) {
    if player.arrives_at > now { return min(jump, player.arrives_at - now) }
    uneventful = min(uneventful, player.accesses_left - 1)
  }

  if (@fraction + @speed * jump) / fractions_per_access <= uneventful { return jump }
  ((uneventful + 1) * fractions_per_access - @fraction).ceil_div(@speed)
}

// Makes the core's accesses for the jump that ends at `now`.
fn Cpu.advance(edit self, core: Size, edit regulator: Regulator, jump: Jump, now: Int) {
  proved require core < regulator.accounts.size and regulator.has_no_withdrawals()
  claim if (old self).obeys((old regulator).accounts[core]) { @obeys(regulator.accounts[core]) }
  claim @has_counted_since(old self)
  claim regulator.has_settings_of(old regulator) and regulator.has_predictions_of(old regulator)
  claim regulator.has_donations_of(old regulator) and regulator.has_no_withdrawals()
  claim regulator.only_affected(core, old regulator)
    and regulator.bookings == old regulator.bookings

  // A paused core stays paused, and makes no accesses.
  claim if (old self).obeys((old regulator).accounts[core]) and old @is_paused {
    @is_paused and @count == old @count
  }

  // Nothing but a pause keeps a render from making the accesses that the bus has served.
  claim if @work is :render(_) and not @is_paused {
    @count == old @count + (old @fraction + @speed * jump) / fractions_per_access
  }

  if @is_paused { @totals.paused += jump * 1us }
  if @speed == 0 { return }

  progress = u64(@fraction + @speed * jump)  // An unsigned number is quicker to divide.
  @fraction = Int(progress % fractions_per_access)
  var accesses = Int(progress / fractions_per_access)
  if @work is :playback(player) { accesses = min(accesses, player.accesses_left) }

  if accesses > @limit - @count { accesses = @raise_overflows(core, edit regulator, accesses) }

  @count += accesses
  @totals.accesses += accesses
  if edit @work is :playback(player) { player.advance(accesses, now) }
}

// Interrupts until the counter has room for `wanted` accesses, or the core is paused, and returns
// how many it may make.
fn Cpu.raise_overflows(edit self, core: Size, edit regulator: Regulator, wanted: Int) -> Int {
  proved require core < regulator.accounts.size and regulator.has_no_withdrawals()
  proved require wanted > @limit - @count
  claim if (old self).obeys((old regulator).accounts[core]) {
    @limit == regulator.accounts[core].limit()
      and @is_paused == regulator.accounts[core].is_paused
      and 0 <= result <= @limit - @count
      and result == if @is_paused { @limit - @count } else { wanted }
  }

  var accesses = wanted
  while accesses > @limit - @count {
    invariant if (old self).obeys((old regulator).accounts[core]) {
      @limit == regulator.accounts[core].limit()
        and @is_paused == regulator.accounts[core].is_paused
        and @count <= @limit
        and accesses >= 0
        and (if @is_paused { accesses >= @limit - @count })
        and (if old @is_paused { @is_paused and @limit == old @limit })
    }

    decreases accesses - (@limit - @count)

    @totals.overflows += 1
    match regulator.on_overflow(core, count: @limit) {
      :run(more) => @limit += more
      :pause => {
        @is_paused = true
        accesses = @limit - @count
      }
    }
  }

  accesses
}

pub type Machine {
  pub readonly now: Int = 0,
  capacity: Rate,
  cpus: List<Cpu>,
  regulator: Regulator,
  counts: List<Accesses>,  // This is kept so that a period allocates nothing.
}
  claim @cpus.size == @regulator.accounts.size and @counts.size == @cpus.size

  // A booking is only made just before its period starts.
  claim every booking in @regulator.bookings { booking is none }

  // No simulated core finishes early, so none withdraws, and only predicted leftovers are donated.
  claim @regulator.has_no_withdrawals()
  claim every account in @regulator.accounts {
    account.donation() <= account.budget - account.predicted
  }

  // The totals never show a loan from a protected core, or a loan that has no lender.
  claim every core, cpu in @cpus {
    if @regulator.accounts[core].is_protected { cpu.totals.lent == 0 }
  }
  claim every cpu in @cpus { cpu.totals.borrowed >= 0 and cpu.totals.lent >= 0 }
  claim @cpus.sum(cpu => cpu.totals.borrowed) == @cpus.sum(cpu => cpu.totals.lent)

pub spec fn Machine.is_set_up_for(self, scenario: Scenario, policy: Policy) -> Bool {
  @regulator.total == scenario.total
    and @regulator.loan_size == scenario.loan_size
    and @regulator.accounts.size == scenario.cores.size
    and every core, account in @regulator.accounts {
      account.budget == scenario.cores[core].budget
        and account.is_protected == (scenario.cores[core].is_protected or policy is :fixed)
    }
}

// No core has made an access yet, so only one that has nothing can be paused.
pub spec fn Machine.is_between_periods(self) -> Bool {
  every account in @regulator.accounts {
    if account.is_paused { account.limit() == 0 }
  }
}

// Whether the cores have made no more accesses than that many periods granted them.
pub spec fn Machine.is_within_grants(self, periods: Int) -> Bool {
  @cpus.sum(cpu => cpu.totals.accesses) <= periods * @regulator.total and every core, cpu in @cpus {
    cpu.totals.accesses
      <= periods * @regulator.accounts[core].budget - cpu.totals.lent + cpu.totals.borrowed
  }
}

spec fn Machine.obeys_regulator(self) -> Bool {
  every core, cpu in @cpus { cpu.obeys(@regulator.accounts[core]) }
}

pub fn Machine.new(scenario: Scenario, policy: Policy) -> Machine {
  claim fails == (scenario.cores.sum(core => core.budget) != scenario.total)
  claim if succeeds {
    result.is_set_up_for(scenario, policy)
      and result.now == 0
      and result.is_between_periods()
      and result.keeps_promises_until(scenario.period.micros())
      and result.is_within_grants(periods: 0)
  }

  reservations = scenario.cores.map(core => {
    Reservation { budget: core.budget, is_protected: core.is_protected or policy is :fixed }
  })

  Machine {
    capacity: scenario.bus_capacity,
    cpus: scenario.cores.map(core => Cpu.new(core.task, scenario.bus_capacity)),
    regulator: Regulator.new(scenario.total, reservations, scenario.loan_size),
    counts: List.filled(reservations.size, Accesses(0)),
  }
}

pub fn Machine.run_unregulated(edit self, end: Int) {
  claim @now == max(old @now, end)
  claim @regulator.has_settings_of(old @regulator)

  while @now < end { @run_to_next_event(end) }
}

// Runs until `end`, and starts the next period. Given `book_until`, playback books that period
// first.
pub fn Machine.run_period(edit self, end: Int, book_until: Int?) {
  proved require @is_between_periods() and @now <= end
  claim @is_between_periods() and @now == end
  claim @regulator.has_settings_of(old @regulator)

  // Each core lends only its predicted leftovers, and stays within its grant. One that's paused has
  // used all of that, and has its whole budget in the next period.
  claim every core, cpu in @cpus {
    cpu.kept_rules(
      (old @cpus)[core],
      (old @regulator).accounts[core],
      @regulator.accounts[core],
      is_booking: book_until is not none,
    )
  }

  // Playback that booked lends only what it can't use, in a period in which it has work.
  claim if book_until is some(next_end) { @keeps_promises_until(next_end) }
  claim if (old self).keeps_promises_until(end) {
    every core, before in old @cpus {
      budget = @regulator.accounts[core].budget
      @cpus[core].totals.lent - before.totals.lent
        <= budget - before.promised(budget, old @now, end)
    }
  }

  // Together, the cores make no more accesses in a period than the total.
  claim @cpus.sum(cpu => cpu.totals.accesses)
    <= (old @cpus).sum(cpu => cpu.totals.accesses) + @regulator.total

  @set_counters()
  @run_regulated(end)
  @record_period()
  proof accesses_add_up(@cpus, old @cpus, @regulator.accounts)
  if book_until is some(next_end) { book_playback(edit @regulator, @cpus, end, next_end) }
  @regulator.start_period(@counts)
}

fn Machine.set_counters(edit self) {
  proved require @is_between_periods()
  claim identical(@regulator, old @regulator) and @now == old @now and @obeys_regulator()
  claim every core, cpu in @cpus { cpu.count == 0 and cpu.totals == (old @cpus)[core].totals }

  for core, edit cpu in @cpus {
    invariant every other, each in @cpus { each.totals == (old @cpus)[other].totals }
    invariant every other in 0..core {
      @cpus[other].count == 0 and @cpus[other].obeys(@regulator.accounts[other])
    }

    cpu.count = 0
    cpu.limit = @regulator.accounts[core].limit()
    cpu.is_paused = @regulator.accounts[core].is_paused
  }
}

fn Machine.run_regulated(edit self, end: Int) {
  proved require @now <= end and @obeys_regulator()
  claim @now == end and @obeys_regulator()
  claim @regulator.has_settings_of(old @regulator) and @regulator.has_predictions_of(old @regulator)
  claim every core, cpu in @cpus { cpu.has_counted_since((old @cpus)[core]) }

  while @now < end { @run_to_next_event(end) }
}

// Reads each counter, and adds the period's loans to the totals before the next one clears them.
fn Machine.record_period(edit self) {
  claim identical(@regulator, old @regulator) and @now == old @now
  claim every core, cpu in @cpus {
    @counts[core] == cpu.count and cpu.has_added_loans((old @cpus)[core], @regulator.accounts[core])
  }

  for core, edit cpu in @cpus {
    invariant every other in core..@cpus.size { identical(@cpus[other], (old @cpus)[other]) }
    invariant every other in 0..core {
      @counts[other] == @cpus[other].count
        and @cpus[other].has_added_loans((old @cpus)[other], @regulator.accounts[other])
    }

    invariant @cpus.sum(each => each.totals.borrowed) - @cpus.sum(each => each.totals.lent)
      == @regulator.accounts[..core].sum(account => account.borrowed)
        - @regulator.accounts[..core].sum(account => account.lent)

    @counts[core] = cpu.count
    cpu.totals.borrowed += @regulator.accounts[core].borrowed
    cpu.totals.lent += @regulator.accounts[core].lent
  }
}

fn Machine.run_to_next_event(edit self, end: Int) {
  claim old @now < @now <= end
  claim if (old self).obeys_regulator() { @obeys_regulator() }
  claim @regulator.has_settings_of(old @regulator) and @regulator.has_predictions_of(old @regulator)
  claim every core, cpu in @cpus { cpu.has_counted_since((old @cpus)[core]) }

  // A paused core stays paused, and makes no accesses.
  claim if (old self).obeys_regulator() {
    every core, before in old @cpus {
      if before.is_paused {
        @cpus[core].is_paused and @cpus[core].totals.accesses == before.totals.accesses
      }
    }
  }

  // No core is paused while the pool has anything left.
  claim if (old self).obeys_regulator() and @cpus.any(cpu => cpu.is_paused) {
    every account in @regulator.accounts { account.pooled == 0 }
  }

  var demand = 0
  for cpu in @cpus {
    if cpu.rate(@now) is some(rate) { demand += rate }
  }

  var jump: Jump = min(end - @now, max_jump)
  for edit cpu in @cpus {
    invariant every core, each in @cpus {
      identical(each, Cpu { ..(old @cpus)[core], speed: each.speed })
    }

    cpu.speed = if cpu.rate(@now) is some(rate) { bus.speed(rate, demand, @capacity) } else { 0 }
    jump = cpu.until_event(@now, jump)
  }

  @now += jump
  for place in 0..@cpus.size {
    invariant @regulator.has_settings_of(old @regulator)
    invariant @regulator.has_predictions_of(old @regulator)

    // One core's overflow leaves every core's counter right, and resumes none that's paused.
    invariant if (old self).obeys_regulator() {
      every other, each in @cpus {
        before = (old @cpus)[other]
        each.obeys(@regulator.accounts[other])
          and if before.is_paused { each.is_paused and each.count == before.count }
      }
    }

    core = @regulator.line[place]
    @cpus[core].advance(core, edit @regulator, jump, @now)
  }
}

pub fn Machine.reports(self) -> List<CoreReport> {
  claim result.size == @cpus.size
  claim every core, report in result {
    report == CoreReport { ..@cpus[core].totals, frames: report.frames }
  }

  claim result.sum(report => report.accesses) == @cpus.sum(cpu => cpu.totals.accesses)
  claim result.sum(report => report.borrowed) == result.sum(report => report.lent)

  @cpus.map(cpu => {
    :playback(player) = cpu.work else return cpu.totals
    CoreReport { ..cpu.totals, frames: player.report(@now) }
  })
}

proof fn accesses_add_up(cpus: [Cpu], before: [Cpu], accounts: [Account]) {
  require cpus.size == accounts.size and before.size == accounts.size
  require every core, cpu in cpus {
    cpu.totals.accesses <= before[core].totals.accesses + accounts[core].grant()
  }

  claim cpus.sum(cpu => cpu.totals.accesses)
    <= before.sum(cpu => cpu.totals.accesses) + accounts.sum(account => account.grant())

  if cpus.size > 0 { accesses_add_up(cpus[1..], before[1..], accounts[1..]) }
}
