// The simulated hardware: cores, their counters, and the interrupts that call the regulator.
//
// Time passes in microseconds. The bus is shared out as each begins, and the cores then make their
// accesses in order. The shares only change when a counter overflows, a period ends, or a frame
// arrives or finishes, so the machine jumps straight from one such event to the next.
import ./bandwidth { Accesses, Account, Regulator, Reservation }
import ./bus { Rate, Speed, fractions_per_access }
import ./playback { Player }
import ./simulation { CoreReport, Policy, Scenario, Task }

// A longer quiet stretch takes several jumps, so that a speed times a jump fits in 64 bits.
const max_jump = 1 << 22

type Jump = Int where 1 <= it <= max_jump
type Fraction = Int where 0 <= it < fractions_per_access
type Work = idle | render(Rate) | playback(Player)

type Cpu {
  work: Work,
  count: Int = 0,
  limit: Int = Int.max_value(),  // No run is long enough to overflow a counter that isn't set.
  is_paused: Bool = false,
  speed: Speed = 0,
  fraction: Fraction = 0,  // How far the core is toward its next access.
  totals: CoreReport = CoreReport {},
}

// The counter is set as the regulator says. The core stays within it, and is only paused at it.
spec fn Cpu.obeys(self, account: Account) -> Bool {
  @limit == account.limit()
    and @is_paused == account.is_paused
    and 0 <= @count <= @limit
    and if @is_paused { @count == @limit }
}

// Whether the totals took in just the accesses that were counted since `before`, and no loans.
spec fn Cpu.has_counted_since(self, before: Cpu) -> Bool {
  @totals.accesses - before.totals.accesses == @count - before.count
    and @totals.borrowed == before.totals.borrowed
    and @totals.lent == before.totals.lent
}

fn Cpu.new(task: Task, capacity: Rate) -> Cpu {
  work: Work = match task {
    :idle => :idle
    :render(rate) => :render(rate)
    :playback(frames) => :playback(Player.new(frames, capacity))
  }

  Cpu { work }
}

// The rate that the core asks of the bus, or none if it isn't running.
fn Cpu.rate(self, now: Int) -> Rate? {
  if @is_paused { return none }
  match @work {
    :idle => none
    :render(rate) => rate
    :playback(player) => if player.arrives_at <= now { player.playback.rate } else { none }
  }
}

// Shortens a jump, so that it ends no later than the microsecond of this core's next event.
fn Cpu.until_event(self, now: Int, jump: Jump) -> Jump {
  var uneventful = @limit - @count
  if @work is :playback(player) {
    if player.arrives_at > now { return min(jump, player.arrives_at - now) }
    uneventful = min(uneventful, player.accesses_left - 1)
  }

  if (@fraction + @speed * jump) / fractions_per_access <= uneventful { return jump }
  ((uneventful + 1) * fractions_per_access - @fraction).ceil_div(@speed)
}

// Makes the core's accesses for the jump that ends at `now`.
fn Cpu.advance(edit self, core: Size, edit regulator: Regulator, jump: Jump, now: Int) {
  proved require core < regulator.accounts.size
  claim if (old self).obeys((old regulator).accounts[core]) { @obeys(regulator.accounts[core]) }
  claim @has_counted_since(old self)
  claim regulator.has_settings_of(old regulator) and regulator.has_predictions_of(old regulator)
  claim regulator.only_affected(core, old regulator)

  // A paused core stays paused, and makes no accesses.
  claim if (old self).obeys((old regulator).accounts[core]) and old @is_paused {
    @is_paused and @count == old @count
  }

  // Nothing but a pause keeps a render from making the accesses that the bus has served.
  claim if @work is :render(_) and not @is_paused {
    @count == old @count + (old @fraction + @speed * jump) / fractions_per_access
  }

  if @is_paused { @totals.paused += jump * 1us }
  if @speed == 0 { return }

  progress = @fraction + @speed * jump
  @fraction = progress % fractions_per_access
  var accesses = progress / fractions_per_access
  if @work is :playback(player) { accesses = min(accesses, player.accesses_left) }

  while accesses > @limit - @count {
    invariant regulator.has_settings_of(old regulator)
    invariant regulator.has_predictions_of(old regulator)
    invariant regulator.only_affected(core, old regulator)
    invariant if (old self).obeys((old regulator).accounts[core]) {
      @limit == regulator.accounts[core].limit()
        and @is_paused == regulator.accounts[core].is_paused
        and @count <= @limit
        and accesses >= 0
        and (if @is_paused { accesses >= @limit - @count })
        and (if old @is_paused { @is_paused and @limit == old @limit })
    }

    invariant if @work is :render(_) and not @is_paused {
      accesses == progress / fractions_per_access
    }

    @totals.overflows += 1
    match regulator.on_overflow(core, count: @limit) {
      :run(more) => @limit += more
      :pause => {
        @is_paused = true
        accesses = @limit - @count
      }
    }
  }

  @count += accesses
  @totals.accesses += accesses
  if edit @work is :playback(player) { player.advance(accesses, now) }
}

pub type Machine {
  pub readonly now: Int = 0,
  capacity: Rate,
  cpus: List<Cpu>,
  regulator: Regulator,
  counts: List<Accesses>,  // This is kept so that a period allocates nothing.
}
  claim @cpus.size == @regulator.accounts.size and @counts.size == @cpus.size

spec fn Machine.obeys_regulator(self) -> Bool {
  every core, cpu in @cpus { cpu.obeys(@regulator.accounts[core]) }
}

pub fn Machine.new(scenario: Scenario, policy: Policy) -> Machine {
  reservations = scenario.cores.map(core => {
    Reservation { budget: core.budget, is_protected: core.is_protected or policy is :fixed }
  })

  Machine {
    capacity: scenario.bus_capacity,
    cpus: scenario.cores.map(core => Cpu.new(core.task, scenario.bus_capacity)),
    regulator: Regulator.new(scenario.total, reservations, scenario.loan_size),
    counts: List.filled(reservations.size, Accesses(0)),
  }
}

pub fn Machine.run_unregulated(edit self, end: Int) {
  while @now < end { @run_to_next_event(end) }
}

pub fn Machine.run_period(edit self, end: Int) {
  for core, edit cpu in @cpus {
    cpu.count = 0
    cpu.limit = @regulator.accounts[core].limit()
    cpu.is_paused = false
  }

  while @now < end { @run_to_next_event(end) }

  for core, edit cpu in @cpus {
    @counts[core] = cpu.count
    cpu.totals.borrowed += @regulator.accounts[core].borrowed
    cpu.totals.lent += @regulator.accounts[core].lent
  }

  @regulator.start_period(@counts)
}

fn Machine.run_to_next_event(edit self, end: Int) {
  claim old @now < @now <= end
  claim if (old self).obeys_regulator() { @obeys_regulator() }
  claim @regulator.has_settings_of(old @regulator) and @regulator.has_predictions_of(old @regulator)
  claim every core, cpu in @cpus { cpu.has_counted_since((old @cpus)[core]) }

  var demand = 0
  for cpu in @cpus {
    if cpu.rate(@now) is some(rate) { demand += rate }
  }

  var jump: Jump = min(end - @now, max_jump)
  for edit cpu in @cpus {
    invariant every core, each in @cpus {
      identical(each, Cpu { ..(old @cpus)[core], speed: each.speed })
    }

    cpu.speed = if cpu.rate(@now) is some(rate) { bus.speed(rate, demand, @capacity) } else { 0 }
    jump = cpu.until_event(@now, jump)
  }

  @now += jump
  for core, edit cpu in @cpus {
    invariant @regulator.has_settings_of(old @regulator)
    invariant @regulator.has_predictions_of(old @regulator)
    invariant every other, each in @cpus { each.has_counted_since((old @cpus)[other]) }
    invariant if (old self).obeys_regulator() {
      every other, each in @cpus { each.obeys(@regulator.accounts[other]) }
    }

    cpu.advance(core, edit @regulator, jump, @now)
  }
}

pub fn Machine.reports(self) -> List<CoreReport> {
  @cpus.map(cpu => {
    :playback(player) = cpu.work else return cpu.totals
    CoreReport { ..cpu.totals, frames: player.report(@now) }
  })
}
