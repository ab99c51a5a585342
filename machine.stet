// The simulated hardware: cores, their counters, and the interrupts that call the regulator.
//
// Time passes in microseconds. The bus is shared out as each begins, and the cores then make their
// accesses in order. The shares only change when a counter overflows, a period ends, or a frame
// arrives or finishes, so the machine jumps straight from one such event to the next.
import ./bandwidth { Accesses, Regulator, Reservation }
import ./bus { Rate, Speed, fractions_per_access }
import ./playback { Player }
import ./simulation { CoreReport, Policy, Scenario, Task }

// A longer quiet stretch takes several jumps, so that a speed times a jump fits in 64 bits.
const max_jump = 1 << 22

type Jump = Int where 1 <= it <= max_jump
type Work = idle | render(Rate) | playback(Player)

type Cpu {
  work: Work,
  count: Int = 0,
  limit: Int = Int.max_value(),  // No run is long enough to overflow a counter that isn't set.
  is_paused: Bool = false,
  speed: Speed = 0,
  fraction: Size = 0,  // How far the core is toward its next access.
  totals: CoreReport = CoreReport {},
}

fn Cpu.new(task: Task, capacity: Rate) -> Cpu {
  work: Work = match task {
    :idle => :idle
    :render(rate) => :render(rate)
    :playback(frames) => :playback(Player.new(frames, capacity))
  }

  Cpu { work }
}

// The rate that the core asks of the bus, or none if it isn't running.
fn Cpu.rate(self, now: Int) -> Rate? {
  if @is_paused { return none }
  match @work {
    :idle => none
    :render(rate) => rate
    :playback(player) => if player.arrives_at <= now { player.playback.rate } else { none }
  }
}

// Shortens a jump, so that it ends no later than the microsecond of this core's next event.
fn Cpu.until_event(self, now: Int, jump: Jump) -> Jump {
  var uneventful = @limit - @count
  if @work is :playback(player) {
    if player.arrives_at > now { return min(jump, player.arrives_at - now) }
    uneventful = min(uneventful, player.accesses_left - 1)
  }

  if (@fraction + @speed * jump) / fractions_per_access <= uneventful { return jump }
  ((uneventful + 1) * fractions_per_access - @fraction).ceil_div(@speed)
}

// Makes the core's accesses for the jump that ends at `now`.
fn Cpu.advance(edit self, core: Size, edit regulator: Regulator, jump: Jump, now: Int) {
  if @is_paused { @totals.paused += jump * 1us }
  if @speed == 0 { return }

  progress = @fraction + @speed * jump
  @fraction = progress % fractions_per_access
  var accesses = progress / fractions_per_access
  if @work is :playback(player) { accesses = min(accesses, player.accesses_left) }

  while accesses > @limit - @count {
    @totals.overflows += 1
    match regulator.on_overflow(core, count: @limit) {
      :run(more) => @limit += more
      :pause => {
        @is_paused = true
        accesses = @limit - @count
      }
    }
  }

  @count += accesses
  @totals.accesses += accesses
  if edit @work is :playback(player) { player.advance(accesses, now) }
}

pub type Machine {
  pub readonly now: Int = 0,
  capacity: Rate,
  cpus: List<Cpu>,
  regulator: Regulator,
  counts: List<Accesses>,  // This is kept so that a period allocates nothing.
}

pub fn Machine.new(scenario: Scenario, policy: Policy) -> Machine {
  reservations = scenario.cores.map(core => {
    Reservation { budget: core.budget, is_protected: core.is_protected or policy is :fixed }
  })

  Machine {
    capacity: scenario.bus_capacity,
    cpus: scenario.cores.map(core => Cpu.new(core.task, scenario.bus_capacity)),
    regulator: Regulator.new(scenario.total, reservations, scenario.loan_size),
    counts: List.filled(reservations.size, Accesses(0)),
  }
}

pub fn Machine.run_unregulated(edit self, end: Int) {
  while @now < end { @run_to_next_event(end) }
}

pub fn Machine.run_period(edit self, end: Int) {
  for core, edit cpu in @cpus {
    cpu.count = 0
    cpu.limit = @regulator.accounts[core].limit()
    cpu.is_paused = false
  }

  while @now < end { @run_to_next_event(end) }

  for core, edit cpu in @cpus {
    @counts[core] = cpu.count
    cpu.totals.borrowed += @regulator.accounts[core].borrowed
    cpu.totals.lent += @regulator.accounts[core].lent
  }

  @regulator.start_period(@counts)
}

fn Machine.run_to_next_event(edit self, end: Int) {
  var demand = 0
  for cpu in @cpus {
    if cpu.rate(@now) is some(rate) { demand += rate }
  }

  var jump: Jump = min(end - @now, max_jump)
  for edit cpu in @cpus {
    cpu.speed = if cpu.rate(@now) is some(rate) { bus.speed(rate, demand, @capacity) } else { 0 }
    jump = cpu.until_event(@now, jump)
  }

  @now += jump
  for core, edit cpu in @cpus { cpu.advance(core, edit @regulator, jump, @now) }
}

pub fn Machine.reports(self) -> List<CoreReport> {
  @cpus.map(cpu => {
    :playback(player) = cpu.work else return cpu.totals
    CoreReport { ..cpu.totals, frames: player.report(@now) }
  })
}
