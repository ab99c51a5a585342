// The regulators, scenarios and players that several files of tests start from.
import ./bandwidth { Accesses, LoanSize, Regulator, Reservation }
import ./playback { Player }
import ./simulation { Core, Interval, Playback, Rate, Scenario }

// `protected` holds the numbers of the protected cores.
pub fn regulator_of(
  budgets: [Accesses],
  loan_size: LoanSize = 20,
  protected: [Size] = [],
) -> Regulator {
  reservations = List.filled_by(budgets.size, core => {
    Reservation { budget: budgets[core], is_protected: protected.has(core) }
  })

  Regulator.new(budgets.sum(), reservations, loan_size)
}

pub fn scenario_of(
  cores: [Core],
  bus_capacity: Rate = 10,
  period: Interval = 10us,
  loan_size: LoanSize = 100,
) -> Scenario {
  Scenario { bus_capacity, period, total: cores.sum(core => core.budget), loan_size, cores }
}

// A frame of 45 arrives every 25 microseconds, and playback's budget is only 30 for every 10.
pub fn short_budget() -> Scenario {
  frames = Playback { rate: 5, frame_interval: 25us, frame_sizes: [45] }
  cores: List<Core> = [
    Core { task: :playback(frames), budget: 30 },
    Core { task: :idle, budget: 40 },
    Core { task: :render(10), budget: 10 },
  ]

  scenario_of(cores, bus_capacity: 100)
}

// Alone, its frames would take 10 and 3 microseconds in turn.
pub fn new_player() -> Player {
  Player.new(Playback { rate: 10, frame_interval: 20us, frame_sizes: [100, 25] }, capacity: 50)
}
