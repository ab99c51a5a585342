// A regulator that gives each core a budget of memory accesses for each period.
//
// It never sees a single access. Its caller keeps a counter for each core, and calls it from two
// interrupts: `start_period` from the timer, and `on_overflow` when a core wants to go past its
// limit.

pub module

import ./forecast

// A number of memory accesses. A processor's performance counters are 48 bits wide.
pub type Accesses = Int where 0 <= it < 1 << 48

// What one core is promised in each period.
pub data Reservation { budget: Accesses }

// The budgets don't add up to the total.
pub data WrongTotal { total: Accesses, budgeted: i128 }

pub WrongTotal is Shown {
  fn text(self) -> Text {
    "the budgets add up to {@budgeted} accesses, but the total is {@total}"
  }
}

// What to do with a core whose counter overflowed. `run` holds how many more accesses it may make.
pub type Verdict = run(Accesses) | pause

// One core's standing in the current period.
pub type Account {
  pub readonly budget: Accesses,
  pub readonly predicted: Accesses,  // The part of its budget that the core is expected to use.
  pub readonly is_paused: Bool = false,
}

// The count at which the core's counter should overflow.
pub fn Account.limit(self) -> Int { @budget }

pub type Regulator { pub readonly total: Accesses, pub readonly accounts: List<Account> }

// Starts the first period. Cores are numbered by their positions in `reservations`.
pub fn Regulator.new(total: Accesses, reservations: [Reservation]) -> Regulator fails WrongTotal {
  claim fails == (reservations.sum(each => each.budget) != total)

  var accounts = List<Account>(), budgeted: i128 = 0
  for reservation in reservations {
    budgeted += reservation.budget
    accounts.push(Account { budget: reservation.budget, predicted: reservation.budget })
  }

  if budgeted != total { fail WrongTotal { total, budgeted } }
  Regulator { total, accounts }
}

// Ends a period in which each core made `counts[core]` accesses, and starts the next. The caller
// then resets each counter, sets it to overflow at its account's limit, and resumes every core.
pub fn Regulator.start_period(edit self, counts: [Accesses]) {
  require counts.size == @accounts.size

  for core, edit account in @accounts {
    predicted = forecast.next(account.budget, account.predicted, counts[core], account.is_paused)
    account = Account { budget: account.budget, predicted }
  }
}

// Decides whether a core that has made `count` accesses in this period may make another. An
// interrupt can arrive after its period has ended, so one below the limit changes nothing.
pub fn Regulator.on_overflow(edit self, core: Size, count: Accesses) -> Verdict {
  require core < @accounts.size

  edit account = @accounts[core]
  if count >= account.limit() { account.is_paused = true }
  if account.is_paused { :pause } else { :run(account.limit() - count) }
}
