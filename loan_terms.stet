// The terms in which claims speak of loans. Nothing here runs.
//
// `before` is the accounts before a call. No loan carries over into a new period, so the claims
// about a period's first loans pass an empty list.
import ./bandwidth { Account, Booking, LoanSize }

// Amounts.

pub spec fn is_pool_empty(accounts: [Account]) -> Bool {
  every account in accounts { account.pooled == 0 }
}

pub spec fn borrowed_by(core: Int, accounts: [Account]) -> Int {
  if 0 <= core < accounts.size { accounts[core].borrowed } else { 0 }
}

pub spec fn loan_to(core: Int, accounts: [Account], before: [Account]) -> Int {
  borrowed_by(core, accounts) - borrowed_by(core, before)
}

// Whether `loan` is a number of whole loans, or else emptied the pool.
pub spec fn is_whole_or_last(loan: Int, loan_size: LoanSize, accounts: [Account]) -> Bool {
  loan % loan_size == 0 or is_pool_empty(accounts)
}

// Who lends.

// Whether no donor has lent while one with a lower number has anything left.
pub spec fn drew_in_order(accounts: [Account], before: [Account]) -> Bool {
  accounts.size == before.size and every donor, account in accounts {
    if account.lent > before[donor].lent {
      every lower in 0..donor { accounts[lower].pooled == 0 }
    }
  }
}

// Requests.

// Whether a core has had the fewest whole loans that take it past its highest count, or else all of
// the pool. It's paused exactly if that was too little.
pub spec fn is_answered(
  account: Account,
  before: Account,
  loan_size: LoanSize,
  accounts: [Account],
) -> Bool {
  account.is_paused == (account.limit() <= before.asked_at)
    and account.limit() <= before.asked_at + loan_size
    and account.borrowed >= before.borrowed
    and is_whole_or_last(account.borrowed - before.borrowed, loan_size, accounts)
    and (account.borrowed > before.borrowed or is_pool_empty(accounts))
}

// Whether no core has borrowed while one that's ahead of it is left asking, unless it booked.
pub spec fn nobody_is_overtaken(
  line: [Size],
  accounts: [Account],
  before: [Account],
  bookings: [Booking?],
) -> Bool {
  every later, core in line {
    every earlier in 0..later {
      if is_asking(line[earlier], accounts) and not has_booked(core, bookings) {
        loan_to(core, accounts, before) == 0
      }
    }
  }
}

// Whether the core at that place in the line, or one ahead of it, has borrowed.
pub spec fn lent_at_or_ahead(
  place: Int,
  line: [Size],
  accounts: [Account],
  before: [Account],
) -> Bool {
  place < line.size and any ahead in 0..=place { loan_to(line[ahead], accounts, before) > 0 }
}

pub spec fn is_asking(core: Size, accounts: [Account]) -> Bool {
  core < accounts.size and accounts[core].is_asking()
}

// Bookings.

pub spec fn has_booked(core: Size, bookings: [Booking?]) -> Bool {
  core < bookings.size and bookings[core] is not none
}

// Whether a core has borrowed what it lacked of its booking, or else emptied the pool.
pub spec fn is_filled(
  account: Account,
  before: Account,
  booking: Booking?,
  accounts: [Account],
) -> Bool {
  lacked = max((booking else 0) - before.limit(), 0)
  loan = account.borrowed - before.borrowed
  loan == lacked or (0 <= loan < lacked and is_pool_empty(accounts))
}
