// The terms in which claims speak of loans. Nothing here runs.
//
// `before` is the accounts before a call. No loan carries over into a new period, so the claims
// about a period's first loans pass an empty list.
import ./bandwidth { Account, Booking, LoanSize }

// Amounts.

pub spec fn is_pool_empty(accounts: [Account]) -> Bool {
  every account in accounts { account.pooled == 0 }
}

pub spec fn borrowed_by(core: Int, accounts: [Account]) -> Int {
  if 0 <= core < accounts.size { accounts[core].borrowed } else { 0 }
}

pub spec fn loan_to(core: Int, accounts: [Account], before: [Account]) -> Int {
  borrowed_by(core, accounts) - borrowed_by(core, before)
}

// Whether `loan` is a number of whole loans, or else emptied the pool.
pub spec fn is_whole_or_last(loan: Int, loan_size: LoanSize, accounts: [Account]) -> Bool {
  loan % loan_size == 0 or is_pool_empty(accounts)
}

// What lending starts from, and what it leaves as it was.

// Whether the accounts balance, and no core before `first_donor` has anything in the pool.
pub spec fn can_lend_from(first_donor: Size, accounts: [Account]) -> Bool {
  accounts.sum(account => account.grant()) == accounts.sum(account => account.budget)
    and accounts.sum(account => account.borrowed) == accounts.sum(account => account.lent)
    and accounts.sum(account => account.budget) < 1 << 48
    and first_donor <= accounts.size
    and every core in 0..first_donor { accounts[core].pooled == 0 }
}

// Whether the line holds every core exactly once.
pub spec fn is_line_of(line: [Size], accounts: [Account]) -> Bool {
  every core in 0..accounts.size { line.count_of(core) == 1 }
    and every core in line { core < accounts.size }
}

// Whether an account is as it was, apart from loans out of the pool, and a pause that those ended.
pub spec fn only_lent_or_borrowed(account: Account, before: Account) -> Bool {
  account.budget == before.budget
    and account.is_protected == before.is_protected
    and account.predicted == before.predicted
    and account.donation() == before.donation()
    and account.pooled + account.lent == before.pooled + before.lent
    and account.pooled <= before.pooled
    and account.borrowed >= before.borrowed
    and account.is_paused == (before.is_paused and account.limit() <= before.highest_count())
    and if account.is_paused { account.request == before.request }
}

// Whether that's so of every account, and no pause has been forgotten.
pub spec fn only_made_loans(accounts: [Account], before: [Account]) -> Bool {
  accounts.size == before.size and every core, account in accounts {
    only_lent_or_borrowed(account, before[core]) and account.was_paused == before[core].was_paused
  }
}

pub spec fn only_lent_to(core: Int, accounts: [Account], before: [Account]) -> Bool {
  accounts.size == before.size and every other, account in accounts {
    other == core or account.borrowed == before[other].borrowed
  }
}

// Who lends.

// Whether no donor has lent while one with a lower number has anything left.
pub spec fn drew_in_order(accounts: [Account], before: [Account]) -> Bool {
  accounts.size == before.size and every donor, account in accounts {
    if account.lent > before[donor].lent {
      every lower in 0..donor { accounts[lower].pooled == 0 }
    }
  }
}

// Requests.

// Whether a core has had the fewest whole loans that take it past its highest count, or else all of
// the pool. It's paused exactly if that was too little.
pub spec fn is_answered(
  account: Account,
  before: Account,
  loan_size: LoanSize,
  accounts: [Account],
) -> Bool {
  account.is_paused == (account.limit() <= before.highest_count())
    and account.limit() <= before.highest_count() + loan_size
    and account.borrowed >= before.borrowed
    and is_whole_or_last(account.borrowed - before.borrowed, loan_size, accounts)
    and (account.borrowed > before.borrowed or is_pool_empty(accounts))
}

// Whether no core has borrowed while one that's ahead of it is left asking, unless it booked.
pub spec fn nobody_is_overtaken(
  line: [Size],
  accounts: [Account],
  before: [Account],
  bookings: [Booking?],
) -> Bool {
  every later, core in line {
    every earlier in 0..later {
      if is_asking(line[earlier], accounts) and not has_booked(core, bookings) {
        loan_to(core, accounts, before) == 0
      }
    }
  }
}

// Whether the core at that place in the line, or one ahead of it, has borrowed.
pub spec fn lent_at_or_ahead(
  place: Int,
  line: [Size],
  accounts: [Account],
  before: [Account],
) -> Bool {
  place < line.size and any ahead in 0..=place { loan_to(line[ahead], accounts, before) > 0 }
}

pub spec fn is_asking(core: Size, accounts: [Account]) -> Bool {
  core < accounts.size and accounts[core].is_asking()
}

// Bookings.

pub spec fn has_booked(core: Size, bookings: [Booking?]) -> Bool {
  core < bookings.size and bookings[core] is not none
}

// Whether a core has borrowed what it lacked of its booking, or else emptied the pool.
pub spec fn is_filled(
  account: Account,
  before: Account,
  booking: Booking?,
  accounts: [Account],
) -> Bool {
  lacked = max((booking else 0) - before.limit(), 0)
  loan = account.borrowed - before.borrowed
  loan == lacked or (0 <= loan < lacked and is_pool_empty(accounts))
}

// Whether a core that's ahead of that place in the line has less than it booked.
pub spec fn is_behind_short_booking(
  place: Int,
  line: [Size],
  accounts: [Account],
  bookings: [Booking?],
) -> Bool {
  place <= line.size and any ahead in 0..place {
    core = line[ahead]
    core < min(accounts.size, bookings.size) and accounts[core].is_short_of(bookings[core])
  }
}

// Whether a core only has less than it booked if the pool is empty, and no two cores that didn't
// book have both borrowed.
pub spec fn honors_bookings(accounts: [Account], bookings: [Booking?]) -> Bool {
  bookings.size == accounts.size and every core, account in accounts {
    if account.is_short_of(bookings[core]) {
      is_pool_empty(accounts) and every one, first in accounts {
        every other, second in accounts {
          if one != other and bookings[one] is none and bookings[other] is none {
            first.borrowed == 0 or second.borrowed == 0
          }
        }
      }
    }
  }
}

// A period's first loans.

// What `start_period` needs for its claims about who has borrowed, and how much. `opening` is the
// new period's accounts, before any loan.
pub spec fn are_opening_loans_fair(
  accounts: [Account],
  opening: [Account],
  line: [Size],
  bookings: [Booking?],
  loan_size: LoanSize,
) -> Bool {
  accounts.size == opening.size
    and bookings.size == accounts.size
    and honors_bookings(accounts, bookings)
    and nobody_is_overtaken(line, accounts, [], bookings)
    and every place, core in line {
      if is_asking(core, accounts) and is_pool_empty(accounts) and not is_pool_empty(opening) {
        lent_at_or_ahead(place, line, accounts, before: [])
      }
    }
    and every place, core in line {
      if is_behind_short_booking(place, line, accounts, bookings) {
        borrowed_by(core, accounts) <= if is_asking(core, opening) { loan_size } else { 0 }
      }
    }
    and every core, account in accounts {
      lacked = (bookings[core] else 0) - opening[core].limit()
      account.borrowed <= max(lacked, if opening[core].is_asking() { loan_size } else { 0 })
        and if bookings[core] is none { is_whole_or_last(account.borrowed, loan_size, accounts) }
    }
}
