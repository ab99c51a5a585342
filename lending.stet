// Moves accesses from the pool to the cores that need them. A loan resumes a paused core as soon as
// it covers that core's request, and nothing here pauses one.
//
// These functions take the regulator's fields, and not the regulator, because they run while a core
// is asking beside a pool that has something in it. A Regulator's claims rule that out.
import ./account { Account, Request, forget_ended_pauses }
import ./bandwidth { Accesses, Booking, LoanSize }
import ./line { stands_once }
import ./loan_terms {
  are_opening_loans_fair, can_lend_from, drew_in_order, is_answered, is_asking,
  is_behind_short_booking, is_filled, is_line_of, is_pool_empty, is_whole_or_last, lent_at_or_ahead,
  loan_to, nobody_is_overtaken, only_lent_or_borrowed, only_lent_to, only_made_loans,
}

// Makes the loans that are due as a period starts, and returns whether any core is left asking.
pub fn make_opening_loans(
  edit accounts: [Account],
  edit first_donor: Size,
  line: [Size],
  bookings: [Booking?],
  has_bookings: Bool,
  has_requests: Bool,
  loan_size: LoanSize,
) -> Bool {
  proved require can_lend_from(first_donor, accounts) and is_line_of(line, accounts)
  proved require bookings.size == accounts.size
  proved require has_bookings or every booking in bookings { booking is none }
  proved require has_requests or every account in accounts { not account.is_paused }
  proved require every account in accounts {
    account.borrowed == 0
      and account.highest_count() == 0
      and account.was_paused == account.is_asking()
  }

  claim can_lend_from(first_donor, accounts)
  claim every core, account in accounts {
    only_lent_or_borrowed(account, (old accounts)[core]) and account.was_paused == account.is_paused
  }

  claim every account in accounts {
    if account.is_asking() { result and first_donor == accounts.size }
  }

  claim are_opening_loans_fair(accounts, old accounts, line, bookings, loan_size)
  claim never panics
  claim terminates

  if has_bookings {
    // One paused core goes ahead of the bookings, so that they can't keep it paused for ever.
    if has_requests {
      serve_first_request(edit accounts, edit first_donor, line, loan_size)
    }

    fill_bookings(edit accounts, edit first_donor, line, bookings)
  }

  prove only_made_loans(accounts, old accounts)
  prove are_opening_loans_fair(accounts, old accounts, line, bookings, loan_size)

  if not has_requests { return false }
  is_one_left = serve_requests(edit accounts, edit first_donor, line, loan_size)

  prove only_made_loans(accounts, old accounts)
  prove are_opening_loans_fair(accounts, old accounts, line, bookings, loan_size)

  forget_ended_pauses(edit accounts)
  is_one_left
}

// Serves the cores that are asking, in the line's order, and returns whether any is left asking.
pub fn serve_requests(
  edit accounts: [Account],
  edit first_donor: Size,
  line: [Size],
  loan_size: LoanSize,
) -> Bool {
  proved require can_lend_from(first_donor, accounts) and is_line_of(line, accounts)

  claim can_lend_from(first_donor, accounts) and only_made_loans(accounts, old accounts)
  claim every core, before in old accounts {
    if before.is_asking() {
      is_answered(accounts[core], before, loan_size, accounts)
    } else {
      accounts[core].borrowed == before.borrowed
    }
  }

  claim every account in accounts {
    if account.is_asking() { result and first_donor == accounts.size }
  }

  claim if is_pool_empty(old accounts) {
    every core, account in accounts { account.borrowed == (old accounts)[core].borrowed }
  }

  claim drew_in_order(accounts, old accounts)
  claim nobody_is_overtaken(line, accounts, old accounts, bookings: [])
  claim every place, core in line {
    if is_asking(core, accounts) and not is_pool_empty(old accounts) {
      lent_at_or_ahead(place, line, accounts, old accounts)
    }
  }

  claim never panics
  claim terminates

  prove every core in 0..accounts.size {
    any place in 0..line.size { line[place] == core }
  }

  for place, core in line {
    invariant can_lend_from(first_donor, accounts) and only_made_loans(accounts, old accounts)
    invariant every done in 0..place { not accounts[line[done]].is_asking() }
    invariant every later in place..line.size { loan_to(line[later], accounts, old accounts) == 0 }
    invariant every other, before in old accounts {
      if before.is_asking() and not accounts[other].is_paused {
        is_answered(accounts[other], before, loan_size, accounts)
      } else {
        accounts[other].borrowed == before.borrowed
      }
    }

    invariant if is_pool_empty(accounts) and not is_pool_empty(old accounts) {
      lent_at_or_ahead(place - 1, line, accounts, old accounts)
    }

    proof stands_once(line, place)
    if accounts[core].request is some(Request { highest_count, is_withdrawn: false }) {
      // If the pool runs out here, there's nothing for the cores behind this one.
      if not lend_past(edit accounts, edit first_donor, core, highest_count, loan_size) {
        return true
      }
    }
  }

  false
}

// Serves only the first core in the line that's asking.
fn serve_first_request(
  edit accounts: [Account],
  edit first_donor: Size,
  line: [Size],
  loan_size: LoanSize,
) {
  proved require can_lend_from(first_donor, accounts) and is_line_of(line, accounts)

  claim can_lend_from(first_donor, accounts) and only_made_loans(accounts, old accounts)
  claim every core, before in old accounts {
    if accounts[core].borrowed > before.borrowed {
      before.is_asking()
        and is_answered(accounts[core], before, loan_size, accounts)
        and only_lent_to(core, accounts, old accounts)
    }
  }

  claim every place, core in line {
    if is_asking(core, old accounts) {
      (is_pool_empty(old accounts) or lent_at_or_ahead(place, line, accounts, old accounts))
        and every later in place + 1..line.size {
          loan_to(line[later], accounts, old accounts) == 0
        }
    }
  }

  claim never panics
  claim terminates

  for place, core in line {
    if accounts[core].is_asking() {
      proof stands_once(line, place)
      _ = lend_past(
        edit accounts,
        edit first_donor,
        core,
        accounts[core].highest_count(),
        loan_size,
      )
      return
    }
  }
}

// Lends each core what its limit lacks of its booking, in the line's order.
fn fill_bookings(
  edit accounts: [Account],
  edit first_donor: Size,
  line: [Size],
  bookings: [Booking?],
) {
  proved require can_lend_from(first_donor, accounts) and is_line_of(line, accounts)
  proved require bookings.size == accounts.size

  claim can_lend_from(first_donor, accounts) and only_made_loans(accounts, old accounts)
  claim every core, account in accounts {
    is_filled(account, (old accounts)[core], bookings[core], accounts)
  }

  claim every place, core in line {
    if is_behind_short_booking(place, line, accounts, bookings) {
      loan_to(core, accounts, old accounts) == 0
    }
  }

  claim never panics
  claim terminates

  for place, core in line {
    invariant can_lend_from(first_donor, accounts) and only_made_loans(accounts, old accounts)
    invariant every later in place..line.size { loan_to(line[later], accounts, old accounts) == 0 }
    invariant every done in 0..place {
      is_filled(accounts[line[done]], (old accounts)[line[done]], bookings[line[done]], accounts)
    }

    proof stands_once(line, place)
    if bookings[core] is some(booked) and booked > accounts[core].limit() {
      _ = lend_up_to(edit accounts, edit first_donor, core, most: booked - accounts[core].limit())
    }
  }

  prove every core in 0..accounts.size {
    any place in 0..line.size { line[place] == core }
  }
}

// Lends a core the fewest whole loans that take its limit past `count`, or all of the pool if
// that's less, and returns whether that was enough. A call here would add half to the cost of an
// overflow, so it's inline.
pub inline fn lend_past(
  edit accounts: [Account],
  edit first_donor: Size,
  core: Size,
  count: Accesses,
  loan_size: LoanSize,
) -> Bool {
  proved require can_lend_from(first_donor, accounts)
  proved require core < accounts.size and accounts[core].limit() <= count

  claim can_lend_from(first_donor, accounts) and only_made_loans(accounts, old accounts)
  claim only_lent_to(core, accounts, old accounts) and drew_in_order(accounts, old accounts)
  claim is_whole_or_last(loan_to(core, accounts, old accounts), loan_size, accounts)
  claim (loan_to(core, accounts, old accounts) == 0) == is_pool_empty(old accounts)
  claim accounts[core].limit() <= count + loan_size
  claim result == (accounts[core].limit() > count)
  claim result or first_donor == accounts.size
  claim Account.lend.calls.size <= accounts.size
  claim never panics
  claim terminates

  // This keeps a pause cheap, once the pool is known to be empty.
  if first_donor == accounts.size { return false }

  // More than one loan is only wanted if a slow interrupt let the core run past its limit. The
  // usual case needs no division. With `round_up` here, every overflow is measurably slower.
  overrun = count - accounts[core].limit()
  in_whole_loans = if overrun < loan_size {
    loan_size
  } else {
    (overrun / loan_size + 1) * loan_size
  }

  lend_up_to(edit accounts, edit first_donor, core, most: in_whole_loans) > overrun
}

// Lends a core `most`, or all of the pool if that's less, and returns how much that was.
inline fn lend_up_to(
  edit accounts: [Account],
  edit first_donor: Size,
  core: Size,
  most: Booking,
) -> Int {
  proved require can_lend_from(first_donor, accounts) and core < accounts.size and most > 0

  claim can_lend_from(first_donor, accounts) and only_made_loans(accounts, old accounts)
  claim only_lent_to(core, accounts, old accounts) and drew_in_order(accounts, old accounts)
  claim result == loan_to(core, accounts, old accounts)
  claim result == most or (result < most and first_donor == accounts.size)
  claim (result == 0) == is_pool_empty(old accounts)
  claim Account.lend.calls.size <= accounts.size
  claim never panics
  claim terminates

  var drawn = 0
  while drawn < most and first_donor < accounts.size {
    // What's been drawn counts as lent, but is in no core's grant until the loop ends.
    invariant accounts.sum(account => account.lent)
      == (old accounts).sum(account => account.lent) + drawn
    invariant accounts.sum(account => account.grant()) + drawn
      == (old accounts).sum(account => account.grant())

    // Accesses only move from pooled to lent. Donors before `first_donor` have none left, and those
    // after it haven't been drawn on.
    invariant every donor, account in accounts {
      before = (old accounts)[donor]
      account.has_only_lent_since(before)
        and (if donor < first_donor { account.pooled == 0 })
        and (if donor > first_donor { account.lent == before.lent })
    }

    invariant Account.lend.calls.size
      <= first_donor + Int(drawn == most and first_donor < accounts.size)
    decreases (accounts.size - first_donor, most - drawn)

    drawn += accounts[first_donor].lend(most: most - drawn)
    if accounts[first_donor].pooled == 0 { first_donor += 1 }
  }

  // This is why what the core has borrowed still fits in a counter.
  proof lent_is_within_budgets(accounts)
  prove accounts[core].borrowed <= (old accounts).sum(account => account.borrowed)

  accounts[core].borrow(drawn)
  drawn
}

proof fn lent_is_within_budgets(accounts: [Account]) {
  claim accounts.sum(account => account.lent) <= accounts.sum(account => account.budget)
}
