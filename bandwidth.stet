// A regulator that gives each core a budget of memory accesses for each period. What a core is
// predicted to leave unused goes into a pool, from which cores that have run out can borrow.
//
// It never sees a single access. Its caller keeps a counter for each core, and calls it from two
// interrupts: `start_period` from the timer, and `on_overflow` when a core wants to go past its
// limit. A core that knows what it will need can `book` the next period, in place of a prediction,
// and one that has run out of work can `finish_early`, to donate the rest of its budget.

pub module

part regulator_terms, former_terms

import ./account
import ./lending
import ./line { Standing }
import ./loan_terms {
  drew_in_order, honors_bookings, is_answered, is_behind_short_booking, is_pool_empty,
  is_whole_or_last, lent_at_or_ahead, loan_to, nobody_is_overtaken, only_lent_to,
}

// A number of memory accesses. A processor's performance counters are 48 bits wide.
pub type Accesses = Int where 0 <= it < 1 << 48

pub type LoanSize = Accesses where it > 0

// The accesses that a core asks for ahead of a period. That may be more than any total.
pub type Booking = Int where it >= 0

// What one core is promised in each period. A protected core donates nothing, but may borrow.
pub data Reservation { budget: Accesses, is_protected: Bool = false }

// The budgets don't add up to the total.
pub data WrongTotal { total: Accesses, budgeted: i128 }

pub WrongTotal is Shown {
  fn text(self) -> Text {
    "the budgets add up to {@budgeted} accesses, but the total is {@total}"
  }
}

// What to do with a core whose counter overflowed. `run` holds how many more accesses it may make.
pub type Verdict = run(Accesses) | pause

// What one core has donated, lent and borrowed in the current period, and whether it's paused.
pub type Account = account.Account

pub type Regulator {
  pub readonly total: Accesses,
  pub readonly loan_size: LoanSize,
  pub readonly accounts: List<Account>,

  // The cores' numbers, in the order in which to serve those that ask at the same moment. Overdue
  // cores come first, and then those that have borrowed least of late.
  pub readonly line: List<Size>,
  spare_line: List<Size>,  // This is kept so that reordering the line allocates nothing.
  internal readonly standings: List<Standing>,

  // What each core has booked for the next period.
  pub readonly bookings: List<Booking?>,
  has_bookings: Bool = false,  // This spares a period that nobody booked the work of looking.

  // No core before this one has anything in the pool, so loans share one search.
  first_donor: Size = 0,

  // This spares an early finish the work of looking for cores that are asking, if there are none.
  may_have_requests: Bool = false,
}
  // The grants always add up exactly to the total.
  claim @accounts.sum(account => account.grant()) == @total
  claim @accounts.sum(account => account.budget) == @total

  // Everything that's borrowed comes out of a donation.
  claim @accounts.sum(account => account.borrowed) == @accounts.sum(account => account.lent)

  // No core is left asking until the search for donors has found that the pool is empty.
  claim @first_donor <= @accounts.size
  claim every core in 0..@first_donor { @accounts[core].pooled == 0 }
  claim every account in @accounts {
    if account.is_asking() { @first_donor == @accounts.size and @may_have_requests }
  }

  // The line always holds every core exactly once.
  claim every core in 0..@accounts.size { @line.count_of(core) == 1 }
  claim every core in @line { core < @accounts.size }
  claim @line.size == @accounts.size and @spare_line.size == @accounts.size
  claim @standings.size == @accounts.size

  claim @bookings.size == @accounts.size
  claim @has_bookings or every booking in @bookings { booking is none }

  claim every pub method { @has_settings_of(old self) }

// Starts the first period, in which nothing is donated. Cores are numbered by their positions in
// `reservations`. A core borrows `loan_size` accesses at a time, so a larger one means fewer
// interrupts, and a smaller one spreads a period's pool over more cores.
pub fn Regulator.new(total: Accesses, reservations: [Reservation], loan_size: LoanSize) -> Regulator
    fails WrongTotal {
  claim fails == (reservations.sum(each => each.budget) != total)
  claim if succeeds {
    result.total == total
      and result.loan_size == loan_size
      and result.accounts.size == reservations.size
      and every core, account in result.accounts { account.is_new_for(reservations[core]) }
      and every place, core in result.line { core == place }
      and every standing in result.standings { standing == Standing {} }
      and every booking in result.bookings { booking is none }
  }

  var accounts = List<Account>(), budgeted: i128 = 0
  for reservation in reservations {
    budgeted += reservation.budget
    accounts.push(Account.new(reservation))
  }

  if budgeted != total { fail WrongTotal { total, budgeted } }
  by_number = List.filled_by(accounts.size, core => Size(core))
  bookings = List<Booking?>.filled(accounts.size, none)
  standings = List.filled(accounts.size, Standing {})
  Regulator {
    total,
    loan_size,
    accounts,
    line: by_number,
    spare_line: by_number,
    standings,
    bookings,
  }
}

// The donations that haven't been borrowed or taken back.
pub fn Regulator.pool(self) -> Int {
  // The pool is all of the total that no core has been told it can use.
  claim result + @accounts.sum(account => account.limit()) == @total

  @accounts.sum(account => account.pooled)
}

// Whether anything has been donated in this period, even if it was then lent or taken back.
internal fn Regulator.has_donation(self) -> Bool {
  @accounts.any(account => account.donation() > 0)
}

// Says how many accesses a core wants in the next period to start, in place of any earlier booking.
// As that period starts, the core donates the rest of its budget, or borrows what its budget lacks.
pub fn Regulator.book(edit self, core: Size, accesses: Booking) {
  require core < @accounts.size

  claim every other, booking in @bookings {
    if other == core { booking == accesses } else { booking == (old @bookings)[other] }
  }

  // Nothing changes in this period.
  claim identical(@accounts, old @accounts) and @has_line_of(old self)

  claim never panics
  claim never allocates
  claim terminates

  @bookings[core] = accesses
  @has_bookings = true
}

// Ends a period in which each core made `counts[core]` accesses, and starts the next. The caller
// then resets each counter, sets it to overflow at its account's limit, and resumes each core
// whose account isn't paused. A paused core with no budget is only resumed if it can have a loan.
pub fn Regulator.start_period(edit self, counts: [Accesses]) {
  require counts.size == @accounts.size

  // Each core's standing takes in the period that has ended.
  claim every core, before in old @accounts {
    @standings[core]
      == (old @standings)[core].next(before, (old self).has_donation(), @accounts.size)
  }

  // Overdue cores go to the front of the line, the others follow by tally, and ties keep their
  // order.
  claim line.is_in_order(@line, @standings) and line.is_stable(@line, old @line, @standings)

  // Only a core that booked gets a loan while one that's ahead of it in the new line is left
  // paused.
  claim nobody_is_overtaken(@line, @accounts, before: [], bookings: old @bookings)

  // Bookings can't take all of the pool from the paused cores.
  claim every place, core in @line {
    if @accounts[core].is_paused and @has_donation() {
      lent_at_or_ahead(place, @line, @accounts, before: [])
    }
  }

  // A booking only falls short if the pool is empty, and at most one core has borrowed without one.
  claim honors_bookings(@accounts, old @bookings)

  // Bookings are filled in the new line's order. Behind one that falls short, only a core that was
  // paused with no budget has borrowed, and no more than one loan.
  claim every place, core in @line {
    had_request = (old @accounts)[core].is_paused and @accounts[core].budget == 0
    if is_behind_short_booking(place, @line, @accounts, old @bookings) {
      @accounts[core].borrowed <= if had_request { @loan_size } else { 0 }
    }
  }

  // A loan that wasn't booked is whole, unless it empties the pool.
  claim every core, account in @accounts {
    if (old @bookings)[core] is none { is_whole_or_last(account.borrowed, @loan_size, @accounts) }
  }

  // No pause or loan carries over, except that a paused core with no budget still wants a loan. Any
  // other loan is only for what a budget lacks of a booking.
  claim every core, account in @accounts {
    booked = (old @bookings)[core] else 0
    if (old @accounts)[core].is_paused and account.budget == 0 {
      account.borrowed <= if account.is_paused { 0 } else { max(@loan_size, booked) }
    } else {
      not account.is_paused and account.borrowed <= max(booked - account.budget, 0)
    }
  }

  // A paused core stays paused until it has accesses to make.
  claim every core, account in @accounts {
    if (old @accounts)[core].is_paused { account.is_paused or account.limit() > 0 }
  }

  // All of the predicted leftovers are donated.
  claim every account in @accounts {
    account.is_protected or account.pooled + account.lent == account.budget - account.predicted
  }

  // Nothing else is, so no donation carries over, and nor does the record of a pause.
  claim every account in @accounts {
    account.donation() == account.pooled + account.lent and account.was_paused == account.is_paused
  }

  // A core that withdrew its request is treated like any other paused core.
  claim @has_no_withdrawals()

  // A wrong prediction can't starve a core for a second period.
  claim every core, account in @accounts {
    if (old @accounts)[core].was_paused {
      account.predicted == account.budget and account.limit() >= account.budget
    }
  }

  // A booking covers one period. Up to the budget, it's the prediction, and the core can use it.
  claim every booking in @bookings { booking is none }
  claim every core, account in @accounts {
    if (old @bookings)[core] is some(booked) {
      account.limit() >= min(booked, account.budget)
        and ((old @accounts)[core].was_paused or account.predicted == min(booked, account.budget))
    }
  }

  // Any other core can repeat what it just did, up to its budget, without asking for anything back.
  claim every core, account in @accounts {
    if (old @bookings)[core] is none { account.limit() >= min(counts[core], account.budget) }
  }

  // An idle core that hasn't booked can't hoard its budget, since its prediction halves.
  claim every core, before in old @accounts {
    if (old @bookings)[core] is none and counts[core] == 0 and not before.was_paused {
      @accounts[core].predicted <= before.predicted / 2
    }
  }

  // Nor can it by making a few accesses. If it used at most half, its prediction falls by a fifth.
  claim every core, before in old @accounts {
    if (old @bookings)[core] is none
        and counts[core] <= before.predicted / 2
        and not before.was_paused {
      @accounts[core].predicted <= before.predicted * 4 / 5
    }
  }

  claim never panics
  claim never allocates
  claim terminates

  had_donation = @has_donation()
  var has_requests = false
  for core, edit account in @accounts {
    invariant has_requests or every done in 0..core { not @accounts[done].is_paused }

    @standings[core] = @standings[core].next(account, had_donation, @standings.size)
    account = account.next_period(counts[core], @bookings[core])
    if account.is_paused { has_requests = true }
  }

  // What the claims need of that loop. With this step, they're quicker and steadier to prove.
  prove every core, account in @accounts {
    before = (old @accounts)[core]
    @standings[core] == (old @standings)[core].next(before, had_donation, @accounts.size)
      and account.is_reopened_from(before, @bookings[core])
  }

  prove @accounts.sum(account => account.grant()) == @total
  prove @accounts.sum(account => account.budget) == @total

  line.reorder(edit @line, edit @spare_line, @standings)
  @first_donor = 0
  @may_have_requests = lending.make_opening_loans(
    edit @accounts,
    edit @first_donor,
    @line,
    @bookings,
    @has_bookings,
    has_requests,
    @loan_size,
  )

  if @has_bookings {
    @bookings.fill(none)
    @has_bookings = false
  }
}

// Decides whether a core that has made `count` accesses in this period may make another. An
// interrupt can arrive after its period has ended, so one below the limit changes nothing. Calls
// are answered as they come, so make those for simultaneous interrupts in the order of `line`.
pub fn Regulator.on_overflow(edit self, core: Size, count: Accesses) -> Verdict {
  require core < @accounts.size

  spec before = (old @accounts)[core]
  spec highest = if before.is_paused { max(before.highest_count(), count) } else { count }

  // A core runs only as far as its limit, and is paused only when nothing is left for it.
  claim (result is :pause) == @accounts[core].is_paused
  claim if result is :run(more) { more > 0 and count + more == @accounts[core].limit() }
  claim if result is :run(_) { @accounts[core].limit() > highest }
  claim if @accounts[core].is_asking() {
    is_pool_empty(@accounts) and highest >= @accounts[core].grant()
  }

  // Only a core's own overflow, at or past its limit, renews a request that it withdrew.
  claim every other, account in @accounts {
    account.has_withdrawn()
      == ((old @accounts)[other].has_withdrawn() and (other != core or count < before.limit()))
  }

  // A core that was already asking stays paused, and no other core loses what it was told that it
  // could use.
  claim if before.is_asking() { @only_changed_request(core, old self) }
  claim @only_affected(core, old self)

  // No prediction, donation or booking changes, and nor does the line.
  claim @has_predictions_of(old self) and @has_donations_of(old self) and @has_line_of(old self)
  claim @bookings == old @bookings

  // A pause is remembered, and so is its highest count.
  claim every other, account in @accounts {
    earlier = (old @accounts)[other]
    account.was_paused == (earlier.was_paused or account.is_paused)
      and if account.is_paused {
        account.highest_count() == if other == core { highest } else { earlier.highest_count() }
      }
  }

  // No other core borrows, and no loan is taken back.
  claim only_lent_to(core, @accounts, old @accounts)
  claim @accounts[core].borrowed >= (old @accounts)[core].borrowed

  // An overflow below the limit changes nothing, and no overflow lowers the core's own limit.
  claim if count < before.limit() { identical(self, old self) }
  claim @accounts[core].limit() >= before.limit()

  // A core takes back all that's left of its own donation, and only borrows if that's too little.
  claim if count >= before.limit() {
    @accounts[core].pooled == 0 and @accounts[core].lent == before.lent
  }

  claim if count < before.grant() { @accounts[core].borrowed == before.borrowed }

  // Borrowing never leaves it with more than one loan's worth unused.
  claim if @accounts[core].borrowed > before.borrowed {
    @accounts[core].limit() <= highest + @loan_size
  }

  // Short loans can't cause a storm of interrupts, since one empties the pool.
  claim is_whole_or_last(loan_to(core, @accounts, old @accounts), @loan_size, @accounts)

  // A donor is only drawn on once those with lower numbers have nothing left.
  claim drew_in_order(@accounts, old @accounts)

  // The work is limited by the number of cores, whatever the count and the loan size.
  claim Account.lend.calls.size <= @accounts.size

  claim never panics
  claim never allocates
  claim terminates

  if count >= @accounts[core].limit() {
    highest_count = max(@accounts[core].highest_count(), count)
    @accounts[core].take_back_donation()
    is_covered = @accounts[core].limit() > highest_count
      or lending.lend_past(edit @accounts, edit @first_donor, core, highest_count, @loan_size)
    if not is_covered {
      @accounts[core].pause(highest_count)
      @may_have_requests = true
      return :pause
    }
  } else if @accounts[core].is_paused {
    return :pause
  }

  // This is why a verdict's number fits in a counter.
  proof grant_is_within_total(self, core)

  :run(@accounts[core].limit() - count)
}

// Says that a core has run out of work after `count` accesses in this period. It donates the rest
// of its own budget, unless it's protected, and paused cores borrow from that at once. The caller
// then sets each counter to overflow at its account's limit, and resumes each core whose account
// isn't paused.
//
// If the core is paused itself, it withdraws its request instead. It then borrows nothing in this
// period, unless it overflows at or past its limit again.
pub fn Regulator.finish_early(edit self, core: Size, count: Accesses) {
  require core < @accounts.size

  spec before = (old @accounts)[core]
  spec rest = max(before.limit() - before.borrowed - count, 0)
  spec given_up = if before.is_protected or before.is_paused { 0 } else { rest }

  // The core keeps the accesses that it has made, and no other core loses any.
  claim @accounts[core].limit() >= min(count, before.limit())
  claim every other, account in @accounts {
    other == core or account.limit() >= (old @accounts)[other].limit()
  }

  // A paused core withdraws its own request, and does nothing else.
  claim if before.is_paused { @only_changed_request(core, old self) }
  claim every other, account in @accounts {
    account.has_withdrawn()
      == if other == core { before.is_paused } else { (old @accounts)[other].has_withdrawn() }
  }

  // Any other donates exactly the rest of its own budget, and no other core donates.
  claim if given_up == 0 and not before.is_paused { identical(self, old self) }
  claim @accounts[core].limit() == before.limit() - given_up
  claim every other, account in @accounts {
    earlier = (old @accounts)[other]
    account.lent + account.pooled
        == earlier.lent + earlier.pooled + (if other == core { given_up } else { 0 })
      and account.donation() == max(earlier.donation(), account.lent + account.pooled)
  }

  claim @has_predictions_of(old self) and @bookings == old @bookings and @has_line_of(old self)

  // Only cores that are asking borrow or are resumed, and no pause is forgotten.
  claim every other, account in @accounts {
    earlier = (old @accounts)[other]
    account.was_paused == earlier.was_paused
      and (if account.is_paused { account.highest_count() == earlier.highest_count() })
      and if earlier.is_paused and not account.has_withdrawn() {
        is_answered(account, earlier, @loan_size, @accounts)
      } else {
        account.is_paused == earlier.is_paused and account.borrowed == earlier.borrowed
      }
  }

  // A core is only resumed with more than it had, and is only left asking if the pool is empty.
  claim every other, account in @accounts {
    earlier = (old @accounts)[other]
    if earlier.is_paused and not account.has_withdrawn() {
      if account.is_paused { is_pool_empty(@accounts) } else { account.limit() > earlier.limit() }
    }
  }

  // The loans go in the line's order, and come from the lowest-numbered donor first.
  claim nobody_is_overtaken(@line, @accounts, old @accounts, bookings: [])
  claim drew_in_order(@accounts, old @accounts)
  claim every place, other in @line {
    if @accounts[other].is_asking() and given_up > 0 {
      lent_at_or_ahead(place, @line, @accounts, old @accounts)
    }
  }

  claim never panics
  claim never allocates
  claim terminates

  // A paused core has already reached its limit, whatever the count says.
  if @accounts[core].is_paused {
    @accounts[core].withdraw_request()
    return
  }

  if @accounts[core].give_up_rest(count) == 0 { return }

  @first_donor = min(@first_donor, core)
  if @may_have_requests {
    @may_have_requests =
      lending.serve_requests(edit @accounts, edit @first_donor, @line, @loan_size)
  }
}

proof fn grant_is_within_total(regulator: Regulator, core: Size) {
  require core < regulator.accounts.size
  claim regulator.accounts[core].grant() <= regulator.total
}
