// A regulator that gives each core a budget of memory accesses for each period. What a core is
// predicted to leave unused goes into a pool, from which cores that have run out can borrow.
//
// It never sees a single access. Its caller keeps a counter for each core, and calls it from two
// interrupts: `start_period` from the timer, and `on_overflow` when a core wants to go past its
// limit. A core that knows what it will need can `book` the next period, in place of a prediction,
// and one that has run out of work can `finish_early`, to donate the rest of its budget.

pub module

part regulator_terms, former_terms

import ./forecast
import ./line { Standing }
import ./loan_terms {
  drew_in_order, is_answered, is_filled, is_pool_empty, is_whole_or_last, lent_at_or_ahead, loan_to,
  nobody_is_overtaken,
}

// A number of memory accesses. A processor's performance counters are 48 bits wide.
pub type Accesses = Int where 0 <= it < 1 << 48

pub type LoanSize = Accesses where it > 0

// The accesses that a core asks for ahead of a period. That may be more than any total.
pub type Booking = Int where it >= 0

// What one core is promised in each period. A protected core donates nothing, but may borrow.
pub data Reservation { budget: Accesses, is_protected: Bool = false }

// The budgets don't add up to the total.
pub data WrongTotal { total: Accesses, budgeted: i128 }

pub WrongTotal is Shown {
  fn text(self) -> Text {
    "the budgets add up to {@budgeted} accesses, but the total is {@total}"
  }
}

// What to do with a core whose counter overflowed. `run` holds how many more accesses it may make.
pub type Verdict = run(Accesses) | pause

// One core's standing in the current period.
pub type Account {
  pub readonly budget: Accesses,
  pub readonly is_protected: Bool,
  pub readonly predicted: Accesses,   // The part of its budget that the core is expected to use.
  pub readonly pooled: Accesses = 0,  // The part of its donation that's still in the pool.
  pub readonly lent: Accesses = 0,    // The part of its donation that other cores have taken.
  pub readonly borrowed: Accesses = 0,
  pub readonly is_paused: Bool = false,
  pub readonly was_paused: Bool = false,  // Whether it has been paused at any time in this period.

  // Whether it has finished early while it was paused, and hasn't asked for a loan since.
  internal readonly has_withdrawn: Bool = false,

  // The highest count that its latest request for a loan has to cover.
  internal readonly asked_at: Accesses = 0,

  donated: Accesses = 0,     // The most that `lent` and `pooled` have added up to.
  is_waiting: Bool = false,  // Whether it needed a loan, when paused cores were last served.
}
  // A protected core never has its budget lent away, or even offered.
  claim if @is_protected { @lent == 0 and @pooled == 0 and @donated == 0 }

  // Only what's donated is lent, and that comes out of the core's own budget.
  claim @lent + @pooled <= @donated <= @budget and @predicted <= @budget

  // A paused core has nothing left.
  claim if @is_paused {
    @was_paused and @pooled == 0 and @asked_at >= @budget - @lent + @borrowed
  }

  claim if @has_withdrawn { @is_paused }

// Whether the core is paused, and still wants a loan.
internal fn Account.is_asking(self) -> Bool { @is_paused and not @has_withdrawn }

// The most that the core has had lent or in the pool at once, in this period.
pub fn Account.donation(self) -> Int {
  claim result >= @lent + @pooled
  claim if @is_protected { result == 0 }

  @donated
}

// The core's part of the total. A donation stays in its donor's grant until someone borrows it.
pub fn Account.grant(self) -> Int { @budget - @lent + @borrowed }

// The count at which the core's counter should overflow.
pub fn Account.limit(self) -> Int {
  // A protected core can always use its whole budget.
  claim if @is_protected { result >= @budget }

  // No access can be used by both its donor and a borrower.
  claim result + @pooled + @lent == @budget + @borrowed
  claim result <= @grant()

  @grant() - @pooled
}

pub spec fn Account.is_new_for(self, reservation: Reservation) -> Bool {
  @budget == reservation.budget
    and @is_protected == reservation.is_protected
    and @predicted == @budget
    and @limit() == @budget
    and @donation() == 0
    and not @is_paused
    and not @was_paused
}

fn Account.next_period(self, count: Accesses, booking: Booking?) -> Account {
  predicted: Accesses = match booking {
    some(booked) if not @was_paused => min(booked, @budget)
    else => forecast.next(@budget, @predicted, count, @was_paused)
  }

  donated: Accesses = if @is_protected { 0 } else { @budget - predicted }
  Account {
    budget: @budget,
    is_protected: @is_protected,
    predicted,
    pooled: donated,
    donated,
    is_waiting: @is_paused and @budget == 0,
  }
}

// Takes up an overflow at or past the limit. A paused core's request is answered afresh, for the
// highest count of its pause.
fn Account.ask(edit self, count: Accesses) {
  @asked_at = if @is_paused { max(@asked_at, count) } else { count }
  @is_paused = false
  @has_withdrawn = false

  // A core that outran its prediction takes back all that's left of its own donation.
  @pooled = 0
}

// Donates what's left of the core's own budget after `count`, and returns how much that was.
fn Account.give_up_rest(edit self, count: Accesses) -> Accesses {
  proved require not @is_paused

  rest = @limit() - @borrowed - count
  if rest <= 0 or @is_protected { return 0 }

  @pooled += rest
  @donated = max(@donated, @lent + @pooled)
  rest
}

// Lends what's left of the core's donation, up to `most`, and returns how much that was.
fn Account.lend(edit self, most: Booking) -> Accesses {
  part = min(@pooled, most)
  @pooled -= part
  @lent += part
  part
}

pub type Regulator {
  pub readonly total: Accesses,
  pub readonly loan_size: LoanSize,
  pub readonly accounts: List<Account>,

  // The cores' numbers, in the order in which to serve those that ask at the same moment. Overdue
  // cores come first, and then those that have borrowed least of late.
  pub readonly line: List<Size>,
  spare_line: List<Size>,  // This is kept so that reordering the line allocates nothing.
  internal readonly standings: List<Standing>,

  // What each core has booked for the next period.
  pub readonly bookings: List<Booking?>,
  has_bookings: Bool = false,  // This spares a period that nobody booked the work of looking.

  // No core before this one has anything in the pool, so loans share one search.
  first_donor: Size = 0,
}
  // The grants always add up exactly to the total.
  claim @accounts.sum(account => account.grant()) == @total
  claim @accounts.sum(account => account.budget) == @total

  // Everything that's borrowed comes out of a donation.
  claim @accounts.sum(account => account.borrowed) == @accounts.sum(account => account.lent)

  // No core is left asking until the search for donors has found that the pool is empty.
  claim @first_donor <= @accounts.size
  claim every core in 0..@first_donor { @accounts[core].pooled == 0 }
  claim every account in @accounts {
    if account.is_asking() { @first_donor == @accounts.size }
  }

  // The line always holds every core exactly once.
  claim every core in 0..@accounts.size { @line.count_of(core) == 1 }
  claim every core in @line { core < @accounts.size }
  claim @line.size == @accounts.size and @spare_line.size == @accounts.size
  claim @standings.size == @accounts.size

  claim @bookings.size == @accounts.size
  claim @has_bookings or every booking in @bookings { booking is none }

  claim every pub method { @has_settings_of(old self) }

// Starts the first period, in which nothing is donated. Cores are numbered by their positions in
// `reservations`. A core borrows `loan_size` accesses at a time, so a larger one means fewer
// interrupts, and a smaller one spreads a period's pool over more cores.
pub fn Regulator.new(total: Accesses, reservations: [Reservation], loan_size: LoanSize) -> Regulator
    fails WrongTotal {
  claim fails == (reservations.sum(each => each.budget) != total)
  claim if succeeds {
    result.total == total
      and result.loan_size == loan_size
      and result.accounts.size == reservations.size
      and every core, account in result.accounts { account.is_new_for(reservations[core]) }
      and every place, core in result.line { core == place }
      and every standing in result.standings { standing == Standing {} }
      and every booking in result.bookings { booking is none }
  }

  var accounts = List<Account>(), budgeted: i128 = 0
  for reservation in reservations {
    Reservation { budget, is_protected } = reservation
    budgeted += budget
    accounts.push(Account { budget, is_protected, predicted: budget })
  }

  if budgeted != total { fail WrongTotal { total, budgeted } }
  by_number = List.filled_by(accounts.size, core => Size(core))
  bookings = List<Booking?>.filled(accounts.size, none)
  standings = List.filled(accounts.size, Standing {})
  Regulator {
    total,
    loan_size,
    accounts,
    line: by_number,
    spare_line: by_number,
    standings,
    bookings,
  }
}

// The donations that haven't been borrowed or taken back.
pub fn Regulator.pool(self) -> Int {
  // The pool is all of the total that no core has been told it can use.
  claim result + @accounts.sum(account => account.limit()) == @total

  @accounts.sum(account => account.pooled)
}

// Whether anything has been donated in this period, even if it was then lent or taken back.
internal fn Regulator.has_donation(self) -> Bool {
  @accounts.any(account => account.donation() > 0)
}

// Says how many accesses a core wants in the next period to start, in place of any earlier booking.
// As that period starts, the core donates the rest of its budget, or borrows what its budget lacks.
pub fn Regulator.book(edit self, core: Size, accesses: Booking) {
  require core < @accounts.size

  claim every other, booking in @bookings {
    if other == core { booking == accesses } else { booking == (old @bookings)[other] }
  }

  // Nothing changes in this period.
  claim identical(@accounts, old @accounts) and @has_line_of(old self)

  claim never panics
  claim never allocates
  claim terminates

  @bookings[core] = accesses
  @has_bookings = true
}

// Ends a period in which each core made `counts[core]` accesses, and starts the next. The caller
// then resets each counter, sets it to overflow at its account's limit, and resumes each core
// whose account isn't paused. A paused core with no budget is only resumed if it can have a loan.
pub fn Regulator.start_period(edit self, counts: [Accesses]) {
  require counts.size == @accounts.size

  // Each core's standing takes in the period that has ended.
  claim every core, before in old @accounts {
    @standings[core]
      == (old @standings)[core].next(before, (old self).has_donation(), @accounts.size)
  }

  // Overdue cores go to the front of the line, the others follow by tally, and ties keep their
  // order.
  claim line.is_in_order(@line, @standings) and line.is_stable(@line, old @line, @standings)

  // Only a core that booked gets a loan while one that's ahead of it in the new line is left
  // paused.
  claim nobody_is_overtaken(@line, @accounts, before: [], bookings: old @bookings)

  // Bookings can't take all of the pool from the paused cores.
  claim every place, core in @line {
    if @accounts[core].is_paused and @has_donation() {
      lent_at_or_ahead(place, @line, @accounts, before: [])
    }
  }

  // A booking only falls short if the pool is empty, and at most one core has borrowed without one.
  claim @honored(old @bookings)

  // Bookings are filled in the new line's order.
  claim @filled_in_line(old @bookings)

  // A loan that wasn't booked is whole, unless it empties the pool.
  claim every core, account in @accounts {
    if (old @bookings)[core] is none { is_whole_or_last(account.borrowed, @loan_size, @accounts) }
  }

  // No pause or loan carries over, except that a paused core with no budget still wants a loan. Any
  // other loan is only for what a budget lacks of a booking.
  claim every core, account in @accounts {
    booked = (old @bookings)[core] else 0
    if (old @accounts)[core].is_paused and account.budget == 0 {
      account.borrowed <= if account.is_paused { 0 } else { max(@loan_size, booked) }
    } else {
      not account.is_paused and account.borrowed <= max(booked - account.budget, 0)
    }
  }

  // A paused core stays paused until it has accesses to make.
  claim every core, account in @accounts {
    if (old @accounts)[core].is_paused { account.is_paused or account.limit() > 0 }
  }

  // All of the predicted leftovers are donated.
  claim every account in @accounts {
    account.is_protected or account.pooled + account.lent == account.budget - account.predicted
  }

  // Nothing else is, so no donation carries over, and nor does the record of a pause.
  claim every account in @accounts {
    account.donation() == account.pooled + account.lent and account.was_paused == account.is_paused
  }

  // A core that withdrew its request is treated like any other paused core.
  claim @has_no_withdrawals()

  // A wrong prediction can't starve a core for a second period.
  claim every core, account in @accounts {
    if (old @accounts)[core].was_paused {
      account.predicted == account.budget and account.limit() >= account.budget
    }
  }

  // A booking covers one period. Up to the budget, it's the prediction, and the core can use it.
  claim every booking in @bookings { booking is none }
  claim every core, account in @accounts {
    if (old @bookings)[core] is some(booked) {
      account.limit() >= min(booked, account.budget)
        and ((old @accounts)[core].was_paused or account.predicted == min(booked, account.budget))
    }
  }

  // Any other core can repeat what it just did, up to its budget, without asking for anything back.
  claim every core, account in @accounts {
    if (old @bookings)[core] is none { account.limit() >= min(counts[core], account.budget) }
  }

  // An idle core that hasn't booked can't hoard its budget, since its prediction halves.
  claim every core, before in old @accounts {
    if (old @bookings)[core] is none and counts[core] == 0 and not before.was_paused {
      @accounts[core].predicted <= before.predicted / 2
    }
  }

  // Nor can it by making a few accesses. If it used at most half, its prediction falls by a fifth.
  claim every core, before in old @accounts {
    if (old @bookings)[core] is none
        and counts[core] <= before.predicted / 2
        and not before.was_paused {
      @accounts[core].predicted <= before.predicted * 4 / 5
    }
  }

  claim never panics
  claim never allocates
  claim terminates

  had_donation = @has_donation()
  for core, edit account in @accounts {
    @standings[core] = @standings[core].next(account, had_donation, @standings.size)
    account = account.next_period(counts[core], @bookings[core])
  }

  line.reorder(edit @line, edit @spare_line, @standings)
  @first_donor = 0

  @make_opening_loans()
}

// Makes the loans that are due as a period starts, which uses up the bookings.
fn Regulator.make_opening_loans(edit self) {
  proved require every account in @accounts { account.borrowed == 0 and not account.is_paused }
  proved require every account in @accounts { account.donation() == account.pooled }
  proved require every account in @accounts {
    if account.is_waiting { account.budget == 0 and account.asked_at == 0 }
  }

  claim @only_made_loans(old self) and every booking in @bookings { booking is none }
  claim nobody_is_overtaken(@line, @accounts, before: [], bookings: old @bookings)
  claim every place, core in @line {
    if @accounts[core].is_paused and @has_donation() {
      lent_at_or_ahead(place, @line, @accounts, before: [])
    }
  }

  claim @honored(old @bookings) and @filled_in_line(old @bookings)
  claim every core, account in @accounts {
    if (old @bookings)[core] is none { is_whole_or_last(account.borrowed, @loan_size, @accounts) }
  }

  claim every core, account in @accounts {
    booked = (old @bookings)[core] else 0
    if account.is_waiting {
      account.is_paused == (account.borrowed == 0) and account.borrowed <= max(@loan_size, booked)
    } else {
      not account.is_paused and account.borrowed <= max(booked - (old @accounts)[core].limit(), 0)
    }
  }

  claim never panics
  claim terminates

  if @has_bookings {
    @serve_first_waiting_core()
    @fill_bookings()
    @bookings.fill(none)
    @has_bookings = false
  }

  @serve_waiting_cores()
}

// One waiting core goes ahead of the bookings, so that they can't keep it paused for ever.
fn Regulator.serve_first_waiting_core(edit self) {
  proved require every account in @accounts { account.borrowed == 0 and not account.is_paused }
  claim @only_made_loans(old self) and @bookings == old @bookings
  claim every account in @accounts {
    not account.is_paused
      and (account.borrowed == 0 or (account.is_waiting and account.borrowed <= @loan_size))
      and is_whole_or_last(account.borrowed, @loan_size, @accounts)
  }

  claim every core, account in @accounts {
    every other, second in @accounts {
      core == other or account.borrowed == 0 or second.borrowed == 0
    }
  }

  claim every later, core in @line {
    every earlier in 0..later {
      if @accounts[@line[earlier]].is_waiting { @accounts[core].borrowed == 0 }
    }
  }

  claim every place, core in @line {
    if @accounts[core].is_waiting and not is_pool_empty(old @accounts) {
      lent_at_or_ahead(place, @line, @accounts, old @accounts)
    }
  }

  claim never panics
  claim terminates

  place = @line.find_where(core => @accounts[core].is_waiting) else return
  proof line.stands_once(@line, place)
  _ = @borrow(@line[place], most: @loan_size)
}

fn Regulator.fill_bookings(edit self) {
  proved require every account in @accounts { not account.is_paused }
  claim @only_made_loans(old self) and @bookings == old @bookings
  claim every core, account in @accounts {
    not account.is_paused and is_filled(account, (old @accounts)[core], @bookings[core], @accounts)
  }

  claim every later, core in @line {
    every earlier in 0..later {
      if @accounts[@line[earlier]].is_short_of(@bookings[@line[earlier]]) {
        @accounts[core].borrowed == (old @accounts)[core].borrowed
      }
    }
  }

  claim never panics
  claim terminates

  for place in 0..@line.size {
    invariant @only_made_loans(old self) and @bookings == old @bookings
    invariant every done in 0..place {
      not @accounts[@line[done]].is_paused
        and is_filled(
          @accounts[@line[done]],
          (old @accounts)[@line[done]],
          @bookings[@line[done]],
          @accounts,
        )
    }

    invariant every later in place..@line.size {
      @accounts[@line[later]].borrowed == (old @accounts)[@line[later]].borrowed
        and not @accounts[@line[later]].is_paused
    }

    core = @line[place]
    proof line.stands_once(@line, place)
    if @bookings[core] is some(booked) and booked > @accounts[core].limit() {
      _ = @borrow(core, most: booked - @accounts[core].limit())
    }
  }

  prove every core in 0..@accounts.size {
    any place in 0..@line.size { @line[place] == core }
  }
}

// A waiting core has already asked for a loan, so it's served as soon as anything is donated. One
// that has borrowed enough by now is resumed with that alone.
fn Regulator.serve_waiting_cores(edit self) {
  proved require every account in @accounts {
    if account.is_paused { account.has_withdrawn and not account.is_waiting }
  }

  claim @only_made_loans(old self) and @bookings == old @bookings
  claim every core, account in @accounts { @has_served(account, (old @accounts)[core]) }
  claim if is_pool_empty(old @accounts) {
    every core, account in @accounts { account.borrowed == (old @accounts)[core].borrowed }
  }

  claim nobody_is_overtaken(@line, @accounts, old @accounts, bookings: [])
  claim drew_in_order(@accounts, old @accounts)
  claim every place, core in @line {
    if @accounts[core].is_asking() and not is_pool_empty(old @accounts) {
      lent_at_or_ahead(place, @line, @accounts, old @accounts)
    }
  }

  claim never panics
  claim terminates

  for place in 0..@line.size {
    invariant every done in 0..place {
      @has_served(@accounts[@line[done]], (old @accounts)[@line[done]])
    }

    invariant every later in place..@line.size {
      @accounts[@line[later]].borrowed == (old @accounts)[@line[later]].borrowed
        and not @accounts[@line[later]].is_asking()
    }

    core = @line[place]
    proof line.stands_once(@line, place)
    if @accounts[core].is_waiting {
      wanted = @accounts[core].asked_at + 1 - @accounts[core].limit()
      if wanted > 0 { @borrow_or_pause(core, wanted) }
    }
  }

  prove every core in 0..@accounts.size {
    any place in 0..@line.size { @line[place] == core }
  }
}

// Decides whether a core that has made `count` accesses in this period may make another. An
// interrupt can arrive after its period has ended, so one below the limit changes nothing. Calls
// are answered as they come, so make those for simultaneous interrupts in the order of `line`.
pub fn Regulator.on_overflow(edit self, core: Size, count: Accesses) -> Verdict {
  require core < @accounts.size

  spec before = (old @accounts)[core]
  spec highest = if before.is_paused { max(before.asked_at, count) } else { count }

  // A core runs only as far as its limit, and is paused only when nothing is left for it.
  claim (result is :pause) == @accounts[core].is_paused
  claim if result is :run(more) { more > 0 and count + more == @accounts[core].limit() }
  claim if result is :run(_) { @accounts[core].limit() > highest }
  claim if @accounts[core].is_asking() {
    is_pool_empty(@accounts) and highest >= @accounts[core].grant()
  }

  // Only a core's own overflow, at or past its limit, renews a request that it withdrew.
  claim every other, account in @accounts {
    account.has_withdrawn
      == ((old @accounts)[other].has_withdrawn and (other != core or count < before.limit()))
  }

  // A core that was already asking stays paused, and no other core loses what it was told that it
  // could use.
  claim if before.is_asking() { @only_changed_request(core, old self) }
  claim @only_affected(core, old self)

  // No prediction, donation or booking changes, and nor does the line.
  claim @has_predictions_of(old self) and @has_donations_of(old self) and @has_line_of(old self)
  claim @bookings == old @bookings

  // A pause is remembered, and so is its highest count.
  claim every other, account in @accounts {
    earlier = (old @accounts)[other]
    account.was_paused == (earlier.was_paused or account.is_paused)
      and if account.is_paused {
        account.asked_at == if other == core { highest } else { earlier.asked_at }
      }
  }

  // No other core borrows, and no loan is taken back.
  claim every other, account in @accounts {
    other == core or account.borrowed == (old @accounts)[other].borrowed
  }

  claim @accounts[core].borrowed >= (old @accounts)[core].borrowed

  // An overflow below the limit changes nothing, and no overflow lowers the core's own limit.
  claim if count < before.limit() { identical(self, old self) }
  claim @accounts[core].limit() >= before.limit()

  // A core takes back all that's left of its own donation, and only borrows if that's too little.
  claim if count >= before.limit() {
    @accounts[core].pooled == 0 and @accounts[core].lent == before.lent
  }

  claim if count < before.grant() { @accounts[core].borrowed == before.borrowed }

  // Borrowing never leaves it with more than one loan's worth unused.
  claim if @accounts[core].borrowed > before.borrowed {
    @accounts[core].limit() <= highest + @loan_size
  }

  // Short loans can't cause a storm of interrupts, since one empties the pool.
  claim is_whole_or_last(loan_to(core, @accounts, old @accounts), @loan_size, @accounts)

  // A donor is only drawn on once those with lower numbers have nothing left.
  claim drew_in_order(@accounts, old @accounts)

  // The work is limited by the number of cores, whatever the count and the loan size.
  claim Account.lend.calls.size <= @accounts.size

  claim never panics
  claim never allocates
  claim terminates

  if count >= @accounts[core].limit() {
    @accounts[core].ask(count)
    wanted = @accounts[core].asked_at + 1 - @accounts[core].limit()
    if wanted > 0 { @borrow_or_pause(core, wanted) }
  }

  // This is why a verdict's number fits in a counter.
  proof grant_is_within_total(self, core)

  if @accounts[core].is_paused { :pause } else { :run(@accounts[core].limit() - count) }
}

proof fn grant_is_within_total(regulator: Regulator, core: Size) {
  require core < regulator.accounts.size
  claim regulator.accounts[core].grant() <= regulator.total
}

// Says that a core has run out of work after `count` accesses in this period. It donates the rest
// of its own budget, unless it's protected, and paused cores borrow from that at once. The caller
// then sets each counter to overflow at its account's limit, and resumes each core whose account
// isn't paused.
//
// If the core is paused itself, it withdraws its request instead. It then borrows nothing in this
// period, unless it overflows at or past its limit again.
pub fn Regulator.finish_early(edit self, core: Size, count: Accesses) {
  require core < @accounts.size

  spec before = (old @accounts)[core]
  spec rest = max(before.limit() - before.borrowed - count, 0)
  spec given_up = if before.is_protected or before.is_paused { 0 } else { rest }

  // The core keeps the accesses that it has made, and no other core loses any.
  claim @accounts[core].limit() >= min(count, before.limit())
  claim every other, account in @accounts {
    other == core or account.limit() >= (old @accounts)[other].limit()
  }

  // A paused core withdraws its own request, and does nothing else.
  claim if before.is_paused { @only_changed_request(core, old self) }
  claim every other, account in @accounts {
    account.has_withdrawn
      == if other == core { before.is_paused } else { (old @accounts)[other].has_withdrawn }
  }

  // Any other donates exactly the rest of its own budget, and no other core donates.
  claim if given_up == 0 and not before.is_paused { identical(self, old self) }
  claim @accounts[core].limit() == before.limit() - given_up
  claim every other, account in @accounts {
    earlier = (old @accounts)[other]
    account.lent + account.pooled
        == earlier.lent + earlier.pooled + (if other == core { given_up } else { 0 })
      and account.donation() == max(earlier.donation(), account.lent + account.pooled)
  }

  claim @has_predictions_of(old self) and @bookings == old @bookings and @has_line_of(old self)

  // Only cores that are asking borrow or are resumed, and no pause is forgotten.
  claim every other, account in @accounts {
    earlier = (old @accounts)[other]
    account.was_paused == earlier.was_paused
      and account.asked_at == earlier.asked_at
      and if earlier.is_paused and not account.has_withdrawn {
        is_answered(account, earlier, @loan_size, @accounts)
      } else {
        account.is_paused == earlier.is_paused and account.borrowed == earlier.borrowed
      }
  }

  // A core is only resumed with more than it had, and is only left asking if the pool is empty.
  claim every other, account in @accounts {
    earlier = (old @accounts)[other]
    if earlier.is_paused and not account.has_withdrawn {
      if account.is_paused { is_pool_empty(@accounts) } else { account.limit() > earlier.limit() }
    }
  }

  // The loans go in the line's order, and come from the lowest-numbered donor first.
  claim nobody_is_overtaken(@line, @accounts, old @accounts, bookings: [])
  claim drew_in_order(@accounts, old @accounts)
  claim every place, other in @line {
    if @accounts[other].is_asking() and given_up > 0 {
      lent_at_or_ahead(place, @line, @accounts, old @accounts)
    }
  }

  claim never panics
  claim never allocates
  claim terminates

  // A paused core has already reached its limit, whatever the count says.
  if @accounts[core].is_paused {
    @accounts[core].has_withdrawn = true
    return
  }

  if @accounts[core].give_up_rest(count) == 0 { return }

  // No core is left asking before the search for donors has run out.
  may_have_requests = @first_donor == @accounts.size
  @first_donor = min(@first_donor, core)
  if not may_have_requests { return }

  for edit account in @accounts {
    account.is_waiting = account.is_asking()
    account.is_paused = account.has_withdrawn
  }

  @serve_waiting_cores()
}

// Gives a core the fewest loans that cover `wanted`. If the pool has less than that, the core gets
// all of it and is paused. A call here would add half to the cost of an overflow, so it's inline.
inline fn Regulator.borrow_or_pause(edit self, core: Size, wanted: Size) {
  proved require core < @accounts.size and 0 < wanted <= 1 << 48 and not @accounts[core].is_paused
  proved require wanted == @accounts[core].asked_at + 1 - @accounts[core].limit()

  spec had = (old @accounts)[core].borrowed

  claim @only_made_loans(old self) and @only_affected(core, old self)
  claim drew_in_order(@accounts, old @accounts)
    and is_whole_or_last(loan_to(core, @accounts, old @accounts), @loan_size, @accounts)
    and @bookings == old @bookings
  claim every other, account in @accounts {
    other == core or account.borrowed == (old @accounts)[other].borrowed
  }

  claim had <= @accounts[core].borrowed < had + wanted + @loan_size
  claim @accounts[core].is_paused == (@accounts[core].borrowed < had + wanted)
  claim if wanted <= @loan_size { @accounts[core].borrowed <= had + @loan_size }
  claim if is_pool_empty(old @accounts) { @accounts[core].borrowed == had }
  claim @accounts[core].borrowed >= had + @loan_size or is_pool_empty(@accounts)
  claim Account.lend.calls.size <= @accounts.size
  claim never panics
  claim terminates

  // More than one loan is only wanted if a slow interrupt let the core run past its limit. The
  // usual case needs no division.
  in_whole_loans = if wanted <= @loan_size { @loan_size } else { wanted.round_up(@loan_size) }

  if @borrow(core, most: in_whole_loans) < wanted {
    @accounts[core].was_paused = true
    @accounts[core].is_paused = true
  }
}

// Lends a core `most`, or all of the pool if that's less, and returns how much that was.
inline fn Regulator.borrow(edit self, core: Size, most: Booking) -> Accesses {
  proved require core < @accounts.size and most > 0 and not @accounts[core].is_paused

  claim @only_made_loans(old self)
    and @only_affected(core, old self)
    and drew_in_order(@accounts, old @accounts)
  claim @accounts[core].is_paused == (old @accounts)[core].is_paused and @bookings == old @bookings
  claim every other, account in @accounts {
    account.borrowed == (old @accounts)[other].borrowed + if other == core { result } else { 0 }
  }

  claim result == most or (result < most and @first_donor == @accounts.size)
  claim (result == 0) == is_pool_empty(old @accounts)
  claim Account.lend.calls.size <= @accounts.size
  claim never panics
  claim terminates

  var drawn = 0
  while drawn < most and @first_donor < @accounts.size {
    // What's been drawn counts as lent, but is in no core's grant until the loop ends.
    invariant @accounts.sum(account => account.lent)
      == (old @accounts).sum(account => account.lent) + drawn
    invariant @accounts.sum(account => account.grant()) + drawn == @total

    // Accesses only move from pooled to lent. Donors before `first_donor` have none left, and those
    // after it haven't been drawn on.
    invariant every donor, account in @accounts {
      before = (old @accounts)[donor]
      identical(account, Account { ..before, pooled: account.pooled, lent: account.lent })
        and account.pooled + account.lent == before.pooled + before.lent
        and account.lent >= before.lent
        and (if donor < @first_donor { account.pooled == 0 })
        and (if donor > @first_donor { account.lent == before.lent })
    }

    invariant Account.lend.calls.size
      <= @first_donor + Int(drawn == most and @first_donor < @accounts.size)
    decreases (@accounts.size - @first_donor, most - drawn)

    drawn += @accounts[@first_donor].lend(most: most - drawn)
    if @accounts[@first_donor].pooled == 0 { @first_donor += 1 }
  }

  @accounts[core].borrowed += drawn
  drawn
}

// Whether the cores and the line are as they were, apart from pauses and loans out of the pool.
spec fn Regulator.only_made_loans(self, before: Regulator) -> Bool {
  @has_settings_of(before) and @has_line_of(before) and every core, account in @accounts {
    earlier = before.accounts[core]
    account.predicted == earlier.predicted
      and account.is_waiting == earlier.is_waiting
      and account.has_withdrawn == earlier.has_withdrawn
      and account.was_paused == (earlier.was_paused or account.is_paused)
      and account.asked_at == earlier.asked_at
      and account.donated == earlier.donated
      and account.pooled + account.lent == earlier.pooled + earlier.lent
      and account.pooled <= earlier.pooled
  }
}

// Whether a waiting core that had nothing left `before` has been answered, and any other core is as
// it was.
spec fn Regulator.has_served(self, account: Account, before: Account) -> Bool {
  if not account.is_waiting or before.limit() > before.asked_at {
    return account.borrowed == before.borrowed and account.is_paused == before.is_paused
  }

  is_answered(account, before, @loan_size, @accounts)
}

pub spec fn Account.is_short_of(self, booking: Booking?) -> Bool {
  booking is some(booked) and @limit() < booked
}
