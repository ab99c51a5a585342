// One core's account for a period. Only this module changes one, so it keeps the rules that concern
// a single core.
import ./bandwidth { Accesses, Booking, Reservation }
import ./forecast

// A paused core's request for a loan. A core is *asking* while it has one that isn't withdrawn.
internal data Request {
  highest_count: Accesses,  // The highest that its overflows gave, in this pause and this period.
  is_withdrawn: Bool = false,  // It has finished early, and hasn't asked again since.
}

// What one core has donated, lent and borrowed in the current period, and whether it's paused.
pub type Account {
  pub readonly budget: Accesses,
  pub readonly is_protected: Bool,
  pub readonly predicted: Accesses,   // The part of its budget that the core is expected to use.
  pub readonly pooled: Accesses = 0,  // The part of its donation that's still in the pool.
  pub readonly lent: Accesses = 0,    // The part of its donation that other cores have taken.
  pub readonly borrowed: Accesses = 0,
  pub readonly is_paused: Bool = false,
  pub readonly was_paused: Bool = false,  // Whether it has been paused at any time in this period.
  internal readonly request: Request? = none,
  donated: Accesses = 0,  // The most that `lent` and `pooled` have added up to.
}
  // A protected core never has its budget lent away, or even offered.
  claim if @is_protected { @lent == 0 and @pooled == 0 and @donated == 0 }

  // Only what's donated is lent, and that comes out of the core's own budget.
  claim @lent + @pooled <= @donated <= @budget and @predicted <= @budget

  // A request lasts exactly as long as its pause. Importers see only `is_paused`.
  claim @is_paused == (@request is not none)

  // A paused core has nothing left.
  claim if @request is some(request) {
    @was_paused and @pooled == 0 and request.highest_count >= @budget - @lent + @borrowed
  }

// The most that the core has had lent or in the pool at once, in this period.
pub fn Account.donation(self) -> Int {
  claim result >= @lent + @pooled
  claim if @is_protected { result == 0 }

  @donated
}

// The core's part of the total. A donation stays in its donor's grant until someone borrows it.
pub fn Account.grant(self) -> Int { @budget - @lent + @borrowed }

// The count at which the core's counter should overflow.
pub fn Account.limit(self) -> Int {
  // A protected core can always use its whole budget.
  claim if @is_protected { result >= @budget }

  // No access can be used by both its donor and a borrower.
  claim result + @pooled + @lent == @budget + @borrowed
  claim result <= @grant()

  @grant() - @pooled
}

// Starting a period.

internal fn Account.new(reservation: Reservation) -> Account {
  Reservation { budget, is_protected } = reservation
  Account { budget, is_protected, predicted: budget }
}

internal fn Account.next_period(self, count: Accesses, booking: Booking?) -> Account {
  predicted: Accesses = match booking {
    some(booked) if not @was_paused => min(booked, @budget)
    else => forecast.next(@budget, @predicted, count, @was_paused)
  }

  donated: Accesses = if @is_protected { 0 } else { @budget - predicted }

  // A new period gives nothing to a core with no budget, so it stays paused until it has a loan.
  stays_paused = @is_paused and @budget == 0
  Account {
    budget: @budget,
    is_protected: @is_protected,
    predicted,
    pooled: donated,
    donated,
    is_paused: stays_paused,
    was_paused: stays_paused,
    request: if stays_paused { Request { highest_count: 0 } } else { none },
  }
}

// Donations and loans.

// Donates what's left of the core's own budget after `count`, and returns how much that was.
internal fn Account.give_up_rest(edit self, count: Accesses) -> Accesses {
  proved require not @is_paused

  rest = @limit() - @borrowed - count
  if rest <= 0 or @is_protected { return 0 }

  @pooled += rest
  @donated = max(@donated, @lent + @pooled)
  rest
}

internal fn Account.take_back_donation(edit self) { @pooled = 0 }

// Lends what's left of the core's donation, up to `most`, and returns how much that was.
internal fn Account.lend(edit self, most: Booking) -> Accesses {
  part = min(@pooled, most)
  @pooled -= part
  @lent += part
  part
}

// Adds a loan to the core's limit, which resumes it if that covers its request.
internal fn Account.borrow(edit self, loan: Int) {
  if @request is some(request) and @limit() + loan > request.highest_count {
    @request = none
    @is_paused = false
  }

  @borrowed += loan
}

// Pauses.

internal fn Account.is_asking(self) -> Bool {
  @request is some(request) and not request.is_withdrawn
}

// The count that a paused core's limit has to pass. It's 0 for a core that's running.
internal fn Account.highest_count(self) -> Accesses { @request?.highest_count else 0 }

// Pauses a core that has nothing left, or renews the request of one that's already paused.
internal fn Account.pause(edit self, highest_count: Accesses) {
  proved require @pooled == 0 and highest_count >= @limit()

  @request = Request { highest_count }
  @is_paused = true
  @was_paused = true
}

internal fn Account.withdraw_request(edit self) {
  if edit @request is some(request) { request.is_withdrawn = true }
}

// A core that one of a period's first loans resumed has spent none of that period paused.
internal fn forget_ended_pauses(edit accounts: [Account]) {
  claim every core, account in accounts {
    identical(account, Account { ..(old accounts)[core], was_paused: account.is_paused })
  }

  for edit account in accounts { account.was_paused = account.is_paused }
}

// Terms for claims.

pub spec fn Account.is_new_for(self, reservation: Reservation) -> Bool {
  @budget == reservation.budget
    and @is_protected == reservation.is_protected
    and @predicted == @budget
    and @limit() == @budget
    and @donation() == 0
    and not @is_paused
    and not @was_paused
}

// Whether this is the core's account for the period after `before`, and no loan has been made yet.
internal spec fn Account.is_reopened_from(self, before: Account, booking: Booking?) -> Bool {
  @budget == before.budget
    and @lent == 0
    and @borrowed == 0
    and @donated == @pooled
    and @limit() >= min(booking else 0, @budget)
    and @is_paused == (before.is_paused and @budget == 0)
    and @is_asking() == @is_paused
}

internal spec fn Account.has_withdrawn(self) -> Bool {
  @request is some(request) and request.is_withdrawn
}

pub spec fn Account.is_short_of(self, booking: Booking?) -> Bool {
  booking is some(booked) and @limit() < booked
}

internal spec fn Account.has_only_lent_since(self, before: Account) -> Bool {
  identical(self, Account { ..before, pooled: @pooled, lent: @lent })
    and @pooled + @lent == before.pooled + before.lent
    and @lent >= before.lent
}

internal spec fn Account.has_only_changed_request_since(self, before: Account) -> Bool {
  identical(self, Account { ..before, request: @request })
}
