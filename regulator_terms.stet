// The terms in which claims speak of a whole regulator. Nothing here runs.
part of bandwidth

// What a call leaves as it was.

pub spec fn Regulator.has_settings_of(self, other: Regulator) -> Bool {
  @total == other.total
    and @loan_size == other.loan_size
    and @accounts.size == other.accounts.size
    and every core, account in @accounts {
      account.budget == other.accounts[core].budget
        and account.is_protected == other.accounts[core].is_protected
    }
}

pub spec fn Regulator.has_line_of(self, other: Regulator) -> Bool {
  @line == other.line and @standings == other.standings
}

pub spec fn Regulator.has_predictions_of(self, other: Regulator) -> Bool {
  @accounts.size == other.accounts.size
    and every core, account in @accounts { account.predicted == other.accounts[core].predicted }
}

pub spec fn Regulator.has_donations_of(self, other: Regulator) -> Bool {
  @accounts.size == other.accounts.size
    and every core, account in @accounts { account.donation() == other.accounts[core].donation() }
}

// Whether every other core has the limit that it had before, and is as paused as it was.
pub spec fn Regulator.only_affected(self, core: Size, before: Regulator) -> Bool {
  @accounts.size == before.accounts.size and every other, account in @accounts {
    other == core
      or (account.limit() == before.accounts[other].limit()
        and account.is_paused == before.accounts[other].is_paused)
  }
}

// Whether nothing has changed since `before`, apart from what this core is asking for.
pub spec fn Regulator.only_changed_request(self, core: Size, before: Regulator) -> Bool {
  identical(self, Regulator { ..before, accounts: @accounts })
    and @accounts.size == before.accounts.size
    and every other, account in @accounts {
      earlier = before.accounts[other]
      identical(
        account,
        if other == core {
          Account { ..earlier, asked_at: account.asked_at, has_withdrawn: account.has_withdrawn }
        } else {
          earlier
        },
      )
    }
}

// How a period starts.

pub spec fn Regulator.has_no_withdrawals(self) -> Bool {
  every account in @accounts { not account.has_withdrawn }
}

// Whether a core only has less than it booked if the pool is empty, and no two cores that didn't
// book have both borrowed.
pub spec fn Regulator.honored(self, bookings: [Booking?]) -> Bool {
  bookings.size == @accounts.size and every core, account in @accounts {
    if account.is_short_of(bookings[core]) {
      @is_pool_empty() and every one, first in @accounts {
        every other, second in @accounts {
          if one != other and bookings[one] is none and bookings[other] is none {
            first.borrowed == 0 or second.borrowed == 0
          }
        }
      }
    }
  }
}

// Whether no core has borrowed behind one that has less than it booked, except a waiting core's one
// loan.
pub spec fn Regulator.filled_in_line(self, bookings: [Booking?]) -> Bool {
  bookings.size == @accounts.size and every later, core in @line {
    every earlier in 0..later {
      if @accounts[@line[earlier]].is_short_of(bookings[@line[earlier]]) {
        @accounts[core].borrowed <= if @accounts[core].is_waiting { @loan_size } else { 0 }
      }
    }
  }
}
