// Earlier names for terms in loan_terms.stet. Nothing in the package uses them, but an importer's
// claims may, and those have to build unchanged.
part of bandwidth

pub spec fn Regulator.is_pool_empty(self) -> Bool { is_pool_empty(@accounts) }

pub spec fn Regulator.got_whole_loans(self, core: Size, before: Regulator) -> Bool {
  is_whole_or_last(loan_to(core, @accounts, before.accounts), @loan_size, @accounts)
}

pub spec fn Regulator.drew_in_order(self, before: Regulator) -> Bool {
  drew_in_order(@accounts, before.accounts)
}

pub spec fn Regulator.has_answered_again(self, account: Account, before: Account) -> Bool {
  is_answered(account, before, @loan_size, @accounts)
}

pub spec fn Regulator.passed_no_asking_core(self, before: Regulator) -> Bool {
  nobody_is_overtaken(@line, @accounts, before.accounts, bookings: [])
}

pub spec fn Regulator.served_in_line(self, bookings: [Booking?]) -> Bool {
  bookings.size == @accounts.size and nobody_is_overtaken(@line, @accounts, [], bookings)
}

pub spec fn Regulator.lent_up_to(self, place: Int, before: Regulator) -> Bool {
  @accounts.size == before.accounts.size
    and lent_at_or_ahead(place, @line, @accounts, before.accounts)
}

pub spec fn Regulator.served_first_in_line(self) -> Bool {
  every place, core in @line {
    if @accounts[core].is_paused and @has_donation() {
      lent_at_or_ahead(place - 1, @line, @accounts, [])
    }
  }
}

pub spec fn Regulator.filled_in_line(self, bookings: [Booking?]) -> Bool {
  bookings.size == @accounts.size and every place, core in @line {
    if is_behind_short_booking(place, @line, @accounts, bookings) {
      @accounts[core].borrowed <= if @accounts[core].budget == 0 { @loan_size } else { 0 }
    }
  }
}

pub spec fn Regulator.honored(self, bookings: [Booking?]) -> Bool {
  honors_bookings(@accounts, bookings)
}
