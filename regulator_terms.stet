// The terms in which claims say what a call leaves as it was. Nothing here runs.
part of bandwidth

pub spec fn Regulator.has_settings_of(self, other: Regulator) -> Bool {
  @total == other.total
    and @loan_size == other.loan_size
    and @accounts.size == other.accounts.size
    and every core, account in @accounts {
      account.budget == other.accounts[core].budget
        and account.is_protected == other.accounts[core].is_protected
    }
}

pub spec fn Regulator.has_line_of(self, other: Regulator) -> Bool {
  @line == other.line and @standings == other.standings
}

pub spec fn Regulator.has_predictions_of(self, other: Regulator) -> Bool {
  @accounts.size == other.accounts.size
    and every core, account in @accounts { account.predicted == other.accounts[core].predicted }
}

pub spec fn Regulator.has_donations_of(self, other: Regulator) -> Bool {
  @accounts.size == other.accounts.size
    and every core, account in @accounts { account.donation() == other.accounts[core].donation() }
}

// Whether every other core has the limit that it had before, and is as paused as it was.
pub spec fn Regulator.only_affected(self, core: Size, before: Regulator) -> Bool {
  @accounts.size == before.accounts.size and every other, account in @accounts {
    other == core
      or (account.limit() == before.accounts[other].limit()
        and account.is_paused == before.accounts[other].is_paused)
  }
}

// Whether nothing has changed since `before`, apart from what this core is asking for.
pub spec fn Regulator.only_changed_request(self, core: Size, before: Regulator) -> Bool {
  identical(self, Regulator { ..before, accounts: @accounts })
    and @accounts.size == before.accounts.size
    and every other, account in @accounts {
      earlier = before.accounts[other]
      if other == core {
        account.has_only_changed_request_since(earlier)
      } else {
        identical(account, earlier)
      }
    }
}

pub spec fn Regulator.has_no_withdrawals(self) -> Bool {
  every account in @accounts { not account.has_withdrawn() }
}
