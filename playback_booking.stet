// What playback books under the `booking` policy, and what that promises it.
part of machine

// Books the period from `start` to `end` for every playback core.
fn book_playback(edit regulator: Regulator, cpus: [Cpu], start: Int, end: Int) {
  proved require cpus.size == regulator.accounts.size
  proved require every booking in regulator.bookings { booking is none }
  claim regulator.has_settings_of(old regulator)
    and identical(regulator.accounts, old regulator.accounts)
  claim every core, cpu in cpus {
    cpu.has_booked_its_promise(
      regulator.bookings[core],
      regulator.accounts[core].budget,
      start,
      end,
    )
  }

  var over_budgets: i128 = 0  // One booking alone can nearly fill an Int.
  for core, cpu in cpus {
    invariant every other, each in cpus {
      account = regulator.accounts[other]
      if each.work is not :playback(_)
          or (other < core and not each.is_booked_last(account, start, end)) {
        each.has_booked_its_promise(regulator.bookings[other], account.budget, start, end)
      }
    }

    :playback(player) = cpu.work else continue
    if can_make_room(player, regulator.accounts[core], start, end) { continue }

    budget = regulator.accounts[core].budget
    booked = full_booking(player, start, end, budget)
    regulator.book(core, booked)
    over_budgets += max(booked - budget, 0)
  }

  // The others make room for that, and no more, since renders could borrow the rest and crowd the
  // bus.
  for core, cpu in cpus {
    invariant over_budgets >= 0
    invariant every other, each in cpus {
      account = regulator.accounts[other]
      if other < core or not each.is_booked_last(account, start, end) {
        each.has_booked_its_promise(regulator.bookings[other], account.budget, start, end)
      }
    }

    :playback(player) = cpu.work else continue
    if not can_make_room(player, regulator.accounts[core], start, end) { continue }

    full = full_booking(player, start, end, regulator.accounts[core].budget)
    unusable = max(full - player.usable(start, end), 0)
    given_up = Int(min(over_budgets, unusable))
    regulator.book(core, full - given_up)
    over_budgets -= given_up
  }
}

// Whether the playback may lend, and is too slow to use its budget. Then it never books over that.
fn can_make_room(player: Player, account: Account, start: Int, end: Int) -> Bool {
  not account.is_protected and player.usable(start, end) < account.budget
}

// What playback books on a core that has this budget, unless it makes room for other playback.
fn full_booking(player: Player, start: Int, end: Int, budget: Accesses) -> Booking {
  // Playback asks for its whole budget while it has work, and none of it otherwise.
  claim if player.arrives_at < end { result >= budget } else { result == 0 }

  if not player.has_work_before(end) { return 0 }
  max(Int(min(player.work_before(end), player.usable(start, end))), budget)
}

// Terms for claims.

// Whether the core has an unfinished frame, counting those that arrive before `end`.
spec fn Cpu.has_work_before(self, end: Int) -> Bool {
  @work is :playback(player) and player.arrives_at < end
}

// Under booking, playback with work is promised its budget, or all that its rate can use if that's
// less.
spec fn Cpu.promised(self, budget: Int, start: Int, end: Int) -> Int {
  :playback(player) = @work else return 0
  if @has_work_before(end) { min(budget, player.playback.rate * (end - start)) } else { 0 }
}

// Only playback books. It books at least what it's promised if it has work, and otherwise 0.
spec fn Cpu.has_booked_its_promise(
  self,
  booking: Booking?,
  budget: Int,
  start: Int,
  end: Int,
) -> Bool {
  booked = booking else return @work is not :playback(_)
  @work is :playback(_)
    and if @has_work_before(end) { booked >= @promised(budget, start, end) } else { booked == 0 }
}

// Whether each core has kept what it's promised for the period from now to `end`.
pub spec fn Machine.keeps_promises_until(self, end: Int) -> Bool {
  every core, cpu in @cpus {
    account = @regulator.accounts[core]
    min(account.limit(), account.predicted) >= cpu.promised(account.budget, @now, end)
  }
}

spec fn Cpu.is_booked_last(self, account: Account, start: Int, end: Int) -> Bool {
  @work is :playback(player)
    and not account.is_protected
    and player.playback.rate * (end - start) < account.budget
}
