// Rules that take several calls of the regulator to state. Nothing but tests calls these functions.
import ./bandwidth { Accesses, Account, Booking, Regulator, Verdict }
import ./line { borrowed_by, is_in_order, is_stable, tied_at }

pub type Call =
  | start_period(List<Accesses>)
  | on_overflow(Size, Accesses)
  | book(Size, Booking)
  | finish_early(Size, Accesses)

// What a core can do within a period, at some count.
pub type Event = overflow(Accesses) | finish(Accesses)

// Books a period for a core and starts it. The other cores overflow or finish early first, and then
// this one asks to go on after `count` accesses.
pub fn verdict_after_booking(
  edit regulator: Regulator,
  core: Size,
  booked: Booking,
  counts: [Accesses],
  events: [(Size, Event)],
  count: Accesses,
) -> Verdict {
  require core < regulator.accounts.size and every event in events { event.0 != core }

  // It can use what it booked, up to its budget, whatever the others did.
  spec promised = min(booked, (old regulator).accounts[core].budget)

  claim if count < promised { result is :run(more) and count + more >= promised }

  regulator.book(core, booked)
  regulator.start_period(counts)
  for (other, event) in events {
    invariant if promised > 0 {
      not regulator.accounts[core].is_paused and regulator.accounts[core].limit() >= promised
    }

    match event {
      :overflow(other_count) => _ = regulator.on_overflow(other, other_count)
      :finish(other_count) => regulator.finish_early(other, other_count)
    }
  }

  regulator.on_overflow(core, count)
}

// Makes the calls until a paused core with no budget gets a loan, and counts the later periods that
// had a donation, as they started or from an early finish, and left it paused.
pub fn periods_passed_over(edit regulator: Regulator, core: Size, calls: [Call]) -> Size {
  require core < regulator.accounts.size
  require regulator.accounts[core].is_paused and regulator.accounts[core].budget == 0

  // It gets a loan within as many periods that have a donation as there are cores.
  claim result < regulator.accounts.size

  var missed = 0, awaits_donation = false  // Whether this period is yet to be counted.
  for call in calls {
    invariant regulator.has_settings_of(old regulator) and regulator.accounts[core].is_paused

    // Each period that passes it over moves it at least one place toward the front.
    invariant missed == 0
      or (regulator.accounts[core].borrowed == 0
        and missed + next_place(core, regulator.line, regulator.accounts) < regulator.accounts.size)

    // A period's first donation may come at any time, so the bound holds of its present place too.
    invariant if awaits_donation {
      regulator.accounts[core].borrowed == 0
        and missed + place_of(core, regulator.line) < regulator.accounts.size
        and every account in regulator.accounts { account.donation() == 0 }
    }

    spec before = regulator
    had = regulator.accounts[core].borrowed
    match call {
      :book(other, accesses) => regulator.book(other, accesses)
      :on_overflow(other, count) => {
        _ = regulator.on_overflow(other, count)
        proof borrowing_only_helps(core, regulator.line, regulator.accounts, before.accounts)
      }
      :finish_early(other, count) => {
        regulator.finish_early(other, count)
        if regulator.accounts[core].borrowed > had { break }
        proof borrowing_only_helps(core, regulator.line, regulator.accounts, before.accounts)
      }
      :start_period(counts) => {
        regulator.start_period(counts)
        if regulator.accounts[core].borrowed > 0 { break }

        prove if missed > 0 {
          place_of(core, regulator.line) == next_place(core, before.line, before.accounts)
        } by {
          takes_next_place(core, regulator.line, before.line, before.accounts)
        }

        prove missed + place_of(core, regulator.line) < regulator.accounts.size
        awaits_donation = true
      }
    }

    if awaits_donation and regulator.accounts.any(account => account.donation() > 0) {
      proof is_behind_a_borrower(core, regulator)
      missed += 1
      awaits_donation = false
    }
  }

  missed
}

spec fn place_of(core: Int, line: [Size]) -> Int {
  line.find_where(each => each == core) else line.size
}

// The place that a core will have in the next period, if it hasn't borrowed and nobody else does.
spec fn next_place(core: Int, line: [Size], accounts: [Account]) -> Int {
  claim 0 <= result <= place_of(core, line)

  line[..place_of(core, line)].count(ahead => borrowed_by(ahead, accounts) == 0)
}

proof fn borrowing_only_helps(core: Int, line: [Size], accounts: [Account], before: [Account]) {
  require accounts.size == before.size
  require every other, account in accounts { account.borrowed >= before[other].borrowed }
  claim next_place(core, line, accounts) <= next_place(core, line, before)
}

proof fn takes_next_place(core: Size, line: [Size], before: [Size], accounts: [Account]) {
  require is_in_order(line, accounts) and is_stable(line, before, accounts)
  require line.count_of(core) == 1 and borrowed_by(core, accounts) == 0
  claim place_of(core, line) == next_place(core, before, accounts)

  keeps_place_in_tie(core, line, accounts)
  prove every ahead in line[..place_of(core, line)] { borrowed_by(ahead, accounts) == 0 }
}

proof fn keeps_place_in_tie(core: Size, line: [Size], accounts: [Account]) {
  require line.has(core) and borrowed_by(core, accounts) == 0
  claim place_of(core, tied_at(0, line, accounts)) == next_place(core, line, accounts)

  place = place_of(core, line)
  ahead = tied_at(0, line[..place], accounts)
  prove tied_at(0, line, accounts) == ahead + [core] + tied_at(0, line[place + 1..], accounts)
  prove ahead.size == next_place(core, line, accounts)
}

// A core moves toward the front if one that's ahead of it has borrowed, and it hasn't.
proof fn is_behind_a_borrower(core: Size, regulator: Regulator) {
  require core < regulator.accounts.size and regulator.accounts[core].borrowed == 0
  require every place, each in regulator.line {
    if each == core {
      any ahead in 0..=place { regulator.accounts[regulator.line[ahead]].borrowed > 0 }
    }
  }

  claim next_place(core, regulator.line, regulator.accounts) < place_of(core, regulator.line)

  place = place_of(core, regulator.line)
  prove place < regulator.line.size and regulator.line[place] == core
  prove any ahead in regulator.line[..place] { borrowed_by(ahead, regulator.accounts) > 0 }
}
