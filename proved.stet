// Rules that take several calls of the regulator to state. Nothing but tests calls these functions.
import ./bandwidth { Accesses, Account, Booking, Regulator, Verdict }
import ./line { Standing, is_in_order, is_stable, overdue, rank_of, tied_at }
import ./loan_terms { borrowed_by, lent_at_or_ahead }

// What a core can do within a period, at some count.
pub type Event = overflow(Accesses) | finish(Accesses)

// Any call of the regulator. A Size is a core's number.
pub type Call = start_period(List<Accesses>) | book(Size, Booking) | event(Size, Event)

fn deliver(edit regulator: Regulator, core: Size, event: Event) {
  match event {
    :overflow(count) => _ = regulator.on_overflow(core, count)
    :finish(count) => regulator.finish_early(core, count)
  }
}

// Books a period for a core and starts it. The other cores overflow or finish early first, and then
// this one asks to go on after `count` accesses.
pub fn verdict_after_booking(
  edit regulator: Regulator,
  core: Size,
  booked: Booking,
  counts: [Accesses],
  events: [(Size, Event)],
  count: Accesses,
) -> Verdict {
  require core < regulator.accounts.size and every event in events { event.0 != core }

  // It can use what it booked, up to its budget, whatever the others did.
  spec promised = min(booked, (old regulator).accounts[core].budget)

  claim if count < promised { result is :run(more) and count + more >= promised }

  regulator.book(core, booked)
  regulator.start_period(counts)
  for (other, event) in events {
    invariant if promised > 0 {
      not regulator.accounts[core].is_paused and regulator.accounts[core].limit() >= promised
    }

    deliver(edit regulator, other, event)
  }

  regulator.on_overflow(core, count)
}

// A core overflows at `count`, and the events follow for as long as it's paused. Returns the
// highest count that its overflows gave.
pub fn highest_count_in_pause(
  edit regulator: Regulator,
  core: Size,
  count: Accesses,
  events: [(Size, Event)],
) -> Accesses {
  require core < regulator.accounts.size

  // It's only resumed with a limit that its counter has yet to reach.
  claim regulator.accounts[core].is_paused or regulator.accounts[core].limit() > result

  _ = regulator.on_overflow(core, count)
  var highest = count
  for (other, event) in events {
    invariant if regulator.accounts[core].is_paused {
      regulator.accounts[core].highest_count() >= highest
    } else {
      regulator.accounts[core].limit() > highest
    }

    if not regulator.accounts[core].is_paused { break }
    deliver(edit regulator, other, event)
    if other == core and event is :overflow(later) { highest = max(highest, later) }
  }

  highest
}

// A paused core finishes early, and the events follow, up to one in which it would ask again.
pub fn finish_while_paused(
  edit regulator: Regulator,
  core: Size,
  count: Accesses,
  events: [(Size, Event)],
) {
  require core < regulator.accounts.size and regulator.accounts[core].is_paused

  // With no work, it takes nothing from the others, whatever they donate.
  claim regulator.accounts[core].borrowed == (old regulator).accounts[core].borrowed
  claim regulator.accounts[core].is_paused

  regulator.finish_early(core, count)
  for (other, event) in events {
    invariant regulator.accounts[core].has_withdrawn()

    if other == core and event is :overflow(later) and later >= regulator.accounts[core].limit() {
      break
    }

    deliver(edit regulator, other, event)
  }
}

// Makes the calls until a paused core with no budget gets a loan, and counts the later periods that
// had a donation, as they started or from an early finish, and left it paused. A period isn't
// counted if the core itself finished early before the donation.
pub fn periods_passed_over(edit regulator: Regulator, core: Size, calls: [Call]) -> Size {
  require core < regulator.accounts.size
  require regulator.accounts[core].is_paused and regulator.accounts[core].budget == 0

  // It gets a loan within twice as many periods that have a donation as there are cores.
  spec cores = (old regulator).accounts.size

  claim result < 2 * cores

  var missed = 0, awaits_donation = false  // Whether this period is yet to be counted.
  for call in calls {
    invariant regulator.has_settings_of(old regulator) and regulator.accounts[core].is_paused

    invariant missed == 0 or regulator.accounts[core].borrowed == 0

    // Each period that passes it over counts toward its being overdue, once that period has ended.
    invariant min(missed, cores)
      <= regulator.standings[core].times_passed_over + Int(regulator.has_donation())

    // From then on, each one moves it at least one place toward the front.
    invariant missed + rivals(core, regulator.line, regulator.accounts) < 2 * cores

    // A period's first donation may come at any time, so the bound holds of its present place too.
    invariant if awaits_donation {
      regulator.accounts[core].borrowed == 0
        and missed + place_of(core, regulator.line) < 2 * cores
        and not regulator.has_donation()
        and not regulator.accounts[core].has_withdrawn()
    }

    spec before = regulator
    had = regulator.accounts[core].borrowed
    match call {
      :book(other, accesses) => regulator.book(other, accesses)
      :event(other, event) => {
        deliver(edit regulator, other, event)
        if regulator.accounts[core].borrowed > had { break }
        if other == core and event is :finish(_) { awaits_donation = false }
        proof borrowing_only_helps(core, regulator.line, regulator.accounts, before.accounts)
      }
      :start_period(counts) => {
        regulator.start_period(counts)
        if regulator.accounts[core].borrowed > 0 { break }

        prove if missed > cores {
          place_of(core, regulator.line) <= rivals(core, before.line, before.accounts)
        } by {
          follows_only_rivals(
            core, regulator.line, before.line, regulator.standings, before.accounts,
          )
        }

        prove regulator.line.has(core)
        awaits_donation = true
      }
    }

    if awaits_donation and regulator.has_donation() {
      proof is_behind_a_borrower(core, regulator)
      missed += 1
      awaits_donation = false
    }
  }

  missed
}

spec fn place_of(core: Int, line: [Size]) -> Int {
  line.find_where(each => each == core) else line.size
}

// How many of those ahead of a core haven't borrowed in this period, and so may be overdue next.
spec fn rivals(core: Int, line: [Size], accounts: [Account]) -> Int {
  claim 0 <= result <= place_of(core, line)

  line[..place_of(core, line)].count(ahead => borrowed_by(ahead, accounts) == 0)
}

proof fn borrowing_only_helps(core: Int, line: [Size], accounts: [Account], before: [Account]) {
  require accounts.size == before.size
  require every other, account in accounts { account.borrowed >= before[other].borrowed }
  claim rivals(core, line, accounts) <= rivals(core, line, before)
}

// Nobody overtakes an overdue core, and it overtakes those that have just borrowed.
proof fn follows_only_rivals(
  core: Size,
  line: [Size],
  before: [Size],
  standings: [Standing],
  accounts: [Account],
) {
  require is_in_order(line, standings) and is_stable(line, before, standings)
  require line.count_of(core) == 1 and rank_of(core, standings) == overdue
  require every other in before {
    if rank_of(other, standings) == overdue { borrowed_by(other, accounts) == 0 }
  }

  claim place_of(core, line) <= rivals(core, before, accounts)

  // Only overdue cores are ahead of it, and it has the same place among those in both lines.
  prove every ahead in line[..place_of(core, line)] { rank_of(ahead, standings) == overdue }

  keeps_place_in_tie(core, line, standings)
  prove place_of(core, line) == overdue_ahead(core, before, standings)
}

spec fn overdue_ahead(core: Int, line: [Size], standings: [Standing]) -> Int {
  line[..place_of(core, line)].count(ahead => rank_of(ahead, standings) == overdue)
}

proof fn keeps_place_in_tie(core: Size, line: [Size], standings: [Standing]) {
  require line.has(core) and rank_of(core, standings) == overdue
  claim place_of(core, tied_at(overdue, line, standings)) == overdue_ahead(core, line, standings)

  place = place_of(core, line)
  ahead = tied_at(overdue, line[..place], standings)
  prove tied_at(overdue, line, standings)
    == ahead + [core] + tied_at(overdue, line[place + 1..], standings)
  prove ahead.size == overdue_ahead(core, line, standings)
}

// A core has fewer rivals than its place if one that's ahead of it has borrowed.
proof fn is_behind_a_borrower(core: Size, regulator: Regulator) {
  require core < regulator.accounts.size and regulator.accounts[core].borrowed == 0
  require every place, each in regulator.line {
    if each == core {
      lent_at_or_ahead(place, regulator.line, regulator.accounts, before: [])
    }
  }

  claim rivals(core, regulator.line, regulator.accounts) < place_of(core, regulator.line)

  place = place_of(core, regulator.line)
  prove place < regulator.line.size and regulator.line[place] == core
}
