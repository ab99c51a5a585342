// Reorders the line in which cores are served, so that overdue cores go first, and then those that
// have borrowed least of late.
//
// This is a merge sort of the runs that are already in order, so it takes n log n steps at worst,
// and n if nothing moves. It's written out because std's stable sorts may allocate.
import ./bandwidth { Accesses, Account }

// A tally this large loses as much in a period as any core can borrow.
type Tally = Int where 0 <= it < 1024 << 48

// What the line remembers of a core from earlier periods.
pub data Standing {
  tally: Tally = 0,
  times_passed_over: Size = 0,  // This counts from its last loan, and stops once it's overdue.
}

// The standing after a period that the core ended with `account`.
pub fn Standing.next(self, account: Account, had_donation: Bool, cores: Size) -> Standing {
  tally: Tally = @tally - @tally / 1024 + account.borrowed
  if account.borrowed > 0 { return Standing { tally } }

  was_passed_over = account.budget == 0 and account.is_paused and had_donation
  Standing { tally, times_passed_over: min(@times_passed_over + Int(was_passed_over), cores) }
}

// Overdue cores all have this rank, so they keep their order, ahead of any tally.
pub const overdue = -1

// The line is sorted by rank, least first.
fn Standing.rank(self, cores: Int) -> Int {
  if @times_passed_over >= cores { overdue } else { @tally }
}

fn goes_before(core: Size, other: Size, standings: [Standing]) -> Bool {
  proved require core < standings.size and other < standings.size

  standings[core].rank(standings.size) < standings[other].rank(standings.size)
}

pub spec fn rank_of(core: Int, standings: [Standing]) -> Int {
  if core < 0 or core >= standings.size { return 0 }
  if standings[core].times_passed_over >= standings.size { overdue } else { standings[core].tally }
}

pub spec fn is_in_order(line: [Size], standings: [Standing]) -> Bool {
  every later in 0..line.size {
    every earlier in 0..later {
      rank_of(line[earlier], standings) <= rank_of(line[later], standings)
    }
  }
}

// The cores whose rank is `level`, in the line's order.
pub spec fn tied_at(level: Int, line: [Size], standings: [Standing]) -> [Size] {
  line.filter(core => rank_of(core, standings) == level)
}

// Whether the line has the cores that it had before, with any that tie in the same order.
pub spec fn is_stable(line: [Size], before: [Size], standings: [Standing]) -> Bool {
  is_permutation(line, before) and every level: Int {
    tied_at(level, line, standings) == tied_at(level, before, standings)
  }
}

// Sorts the line by rank. `spare` is room to work in.
pub fn reorder(edit line: [Size], edit spare: [Size], standings: [Standing]) {
  proved require spare.size == line.size and every core in line { core < standings.size }
  claim is_in_order(line, standings) and is_stable(line, old line, standings)
  claim every core in line { core < standings.size }
  claim never panics
  claim terminates

  var sorted = run_end(line, 0, standings)
  while sorted < line.size {
    // No pass loses a core, or changes the order of a tie.
    invariant is_stable(line, old line, standings)
    decreases line.size - sorted

    // Each pass merges the runs in pairs, which halves their number.
    sorted = merge_with_next(edit line, 0, sorted, edit spare, standings)
    var start = sorted
    while start < line.size {
      invariant sorted <= start and is_in_order(line[..sorted], standings)
      decreases line.size - start

      middle = run_end(line, start, standings)
      start = merge_with_next(edit line, start, middle, edit spare, standings)
    }
  }
}

// Where the run of cores that are in order from `start` ends.
fn run_end(line: [Size], start: Size, standings: [Standing]) -> Size {
  proved require start <= line.size and every core in line { core < standings.size }
  claim min(start + 1, line.size) <= result <= line.size
  claim is_in_order(line[start..result], standings)

  for place in start + 1..line.size {
    if goes_before(line[place], line[place - 1], standings) { return place }
  }

  line.size
}

// Merges the run from `start` to `middle` with the one after it, and returns where they end.
fn merge_with_next(
  edit line: [Size],
  start: Size,
  middle: Size,
  edit spare: [Size],
  standings: [Standing],
) -> Size {
  proved require start <= middle <= line.size and spare.size == line.size
  proved require every core in line { core < standings.size }
  proved require is_in_order(line[start..middle], standings)
  claim min(middle + 1, line.size) <= result <= line.size
  claim line[..start] == (old line)[..start] and is_in_order(line[start..result], standings)
  claim is_stable(line, old line, standings)
  claim every core in line { core < standings.size }

  end = run_end(line, middle, standings)
  merge(line[start..middle], line[middle..end], edit spare[start..end], standings)
  line[start..end].copy_from(spare[start..end])

  proof stable_within(
    (old line)[..start],
    spare[start..end],
    (old line)[start..middle] + (old line)[middle..end],
    (old line)[end..],
    standings,
  )
  end
}

// A stable change to part of the line is a stable change to all of it.
proof fn stable_within(
  front: [Size],
  part: [Size],
  before: [Size],
  back: [Size],
  standings: [Standing],
) {
  require is_stable(part, before, standings)
  claim is_stable(front + part + back, front + before + back, standings)
}

fn merge(front: [Size], back: [Size], edit merged: [Size], standings: [Standing]) {
  proved require merged.size == front.size + back.size
  proved require every core in front { core < standings.size }
  proved require every core in back { core < standings.size }
  proved require is_in_order(front, standings) and is_in_order(back, standings)
  claim is_in_order(merged, standings) and is_stable(merged, front + back, standings)
  claim every core in merged { core < standings.size }

  var i = 0, j = 0
  for place in 0..merged.size {
    invariant 0 <= i <= front.size and 0 <= j <= back.size and i + j == place
    invariant every core in merged[..place] {
      (i == front.size or rank_of(core, standings) <= rank_of(front[i], standings))
        and (j == back.size or rank_of(core, standings) <= rank_of(back[j], standings))
    }

    // A tie goes to the front run, so a core only overtakes those of a higher rank.
    invariant is_stable(merged[..place], front[..i] + back[..j], standings)

    // Those are all of the back run that's been merged so far.
    invariant i == front.size
      or every core in back[..j] { rank_of(core, standings) < rank_of(front[i], standings) }

    spec done = merged[..place]
    if j == back.size or (i < front.size and not goes_before(back[j], front[i], standings)) {
      merged[place] = front[i]
      proof stable_overtake(done, front[..i], front[i], back[..j], standings)
      i += 1
    } else {
      merged[place] = back[j]
      proof stable_within([], done, front[..i] + back[..j], [back[j]], standings)
      j += 1
    }
  }
}

// A core may be merged after others that were behind it, if their ranks are all lower.
proof fn stable_overtake(
  done: [Size],
  front: [Size],
  core: Size,
  back: [Size],
  standings: [Standing],
) {
  require is_stable(done, front + back, standings)
  require every other in back { rank_of(other, standings) < rank_of(core, standings) }
  claim is_stable(done + [core], front + [core] + back, standings)

  prove tied_at(rank_of(core, standings), back, standings) == []
}

pub proof fn stands_once(line: [Size], place: Int) {
  require 0 <= place < line.size and line.count_of(line[place]) == 1
  claim every other, core in line { other == place or core != line[place] }
}
