// Reorders the line in which cores are served, so that those who borrowed least go first.
//
// This is a merge sort of the runs that are already in order, so it takes n log n steps at worst,
// and n if nothing moves. It's written out because std's stable sorts may allocate.
import ./bandwidth { Account }

pub spec fn borrowed_by(core: Int, accounts: [Account]) -> Int {
  if 0 <= core < accounts.size { accounts[core].borrowed } else { 0 }
}

pub spec fn is_in_order(line: [Size], accounts: [Account]) -> Bool {
  every later in 0..line.size {
    every earlier in 0..later {
      borrowed_by(line[earlier], accounts) <= borrowed_by(line[later], accounts)
    }
  }
}

// The cores that borrowed exactly `amount`, in the line's order.
pub spec fn tied_at(amount: Int, line: [Size], accounts: [Account]) -> [Size] {
  line.filter(core => borrowed_by(core, accounts) == amount)
}

// Whether the line has the cores that it had before, with any that tie in the same order.
pub spec fn is_stable(line: [Size], before: [Size], accounts: [Account]) -> Bool {
  is_permutation(line, before) and every amount: Int {
    tied_at(amount, line, accounts) == tied_at(amount, before, accounts)
  }
}

// Sorts the line by what each core has borrowed. `spare` is room to work in.
pub fn reorder(edit line: [Size], edit spare: [Size], accounts: [Account]) {
  proved require spare.size == line.size and every core in line { core < accounts.size }
  claim is_in_order(line, accounts) and is_stable(line, old line, accounts)
  claim every core in line { core < accounts.size }
  claim never panics
  claim terminates

  var sorted = run_end(line, 0, accounts)
  while sorted < line.size {
    // No pass loses a core, or changes the order of a tie.
    invariant is_stable(line, old line, accounts)
    decreases line.size - sorted

    // Each pass merges the runs in pairs, which halves their number.
    sorted = merge_with_next(edit line, 0, sorted, edit spare, accounts)
    var start = sorted
    while start < line.size {
      invariant sorted <= start and is_in_order(line[..sorted], accounts)
      decreases line.size - start

      middle = run_end(line, start, accounts)
      start = merge_with_next(edit line, start, middle, edit spare, accounts)
    }
  }
}

// Where the run of cores that are in order from `start` ends.
fn run_end(line: [Size], start: Size, accounts: [Account]) -> Size {
  proved require start <= line.size and every core in line { core < accounts.size }
  claim min(start + 1, line.size) <= result <= line.size
  claim is_in_order(line[start..result], accounts)

  for place in start + 1..line.size {
    if accounts[line[place]].borrowed < accounts[line[place - 1]].borrowed { return place }
  }

  line.size
}

// Merges the run from `start` to `middle` with the one after it, and returns where they end.
fn merge_with_next(
  edit line: [Size],
  start: Size,
  middle: Size,
  edit spare: [Size],
  accounts: [Account],
) -> Size {
  proved require start <= middle <= line.size and spare.size == line.size
  proved require every core in line { core < accounts.size }
  proved require is_in_order(line[start..middle], accounts)
  claim min(middle + 1, line.size) <= result <= line.size
  claim line[..start] == (old line)[..start] and is_in_order(line[start..result], accounts)
  claim is_stable(line, old line, accounts)
  claim every core in line { core < accounts.size }

  end = run_end(line, middle, accounts)
  merge(line[start..middle], line[middle..end], edit spare[start..end], accounts)
  line[start..end].copy_from(spare[start..end])

  proof stable_within(
    (old line)[..start],
    spare[start..end],
    (old line)[start..middle] + (old line)[middle..end],
    (old line)[end..],
    accounts,
  )
  end
}

// A stable change to part of the line is a stable change to all of it.
proof fn stable_within(
  front: [Size],
  part: [Size],
  before: [Size],
  back: [Size],
  accounts: [Account],
) {
  require is_stable(part, before, accounts)
  claim is_stable(front + part + back, front + before + back, accounts)
}

fn merge(front: [Size], back: [Size], edit merged: [Size], accounts: [Account]) {
  proved require merged.size == front.size + back.size
  proved require every core in front { core < accounts.size }
  proved require every core in back { core < accounts.size }
  proved require is_in_order(front, accounts) and is_in_order(back, accounts)
  claim is_in_order(merged, accounts) and is_stable(merged, front + back, accounts)
  claim every core in merged { core < accounts.size }

  var i = 0, j = 0
  for place in 0..merged.size {
    invariant 0 <= i <= front.size and 0 <= j <= back.size and i + j == place
    invariant every core in merged[..place] {
      (i == front.size or borrowed_by(core, accounts) <= borrowed_by(front[i], accounts))
        and (j == back.size or borrowed_by(core, accounts) <= borrowed_by(back[j], accounts))
    }

    // A tie goes to the front run, so a core only overtakes those that borrowed more.
    invariant is_stable(merged[..place], front[..i] + back[..j], accounts)

    // Those are all of the back run that's been merged so far.
    invariant i == front.size or every core in back[..j] {
      borrowed_by(core, accounts) < borrowed_by(front[i], accounts)
    }

    spec done = merged[..place]
    if j == back.size
        or (i < front.size and accounts[front[i]].borrowed <= accounts[back[j]].borrowed) {
      merged[place] = front[i]
      proof stable_overtake(done, front[..i], front[i], back[..j], accounts)
      i += 1
    } else {
      merged[place] = back[j]
      proof stable_within([], done, front[..i] + back[..j], [back[j]], accounts)
      j += 1
    }
  }
}

// A core may be merged after others that were behind it, if they all borrowed less.
proof fn stable_overtake(
  done: [Size],
  front: [Size],
  core: Size,
  back: [Size],
  accounts: [Account],
) {
  require is_stable(done, front + back, accounts)
  require every other in back { borrowed_by(other, accounts) < borrowed_by(core, accounts) }
  claim is_stable(done + [core], front + [core] + back, accounts)

  prove tied_at(borrowed_by(core, accounts), back, accounts) == []
}

pub proof fn stands_once(line: [Size], place: Int) {
  require 0 <= place < line.size and line.count_of(line[place]) == 1
  claim every other, core in line { other == place or core != line[place] }
}
