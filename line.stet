// Reorders the line in which cores are served, so that those who borrowed least go first.
//
// This is a merge sort of the runs that are already in order, so it takes n log n steps at worst,
// and n if nothing moves. It's written out because std's stable sorts may allocate.
import ./bandwidth { Account }

// Cores that borrowed the same keep their order. `spare` is room to work in.
pub fn reorder(edit line: [Size], edit spare: [Size], accounts: [Account]) {
  var sorted = run_end(line, 0, accounts)
  while sorted < line.size {
    // Each pass merges the runs in pairs, which halves their number.
    sorted = merge_with_next(edit line, 0, sorted, edit spare, accounts)
    var start = sorted
    while start < line.size {
      start =
        merge_with_next(edit line, start, run_end(line, start, accounts), edit spare, accounts)
    }
  }
}

// Where the run of cores that are in order from `start` ends.
fn run_end(line: [Size], start: Size, accounts: [Account]) -> Size {
  for place in start + 1..line.size {
    if accounts[line[place]].borrowed < accounts[line[place - 1]].borrowed { return place }
  }

  line.size
}

// Merges the run from `start` to `middle` with the one after it, and returns where they end.
fn merge_with_next(
  edit line: [Size],
  start: Size,
  middle: Size,
  edit spare: [Size],
  accounts: [Account],
) -> Size {
  end = run_end(line, middle, accounts)
  merge(line[start..middle], line[middle..end], edit spare[start..end], accounts)
  line[start..end].copy_from(spare[start..end])
  end
}

fn merge(front: [Size], back: [Size], edit merged: [Size], accounts: [Account]) {
  var i = 0, j = 0
  for place in 0..merged.size {
    if j == back.size
        or (i < front.size and accounts[front[i]].borrowed <= accounts[back[j]].borrowed) {
      merged[place] = front[i]
      i += 1
    } else {
      merged[place] = back[j]
      j += 1
    }
  }
}
