// Predicts how much of its budget a core will need in the next period.
//
// Guessing too low can stall a frame, while guessing too high only leaves less to lend. So a
// forecast jumps up at once, and comes down gradually.
import ./bandwidth { Accesses }

// A forecast settles an eighth above steady use, so that a little jitter doesn't exceed it.
const headroom_divisor = 8

pub fn next(budget: Accesses, previous: Accesses, used: Accesses, was_paused: Bool) -> Accesses {
  claim min(used, budget) <= result <= budget
  claim if was_paused or used > previous { result == budget }
  claim if used == 0 and not was_paused { result <= previous / 2 }
  claim if used <= previous / 2 and not was_paused { result <= previous * 4 / 5 }

  // The count of a core that ran short says little, since it was cut off or began a burst late.
  if was_paused or used > previous { return budget }

  target = used + used / headroom_divisor
  min((previous + target) / 2, budget)
}
