// Playback's frames, and how long each is delayed. Times are microseconds since the run began.
import ./bandwidth { Accesses, Booking }
import ./bus { Rate }

pub type Interval = Duration where it > 0s
pub type FrameSize = Accesses where it > 0

// A frame arrives every `frame_interval`, and is due when the next one arrives. Frames take their
// sizes from `frame_sizes` in turn, so that can be one size, a codec's pattern or a whole trace.
pub data Playback { rate: Rate, frame_interval: Interval, frame_sizes: List<FrameSize> }
  where frame_sizes.size > 0

// A frame's delay is how much later it finished than it would have with the machine to itself.
pub data FrameReport {
  finished: Int,
  late: Int,  // This includes the frames that were due, and still unfinished, as the run ended.
  worst_delay: Duration,  // This includes an unfinished frame's delay so far.
  mean_delay: Duration?,  // This is of the finished frames, if there were any.
}

// Works through the frames in order. A late frame holds up the next, and none is dropped.
pub type Player {
  pub readonly playback: Playback,
  rate_alone: Rate,

  // The sum of each prefix of the frame sizes, so that a backlog of any length is added up at once.
  running_totals: List<i128>,

  // These describe the oldest unfinished frame.
  pub readonly arrives_at: Int = 0,
  pub readonly accesses_left: Accesses = 0,
  finish_alone: Int = 0,

  finished: Size = 0,
  finished_late: Size = 0,
  worst_delay: Int = 0,
  total_delay: i128 = 0,
}

pub fn Player.new(take playback: Playback, capacity: Rate) -> Player {
  var running_totals: List<i128> = [0], total: i128 = 0
  for size in playback.frame_sizes {
    total += size
    running_totals.push(total)
  }

  var player = Player { rate_alone: min(playback.rate, capacity), running_totals, playback }
  player.load_frame()
  player
}

fn Player.load_frame(edit self) {
  @arrives_at = @finished * @playback.frame_interval.micros()
  @accesses_left = @playback.frame_sizes[@finished % @playback.frame_sizes.size]
  @finish_alone = max(@finish_alone, @arrives_at) + @accesses_left.ceil_div(@rate_alone)
}

// Records accesses that were made for the current frame by the time `now`.
pub fn Player.advance(edit self, accesses: Accesses, now: Int) {
  require accesses <= @accesses_left

  @accesses_left -= accesses
  if @accesses_left > 0 { return }

  delay = now - @finish_alone
  @worst_delay = max(@worst_delay, delay)
  @total_delay += delay
  @finished += 1
  if now > @arrives_at + @playback.frame_interval.micros() { @finished_late += 1 }
  @load_frame()
}

// The most accesses that it can make from `start` to `end`.
pub fn Player.usable(self, start: Int, end: Int) -> Booking { @playback.rate * (end - start) }

// Whether it has an unfinished frame, counting those that arrive before `end`.
pub fn Player.has_work_before(self, end: Int) -> Bool { @arrives_at < end }

// What the unfinished frames that arrive before `end` still need, given that there is one.
pub fn Player.work_before(self, end: Int) -> i128 {
  arrived = end.ceil_div(@playback.frame_interval.micros())
  @size_of_first(arrived) - @size_of_first(@finished + 1) + @accesses_left
}

fn Player.size_of_first(self, frames: Size) -> i128 {
  pattern = @playback.frame_sizes.size
  @running_totals[pattern] * (frames / pattern) + @running_totals[frames % pattern]
}

pub fn Player.report(self, now: Int) -> FrameReport {
  due = now / @playback.frame_interval.micros()
  FrameReport {
    finished: @finished,
    late: @finished_late + max(due - @finished, 0),
    worst_delay: max(@worst_delay, now - @finish_alone) * 1us,
    mean_delay: if @finished == 0 { none } else { Int(@total_delay / @finished) * 1us },
  }
}
