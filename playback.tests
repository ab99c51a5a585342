// Alone, its frames would take 10 and 3 microseconds in turn.
fn new_player() -> Player {
  Player.new(Playback { rate: 10, frame_interval: 20us, frame_sizes: [100, 25] }, capacity: 50)
}

test "frames arrive on time, and repeat their sizes" {
  var player = new_player()
  player.advance(60, now: 6)
  expect (player.arrives_at, player.accesses_left) == (0, 40)
  player.advance(40, now: 10)
  expect (player.arrives_at, player.accesses_left) == (20, 25)
  player.advance(25, now: 23)
  expect (player.arrives_at, player.accesses_left) == (40, 100)
  expect player.report(40) == FrameReport { finished: 2, late: 0, worst_delay: 0s, mean_delay: 0s }
}

test "a delayed frame is only late once it's past its deadline" {
  var player = new_player()
  player.advance(100, now: 20)
  player.advance(25, now: 41)
  expect player.report(41)
    == FrameReport { finished: 2, late: 1, worst_delay: 18us, mean_delay: 14us }
}

test "playback that never finishes a frame doesn't look smooth" {
  expect new_player().report(100)
    == FrameReport { finished: 0, late: 5, worst_delay: 90us, mean_delay: none }
}

test "a bus that's too slow for playback alone makes frames late, with no delay from others" {
  var player =
    Player.new(Playback { rate: 10, frame_interval: 20us, frame_sizes: [100] }, capacity: 4)
  player.advance(100, now: 25)
  player.advance(100, now: 50)
  expect player.report(50) == FrameReport { finished: 2, late: 2, worst_delay: 0s, mean_delay: 0s }
}

test "a booking counts what's left of a frame, and those that arrive before the period ends" {
  var player = new_player()
  player.advance(60, now: 6)
  expect player.booking(start: 10, end: 20, budget: 0) == 40
  expect player.booking(start: 10, end: 21, budget: 0) == 40 + 25
  expect player.booking(start: 10, end: 61, budget: 0) == 40 + 25 + 100 + 25

  player.advance(40, now: 10)
  expect player.booking(start: 10, end: 20, budget: 30) == 0
  expect player.booking(start: 10, end: 21, budget: 0) == 25
}

test "a booking is no more than the rate can use, unless the budget is" {
  expect new_player().booking(start: 5, end: 10, budget: 30) == 50
  expect new_player().booking(start: 5, end: 10, budget: 70) == 70
}

test "a backlog of trillions of frames is booked exactly" {
  end = 2400h.micros()
  small = Player.new(Playback { rate: 1 << 20, frame_interval: 1us, frame_sizes: [1, 2] }, 1)
  expect small.booking(start: end, end: 2 * end, budget: 0) == 3 * end

  large = Player.new(Playback { ..small.playback, frame_sizes: [(1 << 48) - 1] }, 1)
  expect large.booking(start: end, end: 2 * end, budget: 0) == end << 20
}
