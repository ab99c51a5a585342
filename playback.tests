import ./helpers { new_player }

test "frames arrive on time, and repeat their sizes" {
  var player = new_player()
  player.advance(60, now: 6)
  expect (player.arrives_at, player.accesses_left) == (0, 40)
  player.advance(40, now: 10)
  expect (player.arrives_at, player.accesses_left) == (20, 25)
  player.advance(25, now: 23)
  expect (player.arrives_at, player.accesses_left) == (40, 100)
  expect player.report(40) == FrameReport { finished: 2, late: 0, worst_delay: 0s, mean_delay: 0s }
}

test "a delayed frame is only late once it's past its deadline" {
  var player = new_player()
  player.advance(100, now: 20)
  player.advance(25, now: 41)
  expect player.report(41)
    == FrameReport { finished: 2, late: 1, worst_delay: 18us, mean_delay: 14us }
}

test "playback that never finishes a frame doesn't look smooth" {
  expect new_player().report(100)
    == FrameReport { finished: 0, late: 5, worst_delay: 90us, mean_delay: none }
}

test "a bus that's too slow for playback alone makes frames late, with no delay from others" {
  var player =
    Player.new(Playback { rate: 10, frame_interval: 20us, frame_sizes: [100] }, capacity: 4)
  player.advance(100, now: 25)
  player.advance(100, now: 50)
  expect player.report(50) == FrameReport { finished: 2, late: 2, worst_delay: 0s, mean_delay: 0s }
}
