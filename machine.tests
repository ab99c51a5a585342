import random
import ./helpers { new_player, scenario_of, short_budget }
import ./simulation { Core, Playback }

test "a booking counts what's left of a frame, and those that arrive before the period ends" {
  var player = new_player()
  player.advance(60, now: 6)
  expect full_booking(player, start: 10, end: 20, budget: 0) == 40
  expect full_booking(player, start: 10, end: 21, budget: 0) == 40 + 25
  expect full_booking(player, start: 10, end: 61, budget: 0) == 40 + 25 + 100 + 25

  player.advance(40, now: 10)
  expect full_booking(player, start: 10, end: 20, budget: 30) == 0
  expect full_booking(player, start: 10, end: 21, budget: 0) == 25
}

test "a booking is no more than the rate can use, unless the budget is" {
  expect full_booking(new_player(), start: 5, end: 10, budget: 30) == 50
  expect full_booking(new_player(), start: 5, end: 10, budget: 70) == 70
}

test "a backlog of trillions of frames is booked exactly" {
  end = 2400h.micros()
  small = Player.new(Playback { rate: 1 << 20, frame_interval: 1us, frame_sizes: [1, 2] }, 1)
  expect full_booking(small, start: end, end: 2 * end, budget: 0) == 3 * end

  large = Player.new(Playback { ..small.playback, frame_sizes: [(1 << 48) - 1] }, 1)
  expect full_booking(large, start: end, end: 2 * end, budget: 0) == end << 20
}

test "playback starts each period with what it booked" {
  var machine = Machine.new(short_budget(), :booking)
  for (start, booked) in [(10, 30), (20, 45), (30, 30), (40, 0), (50, 45)] {
    machine.run_period(end: start, book_until: start + 10)
    :playback(player) = machine.cpus[0].work else panic("core 0 plays back")
    expect full_booking(player, start, start + 10, budget: 30) == booked
    expect machine.regulator.accounts[0].limit() == booked
  }
}

// Every core has a budget, since a paused core with none is served ahead of the bookings.
test "no playback starts a period short while another holds more than it can use" (seed: Int) {
  var rng = random.new(seed), cores = List<Core>()
  for _ in 0..rng.between(2, 6) {
    rate = rng.between(1, 10)
    frames = Playback {
      rate,
      frame_interval: rng.between(5, 40) * 1us,
      frame_sizes: [rng.between(1, 200)],
    }

    task: Task = if rng.chance(0.8) { :playback(frames) } else { :render(rate) }
    cores.push(Core { task, budget: rng.between(1, 100), is_protected: rng.chance(0.2) })
  }

  scenario = scenario_of(cores, bus_capacity: 30, period: 10us, loan_size: rng.between(1, 20))
  var machine = Machine.new(scenario, :booking)
  for start in 10..200 by 10 {
    machine.run_period(end: start, book_until: start + 10)

    var is_one_short = false, has_one_too_much = false
    for core, account in machine.regulator.accounts {
      :playback(player) = machine.cpus[core].work else continue
      needed = full_booking(player, start, start + 10, budget: 0)
      if account.limit() < needed { is_one_short = true }
      if not account.is_protected and account.limit() > player.playback.rate * 10 {
        has_one_too_much = true
      }
    }

    expect not (is_one_short and has_one_too_much)
  }
}
