import ./simulation { Core, Playback }

test "playback starts each period with what it booked" {
  frames = Playback { rate: 5, frame_interval: 25us, frame_sizes: [45] }
  cores: List<Core> = [
    Core { task: :playback(frames), budget: 30 },
    Core { task: :idle, budget: 40 },
    Core { task: :render(10), budget: 10 },
  ]
  scenario = Scenario { bus_capacity: 100, period: 10us, total: 80, loan_size: 100, cores }

  var machine = Machine.new(scenario, :booking)
  for (start, booked) in [(10, 30), (20, 45), (30, 30), (40, 0), (50, 45)] {
    machine.run_period(end: start, book_until: start + 10)
    :playback(player) = machine.cpus[0].work else panic("core 0 plays back")
    expect player.booking(start, start + 10, budget: 30) == booked
    expect machine.regulator.accounts[0].limit() == booked
  }
}
