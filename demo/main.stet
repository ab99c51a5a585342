// An artist plays a shot at 24 frames a second, while three renders run on the other cores.
import bandwidth { Accesses }
import bandwidth/comparison { compare }
import bandwidth/simulation { Core, Playback, Scenario }

fn workstation(is_protected: Bool, render_budget: Accesses = 40_000) -> Scenario {
  // Every fourth frame is a key frame, which takes more decoding.
  shot = Playback {
    rate: 150,
    frame_interval: 1s / 24,
    frame_sizes: [3_200_000, 2_000_000, 2_100_000, 1_900_000],
  }

  render = Core { task: :render(300), budget: render_budget }

  Scenario {
    bus_capacity: 400,  // This is 25.6 GB/s, at 64 bytes an access.
    period: 1ms,
    total: 150_000 + 3 * render_budget,
    loan_size: 10_000,
    cores: [Core { task: :playback(shot), budget: 150_000, is_protected }, render, render, render],
  }
}

fn main() {
  Console.print("Core 0 plays back for 10 seconds, and cores 1 to 3 render.\n")
  Console.print("{compare(workstation(is_protected: false), 10s)}")

  gain = compare(workstation(is_protected: true), 10s).render_gain()
  Console.print("With playback's core marked as protected, they made {gain} more.")

  // Here the renders slow playback enough that sharing lends them what it needs.
  Console.print("\nNow each render has a budget of 83,333, which fills the bus.\n")
  Console.print("{compare(workstation(is_protected: false, render_budget: 83_333), 10s)}")
}
