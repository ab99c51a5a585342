// The path to memory that all the cores share.

// Accesses per microsecond. The limit, which is 67 TB/s in cache lines, lets `speed` use 64 bits.
pub type Rate = Int where 1 <= it <= 1 << 20

// A core's share of the bus is seldom a whole number of accesses, so it's counted in fractions.
pub const fractions_per_access = 1 << 20

// Fractions of an access per microsecond.
pub type Speed = Int where 0 <= it <= 1 << 40

// How fast a core that asks for `rate` is served, while all the running cores ask for `demand`.
// An overloaded bus slows every core by the same factor, so the greediest get the most. This rounds
// down, to keep the speeds within the capacity.
pub fn speed(rate: Rate, demand: Int, capacity: Rate) -> Speed {
  full_speed = rate * fractions_per_access
  if demand <= capacity { full_speed } else { full_speed * capacity / demand }
}
