// A slow and obvious regulator to compare the real one with. Every access that's allowed is a
// token, which is handed around singly.

pub data PlainCore {
  budget: Int,
  is_protected: Bool,
  predicted: Int,
  tokens: Int,
  is_paused: Bool,

  // These count the tokens that have changed hands in all periods so far.
  borrowed: Int = 0,
  lent: Int = 0,

  borrowed_this_period: Int = 0,
  lent_this_period: Int = 0,
  donation: Int = 0,
  refused_count: Int? = none,  // The highest count of its last pause in this period.
  has_withdrawn: Bool = false,
  booking: Int? = none,
  tally: Int = 0,
  times_passed_over: Int = 0,
}

// The pool has an item for each token in it, which is the core that donated it.
pub data PlainRegulator {
  loan_size: Int,
  cores: List<PlainCore> = [],
  line: List<Int> = [],
  pool: List<Int> = [],
}

pub fn PlainRegulator.add_core(edit self, budget: Int, is_protected: Bool) {
  @line.push(@cores.size)
  @cores.push(PlainCore {
    budget,
    is_protected,
    predicted: budget,
    tokens: budget,
    is_paused: false,
  })
}

pub fn PlainRegulator.start_period(edit self, counts: [Int]) {
  @reorder_line()
  @pool.clear()
  for number, edit core in @cores {
    core.borrowed_this_period = 0
    core.lent_this_period = 0
    core.donation = 0
    core.has_withdrawn = false
    used = counts[number]
    core.predicted = if core.refused_count.take() is not none {
      core.budget
    } else if core.booking is some(booked) {
      min(core.budget, booked)
    } else if used > core.predicted {
      core.budget
    } else {
      min(core.budget, (core.predicted + used * 9 / 8) / 2)
    }

    core.tokens = core.budget
    while not core.is_protected and core.tokens > core.predicted {
      core.tokens -= 1
      core.donation += 1
      @pool.push(number)
    }
  }

  // Each paused core is still waiting to make an access, so it asks again. Of those with no budget,
  // the first asks before the bookings are filled.
  first = @line.filter(number => @cores[number].is_paused and @cores[number].budget == 0).first()
  if first is some(number) { @ask_again(number) }

  for number in copy @line {
    booked = @cores[number].booking.take() else continue
    while @cores[number].tokens < booked and not @pool.is_empty() { @borrow_token(number) }
  }

  for number in copy @line {
    if @cores[number].is_paused { @ask_again(number) }
  }
}

fn PlainRegulator.reorder_line(edit self) {
  donated = @cores.sum(core => core.donation)
  for edit core in @cores {
    core.tally -= core.tally / 1024
    core.tally += core.borrowed_this_period
    if core.budget == 0 and core.is_paused and core.borrowed_this_period == 0 and donated > 0 {
      core.times_passed_over += 1
    }
  }

  overdue = @line.filter(number => @cores[number].times_passed_over >= @cores.size)
  others = @line.filter(number => not overdue.has(number))
  @line = overdue + others.sorted_by(number => @cores[number].tally)
}

pub fn PlainRegulator.finish_early(edit self, number: Int, count: Int) {
  edit core = @cores[number]
  if core.is_paused { core.has_withdrawn = true }
  if core.is_protected or core.is_paused { return }
  while core.tokens - core.borrowed_this_period > count {
    core.tokens -= 1
    @pool.push(number)
  }

  @pool.sort()
  core.donation = max(core.donation, core.lent_this_period + @pool.count(donor => donor == number))

  for other in copy @line {
    if @cores[other].is_paused and not @cores[other].has_withdrawn { @ask_again(other) }
  }
}

fn PlainRegulator.ask_again(edit self, number: Int) {
  @cores[number].is_paused = false
  _ = @allows(number, @cores[number].refused_count else 0)
}

fn PlainRegulator.borrow_token(edit self, number: Int) {
  donor = @pool.remove(0)
  @cores[number].tokens += 1
  @cores[number].borrowed += 1
  @cores[number].borrowed_this_period += 1
  @cores[number].times_passed_over = 0
  @cores[donor].lent += 1
  @cores[donor].lent_this_period += 1
}

// Whether a core that has made `count` accesses may make another.
pub fn PlainRegulator.allows(edit self, number: Int, count: Int) -> Bool {
  if @cores[number].is_paused {
    @cores[number].refused_count = max(@cores[number].refused_count else 0, count)
  }

  if @cores[number].has_withdrawn and count >= @cores[number].tokens {
    @cores[number].has_withdrawn = false
    @ask_again(number)
  }

  while not @cores[number].is_paused and count >= @cores[number].tokens {
    if @pool.has(number) {
      @cores[number].tokens += @pool.count(donor => donor == number)
      @pool.retain(donor => donor != number)
    } else if not @pool.is_empty() {
      for _ in 0..min(@loan_size, @pool.size) { @borrow_token(number) }
    } else {
      @cores[number].is_paused = true
      @cores[number].refused_count = count
    }
  }

  not @cores[number].is_paused
}
