// The limits on how long a run may last, and the rule for when one has passed.

// `max_time` counts from the command's start, and `linger` from when it's first seen to have
// exited.
pub data TimeLimits { max_time: Duration? = none, linger: Duration? = none }

// A limit that has passed, and what it was set to.
pub type Overrun = time(Duration) | linger(Duration)

// Both times count from the command's start. If both limits have passed, this returns the earlier.
pub fn TimeLimits.overrun(self, at: Duration, command_exited: Duration?) -> Overrun? {
  require if command_exited is some(exited) { 0s <= exited <= at }

  claim (result is not none) == @has_one_passed(at, command_exited)
  claim if result is some(:time(limit)) {
    @max_time == limit
      and limit <= at
      and if @linger_ends(command_exited) is some(other) { limit.micros() <= other }
  }

  claim if result is some(:linger(limit)) {
    @linger == limit
      and @linger_ends(command_exited) is some(ends)
      and ends <= at.micros()
      and if @max_time is some(other) { ends < other.micros() }
  }

  if @linger is some(linger) and command_exited is some(exited) and at - exited >= linger {
    is_first = if @max_time is some(max_time) { linger < max_time - exited } else { true }
    if is_first { return :linger(linger) }
  }

  if @max_time is some(max_time) and at >= max_time { :time(max_time) } else { none }
}

pub spec fn TimeLimits.has_one_passed(self, at: Duration, command_exited: Duration?) -> Bool {
  (@max_time is some(limit) and limit <= at)
    or (@linger_ends(command_exited) is some(ends) and ends <= at.micros())
}

// In microseconds from the command's start.
spec fn TimeLimits.linger_ends(self, command_exited: Duration?) -> Int? {
  (try command_exited).micros() + (try @linger).micros()
}
