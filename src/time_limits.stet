// The limits on how long a run may last, and the rule for when one has passed.

// `max_time` counts from the command's start, and `linger` from when it's first seen to have
// exited.
pub data TimeLimits { max_time: Duration? = none, linger: Duration? = none }

// A limit that has passed, and what it was set to.
pub type Overrun = time(Duration) | linger(Duration)

// Both times count from the command's start. If both limits have passed, this returns the earlier.
pub fn TimeLimits.overrun(self, at: Duration, command_exited: Duration?) -> Overrun? {
  if @linger is some(linger) and command_exited is some(exited) and at - exited >= linger {
    is_first = if @max_time is some(max_time) { linger < max_time - exited } else { true }
    if is_first { return :linger(linger) }
  }

  if @max_time is some(max_time) and at >= max_time { :time(max_time) } else { none }
}
