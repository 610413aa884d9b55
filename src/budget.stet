// The instructor's budgets, and the rule for when a run has broken one.

// Linux never has more than 2^22 processes, and can't start that many in a second.
pub type Budget = Int where 1 <= it <= 4_194_304, "has to be from 1 to 4194304"
pub type Factor = Int where 1 <= it <= 4_194_304, "has to be from 1 to 4194304"

pub data Budgets {
  depth: Budget,
  live: Budget,
  uncollected: Budget,
  births_per_second: Budget,
  allowance: Allowance,
}

// A count may reach `factor` times its budget, as long as it's back within the budget after `time`.
// Births may run ahead of their rate by `births`.
pub data Allowance { factor: Factor, time: Duration, births: Budget }

// What one scan of the tree found. `at` is the time since the command started, and `births` counts
// the members that no earlier scan had seen.
pub data Sample { at: Duration, depth: Size, live: Size, uncollected: Size, births: Size }

pub type Count = depth | live | uncollected

pub type Breach =
  | too_high(count: Count, seen: Size)
  | too_long(count: Count, seen: Size, lasted: Duration)
  | too_fast

// Returns none for the birth rate.
pub fn Breach.count(self) -> Count? {
  match self {
    :too_high(count, _) | :too_long(count, _, _) => count
    :too_fast => none
  }
}

pub fn Budgets.of(self, count: Count) -> Budget {
  match count {
    :depth => @depth
    :live => @live
    :uncollected => @uncollected
  }
}

// The most that a count may reach, even for a moment.
pub fn Budgets.ceiling(self, count: Count) -> Int { @of(count) * @allowance.factor }

// Follows one count from sample to sample.
type Gauge { over_since: Duration? = none }

fn Gauge.update(edit self, budgets: Budgets, count: Count, seen: Size, at: Duration) -> Breach? {
  if seen <= budgets.of(count) {
    @over_since = none
    return none
  }

  since = @over_since else at
  @over_since = since
  if seen > budgets.ceiling(count) { return :too_high(count, seen) }
  if at - since > budgets.allowance.time { return :too_long(count, seen, at - since) }
  none
}

const micros_per_second = 1_000_000

// A leaky bucket, which each birth fills and the budgeted rate drains. The backlog is in millionths
// of a birth, so that no fraction is lost between samples.
type Bucket { backlog: i128 = 0, at: Duration = 0s }

// Returns true if births are further ahead of their rate than the allowance permits.
fn Bucket.overflows(edit self, budgets: Budgets, births: Size, at: Duration) -> Bool {
  // The births came at some time since the last sample, so they get all of that time's drain.
  drained = i128(at.micros() - @at.micros()) * budgets.births_per_second
  @backlog = max(@backlog + i128(births) * micros_per_second - drained, 0)
  @at = at
  @backlog > budgets.allowance.births * micros_per_second
}

// Judges the samples of one run, which it has to be given in order.
pub type Meter {
  pub readonly budgets: Budgets,
  depth: Gauge = Gauge {},
  live: Gauge = Gauge {},
  uncollected: Gauge = Gauge {},
  births: Bucket = Bucket {},
}

pub fn Meter.new(budgets: Budgets) -> Meter { Meter { budgets } }

// If one sample breaks several budgets, this returns the one that says most about the cause.
pub fn Meter.judge(edit self, sample: Sample) -> Breach? {
  depth = @depth.update(@budgets, :depth, sample.depth, sample.at)
  uncollected = @uncollected.update(@budgets, :uncollected, sample.uncollected, sample.at)
  live = @live.update(@budgets, :live, sample.live, sample.at)
  is_too_fast = @births.overflows(@budgets, sample.births, sample.at)
  depth else uncollected else live else if is_too_fast { :too_fast } else { none }
}
