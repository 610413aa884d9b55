// The instructor's budgets, and the rule for when a run has broken one.

// Linux never has more than 2^22 processes, and can't start that many in a second.
pub type Budget = Int where 1 <= it <= 4_194_304, "has to be from 1 to 4194304"
pub type Factor = Int where 1 <= it <= 4_194_304, "has to be from 1 to 4194304"

pub data Budgets {
  depth: Budget,
  live: Budget,
  uncollected: Budget,
  births_per_second: Budget,
  allowance: Allowance,
}

// A count may reach `factor` times its budget, as long as it's back within the budget after `time`.
// Births may run ahead of their rate by `births`.
pub data Allowance { factor: Factor, time: Duration, births: Budget }

// What one scan of the tree found. `at` is the time from the command's start to the scan's end, and
// `births` counts the members that no earlier scan had seen. Any that are still unseen are taken to
// have been born at most `lag` before `at`.
pub data Sample {
  at: Duration,
  lag: Duration,
  depth: Size,
  live: Size,
  uncollected: Size,
  births: Size,
}

pub type Count = depth | live | uncollected

pub type Breach =
  | too_high(count: Count, seen: Size)
  | too_long(count: Count, seen: Size, lasted: Duration)
  | too_fast

// Returns none for the birth rate.
pub fn Breach.count(self) -> Count? {
  match self {
    :too_high(count, _) | :too_long(count, _, _) => count
    :too_fast => none
  }
}

pub fn Budgets.of(self, count: Count) -> Budget {
  match count {
    :depth => @depth
    :live => @live
    :uncollected => @uncollected
  }
}

// The most that a count may reach, even for a moment.
pub fn Budgets.ceiling(self, count: Count) -> Int { @of(count) * @allowance.factor }

// Follows one count from sample to sample.
type Gauge { over_since: Duration? = none }

fn Gauge.update(edit self, budgets: Budgets, count: Count, seen: Size, at: Duration) -> Breach? {
  if seen <= budgets.of(count) {
    @over_since = none
    return none
  }

  since = @over_since else at
  @over_since = since
  if seen > budgets.ceiling(count) { return :too_high(count, seen) }
  if at - since > budgets.allowance.time { return :too_long(count, seen, at - since) }
  none
}

const micros_per_second = 1_000_000

// A leaky bucket, which each birth fills and the budgeted rate drains. The backlog is in millionths
// of a birth, so that no fraction is lost between samples. It's negative if some drain is being
// kept for births that the last scan may have missed.
type Bucket { backlog: i128 = 0, at: Duration = 0s }

// Returns true if births are further ahead of their rate than the allowance permits.
fn Bucket.overflows(edit self, budgets: Budgets, sample: Sample) -> Bool {
  // The births came since the last sample or within its lag, so they get all of that time's drain.
  drained = i128(sample.at.micros() - @at.micros()) * budgets.births_per_second
  most_kept = i128(sample.lag.micros()) * budgets.births_per_second
  @backlog = max(@backlog + i128(sample.births) * micros_per_second - drained, -most_kept)
  @at = sample.at
  @backlog > budgets.allowance.births * micros_per_second
}

// The highest counts that any sample had, and the furthest that births ran ahead of their rate.
pub data Peaks { depth: Size = 0, live: Size = 0, uncollected: Size = 0, births_ahead: Size = 0 }

fn Peaks.raise(edit self, sample: Sample, backlog: i128) {
  @depth = max(@depth, sample.depth)
  @live = max(@live, sample.live)
  @uncollected = max(@uncollected, sample.uncollected)

  // Part of a birth takes a whole one's allowance.
  if backlog > i128(@births_ahead) * micros_per_second {
    @births_ahead = Size((backlog + micros_per_second - 1) / micros_per_second)
  }
}

// Judges the samples of one run, which it has to be given in order.
pub type Meter {
  pub readonly budgets: Budgets,
  depth: Gauge = Gauge {},
  live: Gauge = Gauge {},
  uncollected: Gauge = Gauge {},
  births: Bucket = Bucket {},
  pub readonly peaks: Peaks = Peaks {},
  pub readonly samples: ProofOnly<List<Sample>> = proof_only([]),
}
  claim @depth.over_since == streak_start(@samples, :depth, @budgets.depth)
  claim @live.over_since == streak_start(@samples, :live, @budgets.live)
  claim @uncollected.over_since == streak_start(@samples, :uncollected, @budgets.uncollected)
  claim @births.backlog == worst_excess(@samples, @budgets.births_per_second)
  claim @births.at.micros() == time_after(@samples, @samples.size)
  claim @peaks.are_of(@samples, @budgets.births_per_second)

pub fn Meter.new(budgets: Budgets) -> Meter { Meter { budgets } }

// If one sample breaks several budgets, this returns the one that says most about the cause.
pub fn Meter.judge(edit self, sample: Sample) -> Breach? {
  claim @samples == old @samples + [sample] and @budgets == old @budgets
  claim if is_in_order(@samples) { (result is not none) == is_broken(@budgets, @samples) }

  // The budget that's named is one that was broken, since the explanation goes by it.
  claim if is_in_order(@samples) and result is some(:too_high(count, _) | :too_long(count, _, _)) {
    is_count_broken(@samples, count, @budgets.of(count), @budgets.allowance)
  }

  claim if is_in_order(@samples) and result is some(:too_fast) {
    is_rate_exceeded(@budgets, @samples)
  }

  // Whatever the clock does, nobody is blamed for a count that's within its budget.
  claim if result is some(:too_high(count, seen) | :too_long(count, seen, _)) {
    seen == level(sample, count) and seen > @budgets.of(count)
  }

  // A run can't be too fast before it has started more processes than one burst may.
  claim if result is some(:too_fast) and is_in_order(@samples) {
    @samples.sum(each_one => each_one.births) > @budgets.allowance.births
  }

  @samples = proof_only(@samples + [sample])
  depth = @depth.update(@budgets, :depth, sample.depth, sample.at)
  uncollected = @uncollected.update(@budgets, :uncollected, sample.uncollected, sample.at)
  live = @live.update(@budgets, :live, sample.live, sample.at)
  is_too_fast = @births.overflows(@budgets, sample)
  @peaks.raise(sample, @births.backlog)
  depth else uncollected else live else if is_too_fast { :too_fast } else { none }
}

// The rule itself, which looks back over all the samples of a run.
pub spec fn is_broken(budgets: Budgets, samples: [Sample]) -> Bool {
  is_count_broken(samples, :depth, budgets.depth, budgets.allowance)
    or is_count_broken(samples, :live, budgets.live, budgets.allowance)
    or is_count_broken(samples, :uncollected, budgets.uncollected, budgets.allowance)
    or is_rate_exceeded(budgets, samples)
}

spec fn is_rate_exceeded(budgets: Budgets, samples: [Sample]) -> Bool {
  any from in 0..samples.size {
    excess(samples, from, budgets.births_per_second) > budgets.allowance.births * 1_000_000
  }
}

spec fn is_count_broken(
  samples: [Sample],
  count: Count,
  budget: Int,
  allowance: Allowance,
) -> Bool {
  last = samples.last() else return false
  level(last, count) > budget * allowance.factor or any from in 0..samples.size {
    is_over_from(samples, from, count, budget)
      and last.at.micros() - samples[from].at.micros() > allowance.time.micros()
  }
}

spec fn is_over_from(samples: [Sample], from: Int, count: Count, budget: Int) -> Bool {
  every at in 0..samples.size {
    if at >= from { level(samples[at], count) > budget }
  }
}

spec fn level(sample: Sample, count: Count) -> Int {
  match count {
    :depth => sample.depth
    :live => sample.live
    :uncollected => sample.uncollected
  }
}

// How far the births from this sample on are ahead of their rate, in millionths of a birth.
spec fn excess(samples: [Sample], from: Int, rate: Int) -> Int {
  if not 0 <= from <= samples.size { return 0 }
  samples[from..].sum(sample => sample.births) * 1_000_000
    - rate * (time_after(samples, samples.size) - earliest_birth(samples, from))
}

// The time in microseconds from which this sample's newcomers may have been born.
spec fn earliest_birth(samples: [Sample], at: Int) -> Int {
  if 0 < at <= samples.size {
    samples[at - 1].at.micros() - samples[at - 1].lag.micros()
  } else {
    0
  }
}

// The time in microseconds once this many samples had been taken.
spec fn time_after(samples: [Sample], taken: Int) -> Int {
  if 0 < taken <= samples.size { samples[taken - 1].at.micros() } else { 0 }
}

pub spec fn is_in_order(samples: [Sample]) -> Bool {
  every at in 0..samples.size {
    samples[at].at >= 0s
      and samples[at].lag >= 0s
      and every earlier in 0..at { samples[earlier].at <= samples[at].at }
  }
}

pub spec fn Peaks.are_of(self, samples: [Sample], rate: Int) -> Bool {
  @depth == highest(samples, :depth)
    and @live == highest(samples, :live)
    and @uncollected == highest(samples, :uncollected)
    and (@births_ahead - 1) * 1_000_000 < furthest_ahead(samples, rate) <= @births_ahead * 1_000_000
}

spec fn highest(samples: [Sample], count: Count) -> Int {
  claim every sample in samples { level(sample, count) <= result }
  claim result == 0 or any sample in samples { level(sample, count) == result }

  last = samples.last() else return 0
  max(highest(samples[..samples.size - 1], count), level(last, count))
}

// The most that births were ever ahead of their rate, in millionths of a birth.
spec fn furthest_ahead(samples: [Sample], rate: Int) -> Int {
  claim result >= 0

  if samples.is_empty() { return 0 }
  max(furthest_ahead(samples[..samples.size - 1], rate), worst_excess(samples, rate))
}

// Whether the run broke a budget at any of these samples.
spec fn was_ever_broken(budgets: Budgets, samples: [Sample]) -> Bool {
  not samples.is_empty()
    and (is_broken(budgets, samples) or was_ever_broken(budgets, samples[..samples.size - 1]))
}

// With no room for a burst, budgets leave the samples alone exactly if none is below its peak.
pub proof fn peaks_are_least(peaks: Peaks, samples: [Sample], budgets: Budgets) {
  require is_in_order(samples) and budgets.allowance.factor == 1
  require peaks.are_of(samples, budgets.births_per_second)
  claim was_ever_broken(budgets, samples)
    == (budgets.depth < peaks.depth
      or budgets.live < peaks.live
      or budgets.uncollected < peaks.uncollected
      or budgets.allowance.births < peaks.births_ahead)

  broken_only_above(samples, budgets)
}

proof fn broken_only_above(samples: [Sample], budgets: Budgets) {
  require is_in_order(samples) and budgets.allowance.factor == 1
  claim was_ever_broken(budgets, samples)
    == (budgets.depth < highest(samples, :depth)
      or budgets.live < highest(samples, :live)
      or budgets.uncollected < highest(samples, :uncollected)
      or budgets.allowance.births * 1_000_000 < furthest_ahead(samples, budgets.births_per_second))

  if not samples.is_empty() { broken_only_above(samples[..samples.size - 1], budgets) }
}

// What a Gauge remembers.
spec fn streak_start(samples: [Sample], count: Count, budget: Int) -> Duration? {
  at = streak_position(samples, count, budget)
  if at < samples.size { samples[at].at } else { none }
}

spec fn streak_position(samples: [Sample], count: Count, budget: Int) -> Int {
  claim 0 <= result <= samples.size and is_over_from(samples, result, count, budget)
  claim result == 0 or level(samples[result - 1], count) <= budget

  last = samples.last() else return 0
  if level(last, count) <= budget { return samples.size }
  streak_position(samples[..samples.size - 1], count, budget)
}

// What a Bucket remembers.
spec fn worst_excess(samples: [Sample], rate: Int) -> Int {
  claim every from in 0..=samples.size { excess(samples, from, rate) <= result }
  claim any from in 0..=samples.size { excess(samples, from, rate) == result }

  last = samples.last() else return 0
  drained = rate * (last.at.micros() - time_after(samples, samples.size - 1))
  carried = worst_excess(samples[..samples.size - 1], rate) + last.births * 1_000_000 - drained
  max(carried, -rate * last.lag.micros())
}
