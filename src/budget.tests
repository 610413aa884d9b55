import ./fixtures { small_budgets }

const small = Budgets {
  ..small_budgets,
  allowance: Allowance { ..small_budgets.allowance, births: 5 },
}

const calm = Sample { at: 0s, lag: 0s, depth: 1, live: 1, uncollected: 0, births: 0 }

fn first_breach(samples: [Sample], budgets: Budgets = small) -> Breach? {
  var meter = Meter.new(budgets)
  for sample in samples {
    if meter.judge(sample) is some(breach) { return breach }
  }

  none
}

fn live_at(at: Duration, live: Size) -> Sample { Sample { ..calm, at, live } }
fn births_at(at: Duration, births: Size) -> Sample { Sample { ..calm, at, births } }

test "a run may sit at its budgets for ever" {
  full = Sample { at: 0s, lag: 0s, depth: 3, live: 4, uncollected: 2, births: 0 }
  expect first_breach([full, Sample { ..full, at: 100_000h }]) is none
}

test "a burst may reach the ceiling and use all of its time, again and again" {
  expect first_breach([
    live_at(0s, 8),
    live_at(1s, 8),
    live_at(1.1s, 4),
    live_at(1.2s, 8),
    live_at(2.2s, 8),
  ]) is none
}

test "a burst that is too high or too long is a breach" {
  expect first_breach([live_at(0s, 9)]) == :too_high(:live, 9)
  expect first_breach([Sample { ..calm, depth: 7 }]) == :too_high(:depth, 7)
  expect first_breach([Sample { ..calm, uncollected: 5 }]) == :too_high(:uncollected, 5)
  expect first_breach([live_at(1s, 8), live_at(2.001s, 5)]) == :too_long(:live, 5, 1.001s)
}

test "a quiet hour earns no more than one allowance of births" {
  expect first_breach([births_at(1h, 0), births_at(1h, 5)]) is none
  expect first_breach([births_at(1h, 0), births_at(1h, 6)]) == :too_fast
}

test "a late sample doesn't turn a steady rate into a burst" {
  expect first_breach([births_at(1s, 10), births_at(61s, 600)]) is none
}

type Level = Int where 0 <= it <= 9
type Tenths = Int where 0 <= it <= 7

data Step {
  wait: Tenths,
  lag: Tenths,
  depth: Level,
  live: Level,
  uncollected: Level,
  births: Level,
}

fn positions(samples: [Sample]) -> List<Int> { List.filled_by(samples.size, at => at) }

// Whether the last of these counts breaks its budget, by looking back over all of them.
fn is_count_broken(samples: [Sample], budget: Int, count: fn(Sample) -> Int) -> Bool {
  last = samples[samples.size - 1]
  count(last) > 2 * budget
    or positions(samples).any(
      from => samples[from..].all(sample => count(sample) > budget)
        and last.at - samples[from].at > 1s
    )
}

// Whether some stretch that ends now had over 10 births a second and 5 more.
fn is_rate_broken(samples: [Sample]) -> Bool {
  positions(samples).any(from => {
    began = if from == 0 { 0s } else { samples[from - 1].at - samples[from - 1].lag }
    tenths = (samples[samples.size - 1].at - began) / 100ms
    samples[from..].sum(sample => sample.births) > tenths + 5
  })
}

test "the meter agrees with a model that keeps every sample" (steps: List<Step>) {
  var meter = Meter.new(small), samples = List<Sample>(), at = 0s
  for step in steps {
    at += 100ms * step.wait
    sample = Sample {
      at,
      lag: 100ms * step.lag,
      depth: step.depth,
      live: step.live,
      uncollected: step.uncollected,
      births: step.births,
    }

    samples.push(sample)
    is_broken = is_count_broken(samples, 3, each_one => each_one.depth)
      or is_count_broken(samples, 4, each_one => each_one.live)
      or is_count_broken(samples, 2, each_one => each_one.uncollected)
      or is_rate_broken(samples)
    expect (meter.judge(sample) is not none) == is_broken
  }
}

fn peaks_of(samples: [Sample]) -> Peaks {
  var meter = Meter.new(small)
  for sample in samples { _ = meter.judge(sample) }
  meter.peaks
}

test "the peaks are the highest counts, whichever samples had them" {
  expect peaks_of([]) == Peaks { depth: 0, live: 0, uncollected: 0, births_ahead: 0 }
  expect peaks_of([Sample { ..calm, depth: 3, uncollected: 2 }, live_at(1s, 9), live_at(2s, 1)])
    == Peaks { depth: 3, live: 9, uncollected: 2, births_ahead: 0 }
}

test "how far births ran ahead is rounded up, and is never below 0" {
  expect peaks_of([births_at(100ms, 4), births_at(1h, 0)]).births_ahead == 3
  expect peaks_of([births_at(100ms - 1us, 4)]).births_ahead == 4
  expect peaks_of([Sample { ..births_at(1s, 1), lag: 1s }]).births_ahead == 0
}

type Millis = Int where 0 <= it <= 400

// No budget can be 0, so the least that can be given for such a peak is 1.
fn budgets_at(peaks: Peaks) -> Budgets {
  Budgets {
    ..small,
    depth: max(peaks.depth, 1),
    live: max(peaks.live, 1),
    uncollected: max(peaks.uncollected, 1),
    allowance: Allowance { ..small.allowance, factor: 1, births: max(peaks.births_ahead, 1) },
  }
}

test "budgets at the peaks leave the same samples alone, and any lower don't" (
  steps: List<(Step, Millis)>,
) {
  var samples = List<Sample>(), at = 0s
  for (Step { lag, depth, live, uncollected, births, .. }, wait) in steps {
    at += 1ms * wait
    samples.push(Sample { at, lag: 100ms * lag, depth, live, uncollected, births })
  }

  peaks = peaks_of(samples)
  expect first_breach(samples, budgets_at(peaks)) is none
  lower = each(
    Peaks { ..peaks, depth: max(peaks.depth - 1, 0) },
    Peaks { ..peaks, live: max(peaks.live - 1, 0) },
    Peaks { ..peaks, uncollected: max(peaks.uncollected - 1, 0) },
    Peaks { ..peaks, births_ahead: max(peaks.births_ahead - 1, 0) },
  )

  if budgets_at(lower) != budgets_at(peaks) {
    expect first_breach(samples, budgets_at(lower)) is not none
  }
}
