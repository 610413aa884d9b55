// Samples a run until it finishes or has to be stopped.
import sockets
import unix
import ./budget { Breach, Budgets, Meter, Peaks, Sample }
import ./family { Census, Family, Status }
import ./kernel { Kernel }
import ./time_limits { Overrun, TimeLimits }

// Samples come quickly while members are being born, to see short-lived ones and their parents.
const shortest_pause = 1ms
const longest_pause = 20ms

pub type Reason = broke(Breach) | overran(Overrun) | interrupted(unix.SignalKind)
pub data Alarm { reason: Reason, at: Duration }

// There's no alarm if the run finished by itself. `lasted` is the time until that, or the alarm.
pub data Watched { alarm: Alarm?, lasted: Duration, peaks: Peaks }

fn Watched.until(alarm: Alarm, peaks: Peaks) -> Watched {
  Watched { alarm, lasted: alarm.at, peaks }
}

// Any of these would end or suspend the watcher, and the run would go on with nobody watching.
// Ctrl-Z is ignored, and the rest stop the run.
pub const caught_signals: List<unix.SignalKind> = unix.SignalKind.all.filter(
  signal => signal.can_be_received and signal is not :winch | :chld | :cont
)

pub fn watch(
  edit family: Family,
  budgets: Budgets,
  limits: TimeLimits,
  signals: sockets.SignalQueue,
) -> Watched {
  // Watching leaves the run alone.
  claim Kernel.signal never called and Kernel.signal_group never called
  claim Kernel.signal_orphans never called

  // It stops at the first breach, and otherwise only for a time limit, a signal or once the run is
  // over.
  claim before Meter.judge(meter, _) { meter.budgets == budgets }
  claim before Family.scan(_, _) {
    every Meter.judge returned verdict { verdict is none }
  }

  claim match result.alarm?.reason {
    some(:broke(breach)) => last Meter.judge returned verdict and verdict == breach
    some(:overran(overrun)) => last TimeLimits.overrun returned passed and passed == overrun
    some(:interrupted(signal)) => last sockets.SignalQueue.next returned got and got == signal
    none => last Family.scan returned census and census.is_over()
  }

  // Each sample that's within its budgets is held against the time limits. The run is stopped
  // exactly if one has passed and somebody is left.
  claim before TimeLimits.overrun(asked, at, exited) {
    asked == limits
      and (last Meter.judge(_, sample) returned none and sample.at == at)
      and if limits.linger is not none { exited is none or Kernel.has_command_ended returned true }
  }

  claim before Family.scan(_, _) {
    TimeLimits.overrun.calls.size == Family.scan.calls.size
      and (TimeLimits.overrun never called
        or last TimeLimits.overrun returned none
        or last Family.is_anyone_alive returned false)
  }

  claim if result.alarm is some(Alarm { reason: :overran(_), at }) {
    (last TimeLimits.overrun(_, asked, _) returned _ and asked == at)
      and last Family.is_anyone_alive returned true
  }

  claim if result.alarm is some(alarm) { result.lasted == alarm.at }

  // The peaks are those of the samples that were judged.
  claim if Meter.judge called {
    last Meter.judge(meter, _) returned _
      and result.peaks == meter.peaks
      and meter.samples.size == Meter.judge.calls.size
  } else {
    result.peaks == Peaks {}
  }

  // Nobody who's known to be alive is left unwatched.
  claim if result.alarm is none { family.count(:live) == 0 }

  // The meter is given what the latest scan found, once its counts have been confirmed.
  claim before Meter.judge(_, sample) {
    last Family.scan returned census
      and last sample_of(census, _, budgets, _, _) returned confirmed
      and sample == confirmed
  }

  claim Meter.judge.calls.size == Family.scan.calls.size - if result.alarm is none { 1 } else { 0 }

  var timer = Timer { started: Clock.monotonic() }
  var meter = Meter.new(budgets), pace = Pace {}, scan_limit = budgets.ceiling(:live)
  loop {
    invariant meter.samples.size == Meter.judge.calls.size
    invariant if Meter.judge called {
      last Meter.judge(judged, _) returned _
        and judged.peaks == meter.peaks
        and judged.samples.size == meter.samples.size
    } else {
      meter.peaks == Peaks {}
    }

    timer.begin_scan()
    (census, was_cut_short) = scan_up_to(edit family, scan_limit)
    at = timer.end_scan(limits)
    if census.is_over() {
      return Watched { alarm: none, lasted: at, peaks: meter.peaks }
    }

    sample = sample_of(census, family, budgets, at, timer.lag(at))
    if meter.judge(sample) is some(breach) {
      return Watched.until(Alarm { reason: :broke(breach), at }, meter.peaks)
    }

    if was_cut_short {
      // Too few of them lasted until the recount, so it takes more to show a crowd like this one.
      scan_limit *= 2
    } else {
      family.collect_command()
    }

    if limits.overrun(at, timer.command_exited) is some(overrun) and family.is_anyone_alive() {
      return Watched.until(Alarm { reason: :overran(overrun), at }, meter.peaks)
    }

    next_scan = pace.next_scan_after(census)
    family.read_names()
    if wait_for_signal(signals, until: next_scan) is some(signal) {
      return Watched.until(Alarm { reason: :interrupted(signal), at: timer.elapsed() }, meter.peaks)
    }
  }
}

// Also returns whether the scan was cut short, as it is once it has found more than `most_live`.
// Beyond the ceiling, the rest of it would only delay the verdict.
fn scan_up_to(edit family: Family, most_live: Int) -> (Census, Bool) {
  var live = 0
  census = family.scan((_, _) => {
    live += 1
    live <= most_live
  })

  (census, live > most_live)
}

// Its Durations count from `started`.
type Timer {
  started: MonotonicTime,
  scan_began: Duration = 0s,
  previous_scan_began: Duration = 0s,
  command_exited: Duration? = none,  // This is only noted under --linger.
}

fn Timer.elapsed(self) -> Duration { Clock.monotonic() - @started }

fn Timer.begin_scan(edit self) {
  @previous_scan_began = @scan_began
  @scan_began = @elapsed()
}

// Returns the time of the scan's sample, which is also that of the command's exit, if that's new.
fn Timer.end_scan(edit self, limits: TimeLimits) -> Duration {
  // This is asked before the clock is read, so that --linger never counts from before the exit.
  has_just_exited =
    limits.linger is not none and @command_exited is none and Kernel.has_command_ended()
  at = @elapsed()
  if has_just_exited { @command_exited = at }
  at
}

// A child that was born during the previous scan is missed by this one too, if its parent exits.
fn Timer.lag(self, at: Duration) -> Duration { at - @previous_scan_began }

type Pace { pause: Duration = shortest_pause }

fn Pace.next_scan_after(edit self, census: Census) -> MonotonicTime {
  @pause = if census.is_quiet() { min(@pause * 2, longest_pause) } else { shortest_pause }
  Clock.monotonic() + @pause
}

// Ctrl-Z ends the wait too, but isn't returned.
fn wait_for_signal(signals: sockets.SignalQueue, until: MonotonicTime) -> unix.SignalKind? {
  signal = try signals.next(wait: max(until - Clock.monotonic(), 0s))
  if signal == :tstp { none } else { signal }
}

// A count is only held against the run if the run had that many at one moment.
fn sample_of(
  census: Census,
  family: Family,
  budgets: Budgets,
  at: Duration,
  lag: Duration,
) -> Sample {
  claim (result.at, result.lag) == (at, lag)
  claim (result.depth, result.births) == (census.depth, census.births)
  claim is_confirmed(result.live, census.live, budgets.live, :live)
  claim is_confirmed(result.uncollected, census.uncollected, budgets.uncollected, :uncollected)

  Census { depth, live, uncollected, births, .. } = census
  var sample = Sample { at, lag, depth, live, uncollected, births }
  if live > budgets.live { sample.live = family.recount(:live) }
  if uncollected > budgets.uncollected { sample.uncollected = family.recount(:uncollected) }
  sample
}

spec fn is_confirmed(count: Int, scanned: Int, budget: Int, status: Status) -> Bool {
  if scanned <= budget {
    count == scanned
  } else {
    any Family.recount(_, asked) returned recounted { asked == status and recounted == count }
  }
}
