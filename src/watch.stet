// Samples a run until it finishes or has to be stopped.
import sockets
import unix
import ./budget { Breach, Budgets, Meter, Sample }
import ./family { Family }
import ./kernel { Kernel }

// Samples come quickly while members are being born, to see short-lived ones and their parents.
const shortest_pause = 1ms
const longest_pause = 20ms

pub type Reason = broke(Breach) | interrupted(unix.SignalKind)
pub data Alarm { reason: Reason, at: Duration }

// Ctrl-Z is caught and ignored, since the run would go on with nobody watching.
pub const caught_signals: List<unix.SignalKind> = [
  :int,
  :term,
  :hup,
  :quit,
  :usr1,
  :usr2,
  :alrm,
  :tstp,
]

// Returns none once every member has finished by itself.
pub fn watch(edit family: Family, budgets: Budgets, signals: sockets.SignalQueue) -> Alarm? {
  // Watching leaves the run alone.
  claim Kernel.signal never called and Kernel.signal_group never called

  // It stops at the first breach, and otherwise only for a signal or once the run is over.
  claim before Meter.judge(meter, _) { meter.budgets == budgets }
  claim before Family.scan(_, _) {
    every Meter.judge returned verdict { verdict is none }
  }

  claim match result?.reason {
    some(:broke(breach)) => last Meter.judge returned verdict and verdict == breach
    some(:interrupted(signal)) => last sockets.SignalQueue.next returned got and got == signal
    none => last Family.scan returned census and census.is_over()
  }

  // Nobody who's known to be alive is left unwatched.
  claim if result is none { family.count(:live) == 0 }

  // The meter is given what the latest scan found.
  claim before Meter.judge(_, sample) {
    last Family.scan returned census
      and (sample.depth, sample.live) == (census.depth, census.live)
      and (sample.uncollected, sample.births) == (census.uncollected, census.births)
  }

  claim Meter.judge.calls.size == Family.scan.calls.size - if result is none { 1 } else { 0 }

  started = Clock.monotonic()
  var meter = Meter.new(budgets), pause = shortest_pause
  loop {
    // Beyond the ceiling the verdict is certain, and the rest of the scan would only delay it.
    var live = 0
    census = family.scan((_, _) => {
      live += 1
      live <= budgets.ceiling(:live)
    })

    if census.is_over() { return none }
    at = Clock.monotonic() - started
    sample = Sample {
      at,
      depth: census.depth,
      live: census.live,
      uncollected: census.uncollected,
      births: census.births,
    }

    if meter.judge(sample) is some(breach) { return Alarm { reason: :broke(breach), at } }
    pause = if census.is_quiet() { min(pause * 2, longest_pause) } else { shortest_pause }
    if signals.next(wait: pause) is some(signal) and signal != :tstp {
      return Alarm { reason: :interrupted(signal), at: Clock.monotonic() - started }
    }
  }
}
