import sim
import tasks
import ./budget { Allowance }
import ./fake { Event, FakeKernel, Mishap, command, stranger, watcher }
import ./fixtures { play, small_budgets }
import ./kernel { Kernel }

with Kernel = FakeKernel.new(), Signals = sockets.FakeSignals.new()

// Watches while `script` plays the command.
fn watched_while(
  script: concurrent fn(),
  budgets: Budgets = small_budgets,
  limits: TimeLimits = TimeLimits {},
) -> Watched {
  var family = Family.new(command)
  watched = play(edit family, script, budgets, limits)
  expect Kernel.signaled.is_empty()
  watched
}

fn watch_while(
  script: concurrent fn(),
  budgets: Budgets = small_budgets,
  limits: TimeLimits = TimeLimits {},
) -> Alarm? {
  watched_while(script, budgets, limits).alarm
}

fn sleep(time: Duration) { _ = tasks.sleep(time) }

fn finish_run() {
  for process in Kernel.living() { Kernel.exit(process.id.pid) }
}

test "a brief burst is left alone, however many strangers there are" {
  alarm = watch_while(() => {
    for _ in 0..100 { Kernel.fork(stranger) }
    workers = List.filled_by(7, _ => Kernel.fork(command))
    sleep(900ms)
    for pid in workers { Kernel.exit(pid) }
    Kernel.wait(command)
    sleep(5s)
    Kernel.exit(command)
  })

  expect alarm is none
}

test "the same burst raises the alarm if it lasts" {
  sim.set_max_delay(0ms)
  alarm = watch_while(() => for _ in 0..7 { Kernel.fork(command) })
  expect alarm is some(Alarm { reason: :broke(:too_long(:live, 8, _)), at }) and 1s < at < 1.1s
}

test "a flood raises the alarm without being counted in full" {
  alarm = watch_while(() => for _ in 0..100 { Kernel.fork(command) })
  expect alarm?.reason == :broke(:too_high(:live, 9))
}

test "a pool at its ceiling is left alone when a job is replaced during a scan" {
  for _ in 0..7 { Kernel.fork(command) }
  Kernel.events = List.filled(each(0..60), Event.idle) + [:exit(5), :fork(command)]
  alarm = watch_while(() => {
    sleep(500ms)
    finish_run()
  })

  expect alarm is none
}

type Worker = Int where 5 <= it <= 7
type Millis = Int where 0 <= it <= 30
data Job { worker: Worker, runs: Millis, lies_uncollected: Millis }

test "no run is blamed for a count that it never had at one moment" (jobs: List<Job>) {
  for _ in 0..3 { Kernel.fork(command) }
  Kernel.delay = 2ms
  allowance = Allowance { factor: each(1, 2), time: 0s, births: 1000 }

  // There's only ever one job, which is as much as these budgets allow.
  budgets = Budgets { ..small_budgets, live: 5, uncollected: 1, allowance }
  alarm = watch_while(() => {
    for job in jobs {
      pid = Kernel.fork(job.worker)
      sleep(1ms * job.runs)
      Kernel.exit(pid)
      sleep(1ms * job.lies_uncollected)
      Kernel.wait(job.worker)
      Kernel.fork(stranger)  // so that the next job gets another pid
    }

    finish_run()
  }, budgets)

  expect alarm is none
}

test "a crowd is stopped even if some of it is replaced during every recount" {
  for _ in 0..40 { Kernel.fork(command) }
  replaced = each(1, 20, 40)
  Kernel.delay = 2ms
  patient = Budgets { ..small_budgets, allowance: Allowance { factor: 2, time: 1h, births: 1000 } }
  alarm = watch_while(() => {
    for _ in 0..200 {
      sleep(5ms)
      Kernel.exit(Kernel.living()[replaced].id.pid)
      Kernel.wait(command)
      Kernel.fork(command)
    }

    finish_run()
  }, patient)

  expect alarm?.reason is some(:broke(:too_high(:live, _)))
}

test "a run that breeds quickly and stays small raises the alarm" {
  alarm = watch_while(
    () => for _ in 0..100 {
      pid = Kernel.fork(command)
      sleep(10ms)
      Kernel.exit(pid)
      Kernel.wait(command)
    }
  )

  expect alarm?.reason == :broke(:too_fast)
}

test "names that hang or can't be read hardly delay an alarm" {
  sim.set_max_delay(0ms)
  Kernel.spoil_memory(command, each(:hangs, :unreadable))
  waits = each(true, false)
  alarm = watch_while(() => {
    for _ in 0..100 {
      pid = Kernel.fork(command)
      Kernel.exec(pid, "sh", ["job.sh"])
      sleep(10ms)
      if waits {
        Kernel.exit(pid)
        Kernel.wait(command)
      }
    }

    finish_run()
  })

  expect alarm is some(Alarm { reason: :broke(_), at }) and at < if waits { 300ms } else { 120ms }
}

test "a name that hangs is tried ever less often" {
  Kernel.exec(command, "sh")
  Kernel.spoil_memory(command, :hangs)
  expect watch_while(() => {}, limits: TimeLimits { max_time: 1m })?.reason == :overran(:time(1m))
  expect Kernel.command_line.calls.size < 10
}

// A worker starts jobs at just the budgeted rate. Before each, inspections take the next delay.
fn watch_steady_births(delays: [Duration]) -> Alarm? {
  worker = Kernel.fork(command)
  budgets = Budgets {
    ..small_budgets,
    live: 10_000,
    allowance: Allowance { ..small_budgets.allowance, births: 2 },
  }

  watch_while(() => {
    for delay in delays {
      Kernel.delay = delay
      sleep(100ms)
      Kernel.fork(worker)
    }

    finish_run()
  }, budgets)
}

test "a scan that's held up doesn't turn a steady rate into a burst" {
  expect watch_steady_births(List.filled(each(0..20), 0ms) + [600ms] + List.filled(10, 0ms)) is none
}

test "nor does one whose newcomers the next scan misses too, because their parent exits" {
  stalls = List.filled(14, 0) + [2, 0, 2, 17, 17, 0, 16, 17, 0, 14]
  expect watch_steady_births(stalls.flat_map(stall => [20ms * stall, 0ms, 0ms])) is none
}

test "a run that keeps to its rate is left alone, however its scans are held up" (
  stalls: [Millis?; 24],
) {
  expect watch_steady_births(stalls.flat_map(stall => [20ms * (stall else 0), 0ms, 0ms])) is none
}

test "what the command leaves behind is still watched" {
  alarm = watch_while(() => {
    orphan = Kernel.fork(command)
    Kernel.exit(command)
    sleep(1m)
    for _ in 0..5 { Kernel.exit(Kernel.fork(orphan)) }
  })

  expect alarm?.reason == :broke(:too_high(:uncollected, 5))
}

const boundless = Budgets { ..small_budgets, depth: 1000, live: 1000, uncollected: 1000 }

fn expect_collected_soon() {
  sleep(100ms)
  expect Kernel.living().is_empty()
    or Kernel.processes.all((_, process) => process.parent != watcher or process.state != :zombie)
}

test "nobody is kept waiting for a finished process that the watcher has to collect" (
  steps: List<(Event, Mishap)>,
) {
  sim.set_max_delay(0ms)
  Kernel.fork(Kernel.fork(command))
  alarm = watch_while(() => {
    for step in steps {
      Kernel.schedule([step])
      expect_collected_soon()
    }

    for process in Kernel.living() {
      Kernel.exit(process.id.pid)
      expect_collected_soon()
    }
  }, boundless)

  expect alarm is none
}

test "Ctrl-C ends the watch, and neither Ctrl-Z nor a harmless signal does" {
  Signals.after(1s, each(:tstp, :winch, :chld, :cont))
  Signals.after(2s, :int)
  expect watch_while(() => {})?.reason == :interrupted(:int)
}

test "a run that hangs is stopped at the first sample after --max-time" {
  sim.set_max_delay(0ms)
  alarm = watch_while(() => {}, limits: TimeLimits { max_time: 500ms, linger: 0s })
  expect alarm is some(Alarm { reason: :overran(:time(500ms)), at }) and 500ms <= at <= 520ms
}

test "--linger counts from the command's exit, even if what's left is hidden" {
  sim.set_max_delay(0ms)
  Kernel.hide(Kernel.fork(command), each(:shown, :denied, :left_out))
  alarm = watch_while(
    () => {
      sleep(2s)
      Kernel.exit(command)
    },
    limits: TimeLimits { max_time: 5s, linger: 200ms },
  )

  expect alarm is some(Alarm { reason: :overran(:linger(200ms)), at }) and 2.2s <= at <= 2.24s
}

test "what the command leaves behind may finish within --linger" {
  sim.set_max_delay(0ms)
  alarm = watch_while(
    () => {
      sleep(1.5s)
      Kernel.fork(command)
      Kernel.exit(command)
      sleep(999ms)
      finish_run()
    },
    limits: TimeLimits { linger: 1s },
  )

  expect alarm is none
}

test "a command that leaves nothing alive is left alone, wherever in a scan it exits" {
  child = Kernel.fork(command)
  last_steps: List<Event> = each([:exit(child)], [:exit(child), :wait(command)])
  Kernel.events = List.filled(each(0..30), Event.idle) + last_steps + [:exit(command)]
  expect watch_while(() => {}, limits: TimeLimits { linger: 0s }) is none
}

test "a run that ends in time is left alone, though the scan that sees it end is late" {
  sim.set_max_delay(0ms)
  Kernel.fork(command)
  Kernel.delay = 1s
  ends_after = each(0ms, 500ms, 1.5s, 2.5s)
  alarm = watch_while(
    () => {
      sleep(ends_after)
      finish_run()
    },
    limits: TimeLimits { max_time: ends_after + 1ms },
  )

  expect alarm is none
}

test "a relay is stopped for a time limit, though no scan finds any of it alive" {
  sim.set_max_delay(0ms)
  Kernel.delay = 10ms
  roomy = Budgets { ..small_budgets, depth: 1000, births_per_second: 1000 }
  limits = each(TimeLimits { max_time: 50ms }, TimeLimits { linger: 50ms })
  alarm = watch_while(() => {
    var runner = command
    for _ in 0..200 {
      Kernel.exit(replace(edit runner, Kernel.fork(runner)))
      sleep(3ms)
    }

    finish_run()
  }, roomy, limits)

  expect alarm is some(Alarm { reason: :overran(_), at }) and at < 300ms
}

test "a broken budget comes before a time limit" {
  for _ in 0..100 { Kernel.fork(command) }
  Kernel.delay = 1ms
  expect watch_while(() => {}, limits: TimeLimits { max_time: 1us })?.reason
    == :broke(:too_high(:live, 9))
}

test "a run that finishes has its peaks, and how long it lasted" {
  sim.set_max_delay(0ms)
  Kernel.exit(Kernel.fork(Kernel.fork(command)))
  watched = watched_while(() => {
    sleep(1s)
    for _ in 0..3 { Kernel.fork(command) }
    sleep(500ms)
    finish_run()
  })

  expect watched.alarm is none and 1.5s <= watched.lasted <= 1.53s
  expect watched.peaks == Peaks { depth: 3, live: 5, uncollected: 1, births_ahead: 3 }
}

test "the peaks of a run that's stopped include its last sample" {
  for _ in 0..5 { Kernel.fork(command) }
  Kernel.delay = 1ms
  budgets = each(small_budgets, Budgets {
    ..small_budgets,
    allowance: Allowance { ..small_budgets.allowance, births: 1 },
  })

  watched = watched_while(() => {}, budgets, TimeLimits { max_time: 1us })
  expect watched.alarm?.at == watched.lasted and watched.peaks.live == 6
}

test "a count that the recount doesn't confirm is no peak" {
  for _ in 0..7 { Kernel.fork(command) }
  Kernel.events = List.filled(each(0..60), Event.idle) + [:exit(5), :fork(command)]
  expect watched_while(() => {}, limits: TimeLimits { max_time: 500ms }).peaks.live == 8
}
