// Budgets, and ways to scan, watch and record a simulated run, that several modules' tests share.
import sockets
import tasks
import ./budget { Allowance, Budgets }
import ./family { Census, Family }
import ./halt
import ./record { Record }
import ./time_limits { TimeLimits }
import ./watch { Watched }

pub const small_budgets = Budgets {
  depth: 3,
  live: 4,
  uncollected: 2,
  births_per_second: 10,
  allowance: Allowance { factor: 2, time: 1s, births: 20 },
}

pub fn scan_all(edit family: Family) -> ignorable Census { family.scan((_, _) => true) }

// Freezes the run, and returns the names in its record.
pub fn programs_in(edit family: Family) -> List<Text> {
  _ = halt.freeze(edit family)
  Record.of(family).entries.map(entry => entry.program.text)
}

// Watches while `script` plays the run.
pub fn play(
  edit family: Family,
  script: concurrent fn(),
  budgets: Budgets,
  limits: TimeLimits,
) -> ignorable Watched {
  (watched, _) = sockets.receive_signals(
    watch.caught_signals,
    signals => tasks.all(() => watch.watch(edit family, budgets, limits, signals), script),
  )

  watched
}
