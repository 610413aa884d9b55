// The command line.
import cli
import ./budget { Allowance, Budget, Budgets, Factor }
import ./report { MaxLines }
import ./time_limits { TimeLimits }

type Time = Duration where it >= 0s, "can't be negative"
type PositiveTime = Duration where it > 0s, "has to be above zero"

// Runs a command, and stops it if it creates processes out of control.
pub data Options {
  max_depth: Budget = 16,        // generations of processes, counting the command
  max_live: Budget = 100,        // processes alive at once
  max_uncollected: Budget = 30,  // finished children that nobody has waited for
  max_rate: Budget = 100,        // new processes a second
  burst_factor: Factor = 2,      // a burst may reach N times the first three budgets
  burst_time: Time = 1s,         // and stay over them for this long
  burst_births: Budget = 1000,   // how many births a burst may run ahead of --max-rate
  max_time: PositiveTime?,       // stop a run that isn't over this long after it started
  linger: Time?,                 // stop a run that isn't over this long after the command exited
  report_lines: MaxLines?,       // keep the report to N lines, from 16 up, by shortening its tree
  record: cli.File?,             // if the run is stopped, save every recorded process here
  summary: cli.File?,            // add a line of JSON about the run to this file
  command: cli.Setting,
  arguments: cli.Rest,
}

pub Options is cli.Cli { command as "COMMAND", arguments as "ARGUMENT" }

pub fn Options.budgets(self) -> Budgets {
  Budgets {
    depth: @max_depth,
    live: @max_live,
    uncollected: @max_uncollected,
    births_per_second: @max_rate,
    allowance: Allowance { factor: @burst_factor, time: @burst_time, births: @burst_births },
  }
}

pub fn Options.time_limits(self) -> TimeLimits {
  TimeLimits { max_time: @max_time, linger: @linger }
}

// The command and its arguments, with U+FFFD in place of any bytes that aren't UTF-8.
pub fn Options.command_words(self) -> List<Text> {
  ([@command.setting()] + @arguments.settings()).map(word => word.exact_bytes().utf8_lossy())
}
