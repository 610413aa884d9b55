// The command line.
import cli
import file_details
import io
import ./budget { Allowance, Budget, Budgets, Factor }
import ./report { MaxLines }
import ./time_limits { TimeLimits }

type Time = Duration where it >= 0s, "can't be negative"
type PositiveTime = Duration where it > 0s, "has to be above zero"

// Runs a command, and stops it if it creates processes out of control.
pub data Options {
  max_depth: Budget = 16,        // generations of processes, counting the command
  max_live: Budget = 100,        // processes alive at once
  max_uncollected: Budget = 30,  // finished children that nobody has waited for
  max_rate: Budget = 100,        // new processes a second
  burst_factor: Factor = 2,      // a burst may reach N times the first three budgets
  burst_time: Time = 1s,         // and stay over them for this long
  burst_births: Budget = 1000,   // how many births a burst may run ahead of --max-rate
  max_time: PositiveTime?,       // stop a run that isn't over this long after it started
  linger: Time?,                 // stop a run that isn't over this long after the command exited
  report_lines: MaxLines?,       // keep the report to N lines, from 16 up, by shortening its tree
  record: cli.File?,             // if the run is stopped, save every recorded process here
  summary: cli.File?,            // add a line of JSON about the run to this file
  command: cli.Setting,
  arguments: cli.Rest,
}

pub Options is cli.Cli { command as "COMMAND", arguments as "ARGUMENT" }

pub fn Options.budgets(self) -> Budgets {
  Budgets {
    depth: @max_depth,
    live: @max_live,
    uncollected: @max_uncollected,
    births_per_second: @max_rate,
    allowance: Allowance { factor: @burst_factor, time: @burst_time, births: @burst_births },
  }
}

pub fn Options.time_limits(self) -> TimeLimits {
  TimeLimits { max_time: @max_time, linger: @linger }
}

// The command and its arguments, with U+FFFD in place of any bytes that aren't UTF-8.
pub fn Options.command_words(self) -> List<Text> {
  ([@command.setting()] + @arguments.settings()).map(word => word.exact_bytes().utf8_lossy())
}

const output_streams: List<Text> = ["/dev/stdout", "/dev/stderr", "/dev/fd/1", "/dev/fd/2"]

// Whether saving the record would replace the summary's file, which needn't exist yet.
pub fn Options.would_erase_summary(self) -> Bool {
  (some(record), some(summary)) = (@record, @summary) else return false

  // These are only ever added to, even if they lead to a file.
  if output_streams.has(record.text()) and output_streams.has(summary.text()) { return false }

  // A path that can't be followed can't be written either, and that's reported when it's tried.
  is_one_file(record.path(), summary.path()) catch _ { false }
}

fn is_one_file(first: Path, second: Path) -> Bool {
  if io.stat(first) is some(found) {
    return found.kind == :file and io.is_same_file(first, second)
  }

  (one, other) = (file_details.resolve_link(first), file_details.resolve_link(second))
  io.is_within(one, other) and io.is_within(other, one)
}
