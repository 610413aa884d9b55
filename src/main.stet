// forkwatch runs a command, and stops it if it creates processes out of control.
import cli
import error
import exec
import io
import sockets
import ./budget { Budgets }
import ./family { Family }
import ./fresh_start
import ./halt { Halt }
import ./kernel { Kernel }
import ./linux { CantRun, Linux }
import ./options { Options }
import ./report
import ./time_limits { TimeLimits }
import ./watch { Alarm }

// Otherwise the exit code is the command's own, or 126 or 127 if it can't be run.
const stopped_code: u8 = 123
const survivors_code: u8 = 124
const failure_code: u8 = 125

// No member gets a signal unless the watch has raised an alarm.
claim before Kernel.signal(_, _) {
  last watch.watch returned watched and watched.alarm is not none
}

claim before Kernel.signal_group(_) {
  last watch.watch returned watched and watched.alarm is not none
}

// Until it's collected, the command keeps its pid, so no stranger's group can have that number.
claim before Kernel.signal_group(_) { Linux.exit_code never called }

claim never uses ProcessControl except [Kernel.signal]
claim never uses Exec.signal except [Kernel.signal_group, fresh_start.run_copy]

type Outcome = finished(exit_code: u8) | stopped(Alarm, Halt)

fn supervise(
  command: Command,
  budgets: Budgets,
  limits: TimeLimits,
  signals: sockets.SignalQueue,
) -> Outcome {
  claim before watch.watch(_, given, given_limits, _) {
    given == budgets and given_limits == limits
  }

  claim after watch.watch returned watched { watched.alarm is none or halt.halt called }
  claim every halt.halt returned halted {
    succeeds and result is :stopped(_, kept) and kept == halted
  }

  if fresh_start.is_needed() { return :finished(fresh_start.run_copy(signals)) }
  var system = Linux.start(command)
  var family = Family.new(system.command_pid())
  with Kernel = edit system {
    if watch.watch(edit family, budgets, limits, signals).alarm is some(alarm) {
      return :stopped(alarm, halt.halt(edit family))
    }
  }

  :finished(system.exit_code())
}

fn main() -> u8 {
  // A run that was stopped is always reported, and the report's exit code is the program's.
  claim after supervise returned :stopped(alarm, halted) {
    last conclude(_, alarm, halted) returned code and result == code
  }

  options = cli.read<Options>("forkwatch") catch e {
    _ = cli.report(e)
    return failure_code
  }

  command = exec.any_program(options.command.setting(), options.arguments.texts())
  outcome = sockets.receive_signals(
    watch.caught_signals,
    signals => supervise(command, options.budgets(), options.time_limits(), signals),
  ) catch e {
    return match e {
      CantRun(why) => {
        io.print_error("forkwatch: can't run {options.command.text()}: {why.message}")
        why.exit_code
      }
      error.Error(cause) => io.report(failure_code, "forkwatch: {cause}")
    }
  }

  match outcome {
    :finished(exit_code) => exit_code
    :stopped(alarm, halted) => conclude(options, alarm, halted)
  }
}

// Reports on a run that was stopped, and returns the exit code.
fn conclude(options: Options, alarm: Alarm, halted: Halt) -> u8 {
  claim last report.lines(_, _, halted) returned lines
    and last io.print_error(printed) returned _
    and printed == lines.join("\n")
  claim (result == 124) == (halted.aftermath.survivors.size > 0 or not halted.aftermath.is_complete)

  is_saved = save_record(options.record?.path(), halted)
  io.print_error(report.lines(options.budgets(), alarm, halted).join("\n"))
  if not halted.aftermath.is_clean() { return survivors_code }
  if not is_saved { return failure_code }
  if alarm.reason is :interrupted(signal) { Signals.exit_with_signal(signal) }
  stopped_code
}

// This comes after the run has been ended, so that a slow disk can't leave it frozen, and before
// the report, since writing to a closed pipe ends the watcher.
fn save_record(file: Path?, halted: Halt) -> Bool {
  claim before io.save(_, contents, _) { contents == report.unfolded(halted.record.entries) }
  claim if result and file is not none { io.save returned _ }

  path = file else return true
  io.save(path, report.unfolded(halted.record.entries)) catch e {
    Log.line("forkwatch: the record wasn't saved: {e}")
    return false
  }

  true
}
