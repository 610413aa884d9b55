// forkwatch runs a command, and stops it if it creates processes out of control.
import cli
import error
import exec
import io
import sockets
import ./budget { Budgets, Peaks }
import ./family { Family }
import ./fresh_start
import ./halt { Halt }
import ./kernel { Kernel }
import ./linux { CantRun, Linux }
import ./options { Options }
import ./record_file
import ./report
import ./summary { Summary }
import ./time_limits { TimeLimits }
import ./watch { Alarm, Watched }

// Otherwise the exit code is the command's own, or 126 or 127 if it can't be run.
const stopped_code: u8 = 123
const survivors_code: u8 = 124
const failure_code: u8 = 125

// No member gets a signal unless the watch has raised an alarm.
claim before Kernel.signal(_, _) {
  last watch.watch returned watched and watched.alarm is not none
}

claim before Kernel.signal_group(_) {
  last watch.watch returned watched and watched.alarm is not none
}

claim before Kernel.signal_orphans(_) {
  last watch.watch returned watched and watched.alarm is not none
}

// `exit_code` collects the command, and the family would go on taking its pid for the run's.
claim before Kernel.signal_group(_) { Linux.exit_code never called }

claim never uses ProcessControl except [Kernel.signal, Kernel.signal_group]
claim never uses Exec.signal_adopted except [Kernel.signal_orphans]
claim never uses Exec.signal except [fresh_start.run_copy]
claim never uses Kernel.signal_group except [halt.signal_group_or_orphans]

// No file is replaced without asking whether it's the summary's.
claim before io.save(_, _, _) { last Options.would_erase_summary returned false }

type RunResult =
  | finished(Watched, exit_code: u8)
  | stopped(Alarm, Halt, Peaks, command_exit: u8?)
  | left_to_copy(exit_code: u8)
  // In these two, the command never started.
  | cant_run(CantRun)
  | failed(error.Error)

fn supervise(
  command: Command,
  budgets: Budgets,
  limits: TimeLimits,
  signals: sockets.SignalQueue,
) -> RunResult {
  claim before watch.watch(_, given, given_limits, _) {
    given == budgets and given_limits == limits
  }

  claim after watch.watch returned watched { watched.alarm is none or halt.halt called }
  claim every halt.halt returned halted {
    succeeds and result is :stopped(_, kept, _, _) and kept == halted
  }

  if fresh_start.is_needed() { return :left_to_copy(fresh_start.run_copy(signals)) }
  var system = Linux.start(command)
  var family = Family.new(system.command_pid)
  watched = with Kernel = edit system { watch.watch(edit family, budgets, limits, signals) }
  alarm = watched.alarm else return :finished(watched, system.exit_code())
  halted = with Kernel = edit system { halt.halt(edit family) }
  command_exit: u8? = if halted.command_had_ended { system.exit_code() } else { none }
  :stopped(alarm, halted, watched.peaks, command_exit)
}

fn main() -> u8 {
  // A run that was stopped is always reported, and the report's exit code is the program's.
  claim after supervise returned :stopped(alarm, halted, _, _) {
    last conclude(_, alarm, halted, _) returned code and result == code
  }

  // Every run is summarized once, and before it gets any record or report.
  claim save_summary.calls.size == supervise.calls.size and supervise.calls.size <= 1
  claim before save_summary(_, saved, _) {
    every supervise returned ended { ended == saved }
  }

  claim before conclude(_, _, _, is_saved) {
    last save_summary returned answer and answer == is_saved
  }

  claim if save_summary returned false { result == 124 or result == 125 }

  // Nothing is started if the record would replace the summary.
  claim if Options.would_erase_summary returned true and supervise never called { result == 125 }
  claim before supervise(_, _, _, _) { last Options.would_erase_summary returned false }

  options = cli.read<Options>("forkwatch") catch e {
    _ = cli.report(e)
    return failure_code
  }

  if options.would_erase_summary() {
    _ = cli.report(cli.invalid("forkwatch", "--record and --summary can't be the same file"))
    return failure_code
  }

  command = exec.any_program(options.command.setting(), options.arguments.texts())

  // The summary is saved while signals are still caught, so that a late one can't lose its line.
  (run_result, is_summary_saved) = sockets.receive_signals(watch.caught_signals, signals => {
    ended = supervise(command, options.budgets(), options.time_limits(), signals) catch e {
      match e {
        CantRun(why) => :cant_run(why)
        error.Error(cause) => :failed(cause)
      }
    }

    (ended, save_summary(options, ended, signals))
  })

  exit_code = match run_result {
    :stopped(alarm, halted, _, _) => return conclude(options, alarm, halted, is_summary_saved)
    :finished(_, code) | :left_to_copy(code) => code
    :cant_run(why) => {
      io.print_error("forkwatch: can't run {options.command.text()}: {why.message}")
      why.exit_code
    }
    :failed(cause) => io.report(failure_code, "forkwatch: {cause}")
  }

  if is_summary_saved { exit_code } else { failure_code }
}

// This comes before anything is printed, so that trouble with standard error can't lose the line.
fn save_summary(options: Options, run_result: RunResult, signals: sockets.SignalQueue) -> Bool {
  claim Summary.append_to.calls.size
    == if options.summary is none or run_result is :left_to_copy(_) { 0 } else { 1 }
  claim result == not (Summary.append_to failed)
  claim before Summary.append_to(run, _, _) {
    if run_result is :stopped(alarm, halted, peaks, _) {
      last Summary.stopped(_, alarm, halted, peaks, _) returned made and made == run
    }
  }

  path = options.summary?.path() else return true
  command = options.command_words()
  run = match run_result {
    :finished(watched, exit_code) => Summary.finished(command, watched, exit_code)
    :stopped(alarm, halted, peaks, command_exit) =>
      Summary.stopped(command, alarm, halted, peaks, command_exit)
    :cant_run(_) | :failed(_) => Summary.unstarted(command)
    :left_to_copy(_) => return true  // The copy has added the line.
  }

  run.append_to(path, signals) catch e {
    Log.line("forkwatch: the summary wasn't saved: {e}")
    return false
  }

  true
}

// Reports on a run that was stopped, and returns the exit code.
fn conclude(options: Options, alarm: Alarm, halted: Halt, is_summary_saved: Bool) -> u8 {
  claim last report.lines(_, _, halted, options.report_lines) returned lines
    and last io.print_error(printed) returned _
    and printed == lines.join("\n")
  claim (result == 124) == (halted.aftermath.survivors.size > 0 or not halted.aftermath.is_complete)

  // Otherwise only the files decide the exit code, so the report's length can't.
  claim if result != 124 {
    last save_record(_, halted) returned is_saved
      and result == if is_saved and is_summary_saved { 123 } else { 125 }
  }

  is_record_saved = save_record(options, halted)
  io.print_error(report.lines(options.budgets(), alarm, halted, options.report_lines).join("\n"))
  if not halted.aftermath.is_clean() { return survivors_code }
  if not is_record_saved or not is_summary_saved { return failure_code }
  if alarm.reason is :interrupted(signal) { Signals.exit_with_signal(signal) }
  stopped_code
}

// This comes after the run has been ended, so that a slow disk can't leave it frozen, and before
// the report, since writing to a closed pipe ends the watcher.
fn save_record(options: Options, halted: Halt) -> Bool {
  claim before io.save(_, contents, _) { contents == record_file.contents(halted.record.entries) }
  claim if result and options.record is not none { io.save returned _ }

  path = options.record?.path() else return true

  // The run may have made a link or a folder since the options were checked.
  if options.would_erase_summary() {
    Log.line("forkwatch: the record wasn't saved: --record and --summary are now the same file")
    return false
  }

  io.save(path, record_file.contents(halted.record.entries)) catch e {
    Log.line("forkwatch: the record wasn't saved: {e}")
    return false
  }

  true
}
