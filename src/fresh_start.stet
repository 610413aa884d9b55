// The watcher takes all of its descendants for the run, so it has to start with none. But a program
// inherits children from whatever its process ran before, as in `forkwatch … 2> >(tee log)`, and
// process 1 is given other people's orphans. The watching is then left to a new copy.
import error
import exec
import sockets
import tasks
import unix
import ./linux

pub fn is_needed() -> Bool {
  Process.pid() == 1 or not linux.own_children_or_fail().is_empty()
}

// Passes signals on to the copy, and ends as it does.
pub fn run_copy(signals: sockets.SignalQueue) -> u8 {
  command = exec.any_program("/proc/self/exe", Env.args().map(argument => "{argument}"))
  options = exec.Start {
    input: :inherit,
    output: :inherit,
    error: :inherit,
    passes_inherited_fds: true,
    group: :inherit,
  }

  :started(watcher) = exec.start(command, options) else fail error.other("can't start its watcher")
  ending = tasks.cancel_when(
    () => exec.wait_for_end(watcher),
    () => {
      while signals.next() is some(signal) {
        if signal != :tstp { _ = Exec.signal(watcher, signal, group: false) }
      }
    },
  )

  if ending is :killed(number) and unix.SignalKind.of_number(number) is some(signal) {
    Signals.exit_with_signal(signal)
  }

  linux.exit_code_of(ending)
}
