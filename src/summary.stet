// The line that --summary adds for a run.
import io
import json { Json }
import sockets
import tasks
import time
import ./budget { Peaks }
import ./halt { Halt, pid_of }
import ./kernel { Pid }
import ./report
import ./watch { Alarm, Reason, Watched }

const time_after_signal = 3s

pub type Outcome = finished | depth | live | uncollected | rate | time | linger | signal | unstarted

pub data Summary {
  command: List<Text>,
  outcome: Outcome,
  command_exit: u8? = none,
  pattern: Text? = none,
  seconds: time.Seconds = 0s,
  peaks: Peaks = Peaks {},
  survivors: List<Pid> = [],
  all_ended: Bool = true,
}

Summary is Json { writes_null = true }

pub fn Summary.unstarted(command: [Text]) -> Summary { Summary { command, outcome: :unstarted } }

pub fn Summary.finished(command: [Text], watched: Watched, command_exit: u8) -> Summary {
  Summary {
    command,
    outcome: :finished,
    command_exit,
    seconds: watched.lasted,
    peaks: watched.peaks,
  }
}

pub fn Summary.stopped(
  command: [Text],
  alarm: Alarm,
  halt: Halt,
  peaks: Peaks,
  command_exit: u8?,
) -> Summary {
  claim result.survivors == halt.aftermath.survivors.map(survivor => pid_of(survivor))
  claim result.all_ended == (halt.aftermath.survivors.is_empty() and halt.aftermath.is_complete)
  claim last report.pattern_name(alarm, halt) returned words and result.pattern == words
  claim result.seconds == alarm.at and result.peaks == peaks

  Summary {
    command,
    outcome: outcome_of(alarm.reason),
    command_exit,
    pattern: report.pattern_name(alarm, halt),
    seconds: alarm.at,
    peaks,
    survivors: halt.aftermath.survivors.map(survivor => survivor.pid()),
    all_ended: halt.aftermath.is_clean(),
  }
}

fn outcome_of(reason: Reason) -> Outcome {
  match reason {
    :broke(breach) => match breach.count() {
      some(:depth) => :depth
      some(:live) => :live
      some(:uncollected) => :uncollected
      none => :rate
    }
    :overran(:time(_)) => :time
    :overran(:linger(_)) => :linger
    :interrupted(_) => :signal
  }
}

pub fn Summary.line(self) -> Text { "{json.encode(self)}\n" }

// Watchers take turns at the file. One that's sent a signal still adds its line, unless its turn is
// so long in coming that it would seem not to stop.
pub fn Summary.append_to(self, path: Path, signals: sockets.SignalQueue) {
  claim io.append_lines.calls.size == 1
  claim before io.append_lines(_, added, _, _) {
    last Summary.line(self) returned line and added == line.bytes
  }

  claim if succeeds { io.append_lines returned _ }

  tasks.cancel_when(
    () => io.append_lines(path, @line()),
    () => {
      while signals.next() == :tstp {}
      _ = tasks.sleep(time_after_signal)
    },
  )
}
