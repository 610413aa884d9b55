import ./fixtures { small_budgets }
import ./halt { Aftermath }
import ./record { Record }
import ./trees { Birth, Tree }

const peaks = Peaks { depth: 1, live: 2, uncollected: 3, births_ahead: 4 }

fn halt_of(tree: Tree, aftermath: Aftermath = Aftermath {}) -> Halt {
  Halt { held_still: true, record: Record { entries: tree.entries }, aftermath }
}

test "a line has every key, even for a command that never started" {
  expect Summary.unstarted(["./missing.sh"]).line()
    == `{"command":["./missing.sh"],"outcome":"unstarted","command_exit":null,"pattern":null,"seconds":0,`
      + `"peaks":{"depth":0,"live":0,"uncollected":0,"births_ahead":0},"survivors":[],"all_ended":true}`
      + "\n"
}

test "a run that finished has its own exit code, though that's the code for a stop" {
  expect Summary.finished(["sh", "ok.sh"], Watched { alarm: none, lasted: 402ms, peaks }, 123)
      .line()
    == `{"command":["sh","ok.sh"],"outcome":"finished","command_exit":123,"pattern":null,"seconds":0.402,`
      + `"peaks":{"depth":1,"live":2,"uncollected":3,"births_ahead":4},"survivors":[],"all_ended":true}`
      + "\n"
}

test "a run that was stopped has its pattern and its survivors" {
  halt = halt_of(Tree.pool([5]), Aftermath {
    survivors: [:refused(7, "sudo"), :still_there(8, "cp"), :hidden(9)],
  })

  alarm = Alarm { reason: :broke(:too_high(:uncollected, 5)), at: 1.5s }
  expect Summary.stopped(["./pool.py"], alarm, halt, peaks, none).line()
    == `{"command":["./pool.py"],"outcome":"uncollected","command_exit":null,"pattern":"missing waits","seconds":1.5,`
      + `"peaks":{"depth":1,"live":2,"uncollected":3,"births_ahead":4},"survivors":[7,8,9],"all_ended":false}`
      + "\n"
}

test "any command fits on one line, and reads back" (command: List<Text>) {
  line = Summary.unstarted(command).line()
  expect line.find('\n') == line.size - 1
  expect json.decode<Summary>(line).command == command
}

// What the report's second line says for each outcome.
table wording_of(outcome: Outcome) -> Str {
  :depth                  => "--max-depth"
  :live                   => "--max-live"
  :uncollected            => "--max-uncollected"
  :rate                   => "--max-rate"
  :time                   => "--max-time"
  :linger                 => "--linger"
  :signal                 => "The watcher received"
  :finished or :unstarted => "These have no report."
}

test "the line agrees with the report" (births: List<Birth>, reason: Reason, aftermath: Aftermath) {
  halt = halt_of(Tree.grown(births), aftermath)
  alarm = Alarm { reason, at: 1234ms }
  printed = report.lines(small_budgets, alarm, halt)
  summary = json.decode<Summary>(Summary.stopped(["alpha"], alarm, halt, peaks, none).line())
  expect printed[0].ends_with(" {summary.seconds.float_seconds().to_fixed(2)}s.")
  expect printed[1].contains(wording_of(summary.outcome))
  expect summary.pattern == printed.filter_map(line => line.strip_prefix("Pattern: ")).first()
  expect summary.survivors
    == printed.filter_map(line => (try line.strip_prefix("SURVIVED: pid ")).cut(',').0.to_int())
  expect summary.all_ended == printed.has("Every process of the run has ended.")
}
