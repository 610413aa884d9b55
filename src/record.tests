import sim
import sockets
import ./budget { Allowance, Budgets }
import ./fake { FakeKernel, command }
import ./fixtures { play, scan_all }
import ./halt
import ./time_limits { TimeLimits }

with Kernel = FakeKernel.new(), Signals = sockets.FakeSignals.new()

// The name that the record gives to this command line.
fn program_for(line: Str) -> Text {
  words = line.words().map(word => copy word)
  Kernel.exec(command, words[0], words[1..])
  var family = Family.new(command)
  expect halt.freeze(edit family)
  Record.of(family).entries[0].program.text
}

test program_for {
  "bash -euo pipefail run.sh"   => "bash run.sh"
  "python3 -W ignore run.py"    => "python3 run.py"
  "python3 -Wonce run.py"       => "python3 run.py"
  "python3 -mcompileall src"    => "python3 compileall"
  "python3 -m compileall src"   => "python3 compileall"
  "bash -o pipefail -c ls"      => "bash -c"
  "node --eval require('./go')" => "node -e"
  "python3 - 5"                 => "python3"
}

// Options that each interpreter's manual allows before a script.
table Manual | options: Str {
  bash       | "-e,+x,-o pipefail,-euo pipefail,+o posix,-O extglob,--norc,--rcfile rc"
  python3    | "-u,-OO,-W ignore,-Wonce,-BX dev,-Xtracemalloc,--check-hash-based-pycs never"
  node       | "-r dotenv,--require dotenv,--import tsx,--trace-warnings,--stack-size=900"
  perl       | "-w,-I lib,-Ivendor,-Mfeature=say,-mFile::Spec,-i.before"
  ruby       | "-w,-I lib,-rset,-r set,-E utf-8,-C src,-W:deprecated"
  lua        | "-W,-l socket,-lsocket"
  php        | "-n,-d memory_limit=1G,-derror_log=log,-c php.ini"
}

test "a script has the same name whatever options and arguments it's run with" (
  manual: Manual,
  picks: List<u8>,
) {
  options = manual.options.split(',').list()
  chosen = picks.map(pick => options[pick % options.size]).join(" ")
  expect program_for("{manual.name} {chosen} bin/run {each("", "-c 1", "-e 2")}")
    == "{manual.name} run"
}

// These make names that begin alike, and are cut at their end, in a letter, elsewhere or not at
// all.
table Stem | text: Str {
  short    | "run"
  fourteen | "countdown_time"
  fifteen  | "countdown_timer"
  long     | "week3_assignment_"
  wide     | "第3週の課題その"
}

table Ending | text: Str {
  bare       | ""
  main       | "main.sh"
  spaced     | " copy.sh"
  accented   | "é.sh"
}

table HashBang | words: Str {
  plain        | "/bin/sh"
  option       | "/bin/sh -e"
  unknown      | "/usr/bin/awk -f"
  applet       | "/bin/busybox sh"
  library      | "/usr/bin/perl -Ilib/week3_assignment_lib"
  relative     | "venv/bin/python"
}

// A `misnamed` program is given another's name as its first argument, as by execv(path, argv).
type Kind = script(HashBang) | compiled | linked | misnamed
data File { stem: Stem, ending: Ending, kind: Kind, has_folder: Bool }

fn File.name(self) -> Text { "{@stem.text}{@ending.text}" }

fn File.run_in(self, pid: Int) {
  path = if @has_folder { "{@stem.text}_files/{@name()}" } else { @name() }
  other = "{@name()}_log.txt"
  match @kind {
    :script(line) => Kernel.exec_script(pid, path, [other], line.words)
    :compiled => Kernel.exec_file(pid, path, "/home/{path}", [path, other])
    :linked => Kernel.exec_file(pid, path, "/bin/sleep", [path, other])
    :misnamed => Kernel.exec_file(pid, path, "/home/{path}", [other, other])
  }
}

test "a live process has the whole name of the file that it runs" (steps: List<(u8, File?)>) {
  var names = Map<Int, Text>()
  names[command] = "script"
  for (pick, file) in steps {
    pid = names.key_at(pick % names.size)
    if file is some(started) {
      started.run_in(pid)
      names[pid] = started.name()
    } else {
      names[Kernel.fork(pid)] = names[pid]
    }
  }

  var family = Family.new(command)
  expect halt.freeze(edit family)
  expect Map.of(Record.of(family).entries, entry => (Int(entry.pid), entry.program.text)) == names
}

fn programs_in(edit family: Family) -> List<Text> {
  _ = halt.freeze(edit family)
  Record.of(family).entries.map(entry => entry.program.text)
}

table Numbering | text: Str {
  absent        | ""
  digit         | "1"
  dot           | "."
  before_dot    | "02."
  version       | "3.11"
}

type Language = sh | bash | python | node | perl | lua | php

test "a script has just its own name, however much that looks like an interpreter's" (
  before: Numbering,
  language: Language,
  after: Numbering,
  line: HashBang,
) {
  name = "{before.text}{language.name}{after.text}"
  Kernel.exec_script(command, "./{name}", ["notes.txt"], line.words)
  Kernel.exec(Kernel.fork(command), "{language.name}{after.text}", [name])

  // With its own interpreter's very name, nothing shows that it wasn't given to that interpreter.
  is_namesake = line.words.cut(' ').0.ends_with("/{name}")
  var family = Family.new(command)
  expect programs_in(edit family)
    == [if is_namesake { "{name} {name}" } else { name }, "{language.name}{after.text} {name}"]
}

test "a process that finishes unread keeps 15 bytes, unless a fork links it to a live one" {
  Kernel.exec_script(command, "./week3_assignment_main.sh")
  worker = Kernel.fork(command)
  Kernel.exec_script(worker, "./week3_assignment_worker.sh")
  subshell = Kernel.fork(worker)
  Kernel.exit(Kernel.fork(subshell))
  var family = Family.new(command)
  scan_all(edit family)

  for pid in [command, worker] { Kernel.exit(pid) }
  expect programs_in(edit family) == [
    "week3_assignmen",
    "week3_assignment_worker.sh",
    "week3_assignment_worker.sh",
    "week3_assignment_worker.sh",
  ]
}

test "a script has its whole name if its #! line has a second path" {
  Kernel.exec_script(command, "./week3_assignment_main.sh", hash_bang: "/usr/bin/time /bin/sh")
  var family = Family.new(command)
  expect programs_in(edit family) == ["week3_assignment_main.sh"]
}

test "a script that renames itself isn't named after its argument" {
  words =
    each("/bin/sh ./a", "/bin/sh -e ./a", "/bin/sh a.sh", "sh a").words().map(word => copy word)
  Kernel.exec_file(command, "countdown_timer", "/bin/sh", words + ["countdown_timer_log.txt"])
  var family = Family.new(command)
  expect programs_in(edit family) == ["countdown_timer"]
}

test "the record has each member's place, program and status" {
  Kernel.exec(command, "bash", ["./main.sh", "1"])
  subshell = Kernel.fork(command)
  worker = Kernel.fork(subshell)
  Kernel.exec(worker, "python3.11", ["work.py"])
  Kernel.exit(Kernel.fork(worker))
  var family = Family.new(command)
  scan_all(edit family)

  Kernel.exec(Kernel.fork(command), "sleep", ["5"])
  Kernel.exit(command)
  expect halt.freeze(edit family)
  expect Record.of(family).entries.map(entry => (entry.origin, entry.program.text, entry.status))
    == [
      (:command, "bash main.sh", :exited),
      (:child(0), "bash main.sh", :live),
      (:child(1), "python3.11 work.py", :live),
      (:child(2), "python3.11 work.py", :uncollected),
      (:orphan, "sleep", :live),
    ]
}

test "a process that can't be stopped has its whole name too" {
  Kernel.exec_script(command, "./week3_assignment_main.sh")
  if each(true, false) { Kernel.jam(command) } else { Kernel.protect(command) }
  var family = Family.new(command)
  expect programs_in(edit family) == ["week3_assignment_main.sh"]
}

test "processes that hang keep 15 bytes, and neither hold up the record nor spoil other names" {
  Kernel.exec_script(command, "./week3_assignment_main.sh")
  subshell = Kernel.fork(command)
  Kernel.exec_script(Kernel.fork(subshell), "./week3_assignment_task.sh")
  for pid in [command, subshell] {
    Kernel.jam(pid)
    Kernel.spoil_memory(pid, :hangs)
  }

  var family = Family.new(command)
  started = Clock.monotonic()
  expect programs_in(edit family)
    == ["week3_assignmen", "week3_assignmen", "week3_assignment_task.sh"]
  expect Clock.monotonic() - started < 3.1s
}

test "the arguments of an interpreter that isn't stopped are never read" {
  Kernel.exec(command, "bash", ["main.sh"])
  Kernel.jam(command)
  var family = Family.new(command)
  expect halt.freeze(edit family)
  expect Record.of(family).entries[0].program.text == "bash"
  expect Kernel.command_line never called
}

const roomy = Budgets {
  depth: 1000,
  live: 1000,
  uncollected: 1000,
  births_per_second: 1000,
  allowance: Allowance { factor: 2, time: 1s, births: 1000 },
}

// Watches while `script` plays the run, and then records what it left behind.
fn record_after(script: concurrent fn()) -> List<Entry> {
  sim.set_max_delay(0ms)
  var family = Family.new(command)
  play(
    edit family,
    () => {
      script()
      Kernel.exit(command)
    },
    roomy,
    TimeLimits { linger: 0s },
  )

  halt.halt(edit family).record.entries
}

type Program = file(File) | given(Language, Stem)

fn Program.name(self) -> Text {
  match self {
    :file(file) => file.name()
    :given(language, script) => "{language.name} {script.text}"
  }
}

fn Program.run_for(self, pid: Int, time: Duration) {
  match self {
    :file(file) => file.run_in(pid)
    :given(language, script) => Kernel.exec(pid, language.name, [script.text])
  }

  _ = tasks.sleep(time)
}

data Life { first: Program, first_ms: u8, last: Program, extra_ms: u8 }

test "a process that has finished has the name of what it ran for its last half second" (
  lives: [Life; 3],
) {
  Kernel.moves_stacks = each(true, false)
  entries = record_after(() => {
    var pid = Kernel.fork(command)
    for life in lives {
      life.first.run_for(pid, 2ms * life.first_ms)
      life.last.run_for(pid, 450ms + 1ms * life.extra_ms)
      child = Kernel.fork(pid)
      Kernel.exec(child, "sleep")
      _ = tasks.sleep(50ms)
      Kernel.exit(replace(edit pid, child))
    }
  })

  expect entries[1..4].map(entry => entry.program.text) == lives.map(life => life.last.name())
}

test "a process that's seen to start another script loses the name of the last" {
  entries = record_after(() => {
    Program.given(:sh, :short).run_for(command, 1s)
    Kernel.exec(Kernel.fork(command), "sleep")
    Kernel.spoil_memory(command, :unreadable)
    Program.given(:sh, :long).run_for(command, 50ms)
  })

  expect entries[0].program.text == "sh"
}

test "a name that hangs or can't be read doesn't cost a finished process its own" {
  entries = record_after(() => {
    other = Kernel.fork(command)
    Kernel.spoil_memory(other, each(:hangs, :unreadable))
    Program.given(:python, :short).run_for(other, 50ms * each(0..12))
    Program.given(:sh, :short).run_for(command, 500ms)
  })

  expect entries.map(entry => entry.program.text) == ["sh run", "python"]
}

test "a run is soon ended, though every stopped member's name hangs" {
  sim.set_max_delay(0ms)
  if each(true, false) {
    Kernel.exec(command, "sh")
  } else {
    Kernel.exec(command, "countdown_timer")
  }

  Kernel.spoil_memory(command, :hangs)
  for _ in 0..20 { Kernel.fork(command) }
  var family = Family.new(command)
  started = Clock.monotonic()
  expect halt.halt(edit family).aftermath.is_clean() and Kernel.living().is_empty()
  expect Clock.monotonic() - started < 4.2s
}
