import ./fake { FakeKernel, command }
import ./family { Family }
import ./fixtures { programs_in }
import ./halt
import ./record { Record }
import ./sample_files { File, HashBang, Language }

with Kernel = FakeKernel.new()

test "a live process has the whole name of the file that it runs" (steps: List<(u8, File?)>) {
  var names = Map<Int, Text>()
  names[command] = "script"
  for (pick, file) in steps {
    pid = names.key_at(pick % names.size)
    if file is some(started) {
      started.run_in(pid)
      names[pid] = started.name()
    } else {
      names[Kernel.fork(pid)] = names[pid]
    }
  }

  var family = Family.new(command)
  expect halt.freeze(edit family)
  expect Map.of(Record.of(family).entries, entry => (Int(entry.pid), entry.program.text)) == names
}

table Numbering | text: Str {
  absent        | ""
  digit         | "1"
  dot           | "."
  before_dot    | "02."
  version       | "3.11"
}

test "a script has just its own name, however much that looks like an interpreter's" (
  before: Numbering,
  language: Language,
  after: Numbering,
  line: HashBang,
) {
  name = "{before.text}{language.name}{after.text}"
  Kernel.exec_script(command, "./{name}", ["notes.txt"], line.words)
  Kernel.exec(Kernel.fork(command), "{language.name}{after.text}", [name])

  // With its own interpreter's very name, nothing shows that it wasn't given to that interpreter.
  is_namesake = line.words.cut(' ').0.ends_with("/{name}")
  var family = Family.new(command)
  expect programs_in(edit family)
    == [if is_namesake { "{name} {name}" } else { name }, "{language.name}{after.text} {name}"]
}

test "a script has its whole name if its #! line has a second path" {
  Kernel.exec_script(command, "./week3_assignment_main.sh", hash_bang: "/usr/bin/time /bin/sh")
  var family = Family.new(command)
  expect programs_in(edit family) == ["week3_assignment_main.sh"]
}

test "a script that renames itself isn't named after its argument" {
  words =
    each("/bin/sh ./a", "/bin/sh -e ./a", "/bin/sh a.sh", "sh a").words().map(word => copy word)
  Kernel.exec_file(command, "countdown_timer", "/bin/sh", words + ["countdown_timer_log.txt"])
  var family = Family.new(command)
  expect programs_in(edit family) == ["countdown_timer"]
}
