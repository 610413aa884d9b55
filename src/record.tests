import sim
import ./fake { FakeKernel, command }
import ./fixtures { programs_in, scan_all }
import ./halt

with Kernel = FakeKernel.new()

test "a process that finishes unread keeps 15 bytes, unless a fork links it to a live one" {
  Kernel.exec_script(command, "./week3_assignment_main.sh")
  worker = Kernel.fork(command)
  Kernel.exec_script(worker, "./week3_assignment_worker.sh")
  subshell = Kernel.fork(worker)
  Kernel.exit(Kernel.fork(subshell))
  var family = Family.new(command)
  scan_all(edit family)

  for pid in [command, worker] { Kernel.exit(pid) }
  expect programs_in(edit family) == [
    "week3_assignmen",
    "week3_assignment_worker.sh",
    "week3_assignment_worker.sh",
    "week3_assignment_worker.sh",
  ]
}

test "the record has each member's place, program and status" {
  Kernel.exec(command, "bash", ["./main.sh", "1"])
  subshell = Kernel.fork(command)
  worker = Kernel.fork(subshell)
  Kernel.exec(worker, "python3.11", ["work.py"])
  Kernel.exit(Kernel.fork(worker))
  var family = Family.new(command)
  scan_all(edit family)

  Kernel.exec(Kernel.fork(command), "sleep", ["5"])
  Kernel.exit(command)
  expect halt.freeze(edit family)
  expect Record.of(family).entries.map(entry => (entry.origin, entry.program.text, entry.status))
    == [
      (:command, "bash main.sh", :exited),
      (:child(0), "bash main.sh", :live),
      (:child(1), "python3.11 work.py", :live),
      (:child(2), "python3.11 work.py", :uncollected),
      (:orphan, "sleep", :live),
    ]
}

test "a process that can't be stopped has its whole name too" {
  Kernel.exec_script(command, "./week3_assignment_main.sh")
  if each(true, false) { Kernel.jam(command) } else { Kernel.protect(command) }
  var family = Family.new(command)
  expect programs_in(edit family) == ["week3_assignment_main.sh"]
}

test "processes that hang keep 15 bytes, and neither hold up the record nor spoil other names" {
  Kernel.exec_script(command, "./week3_assignment_main.sh")
  subshell = Kernel.fork(command)
  Kernel.exec_script(Kernel.fork(subshell), "./week3_assignment_task.sh")
  for pid in [command, subshell] {
    Kernel.jam(pid)
    Kernel.spoil_memory(pid, :hangs)
  }

  var family = Family.new(command)
  started = Clock.monotonic()
  expect programs_in(edit family)
    == ["week3_assignmen", "week3_assignmen", "week3_assignment_task.sh"]
  expect Clock.monotonic() - started < 3.1s
}

test "the arguments of an interpreter that isn't stopped are never read" {
  Kernel.exec(command, "bash", ["main.sh"])
  Kernel.jam(command)
  var family = Family.new(command)
  expect halt.freeze(edit family)
  expect Record.of(family).entries[0].program.text == "bash"
  expect Kernel.command_line never called
}

test "a run is soon ended, though every stopped member's name hangs" {
  sim.set_max_delay(0ms)
  if each(true, false) {
    Kernel.exec(command, "sh")
  } else {
    Kernel.exec(command, "countdown_timer")
  }

  Kernel.spoil_memory(command, :hangs)
  for _ in 0..20 { Kernel.fork(command) }
  var family = Family.new(command)
  started = Clock.monotonic()
  expect halt.halt(edit family).aftermath.is_clean() and Kernel.living().is_empty()
  expect Clock.monotonic() - started < 4.2s
}
