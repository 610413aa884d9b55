import ./fake { Event, FakeKernel, command, stranger }
import ./fixtures { scan_all }

with Kernel = FakeKernel.new()

test "a scan counts the run, and nobody else" {
  child = Kernel.fork(command)
  Kernel.exit(Kernel.fork(child))
  Kernel.fork(stranger)
  var family = Family.new(command)
  expect scan_all(edit family)
    == Census { depth: 3, live: 2, running: 2, uncollected: 1, births: 2, saw_change: true }
  expect scan_all(edit family) == Census { depth: 3, live: 2, running: 2, uncollected: 1 }
}

test "generations are still counted after the ancestors have exited" {
  var family = Family.new(command), pid = command
  for _ in 0..5 {
    child = Kernel.fork(pid)
    scan_all(edit family)
    Kernel.exit(pid)
    pid = child
  }

  scan_all(edit family)
  expect scan_all(edit family) == Census { depth: 6, live: 1, running: 1 }
  expect family.members.size == 6
  Kernel.exit(pid)
  scan_all(edit family)
  expect scan_all(edit family).is_over() and family.members.size == 1
}

test "a relay gets deeper, though no copy is seen with its parent" {
  var family = Family.new(command), pid = command
  for generation in 1..10 {
    expect scan_all(edit family).depth == generation
    scan_all(edit family)
    child = Kernel.fork(pid)
    Kernel.exit(pid)
    pid = child
  }
}

test "orphans get no deeper while an old member could have started them" {
  var family = Family.new(command)
  for _ in 0..10 {
    helper = Kernel.fork(command)
    Kernel.fork(helper)
    Kernel.exit(helper)
    Kernel.wait(command)
    expect scan_all(edit family).depth == 2
  }
}

test "an orphan that reuses a member's pid is given its own generation" {
  Kernel.fork(command)
  pid = Kernel.fork(command)
  Kernel.exit(pid)
  var family = Family.new(command)
  scan_all(edit family)
  Kernel.wait(command)
  expect Kernel.fork(command) == pid
  Kernel.exit(command)
  expect not scan_all(edit family).is_whole
  expect scan_all(edit family)
    == Census { depth: 2, live: 2, running: 2, births: 1, saw_change: true }
}

test "a finished orphan is collected, and counts as a birth only" {
  child = Kernel.fork(command)
  orphan = Kernel.fork(child)
  Kernel.exit(child)
  Kernel.wait(command)
  Kernel.exit(orphan)
  var family = Family.new(command)
  expect scan_all(edit family)
    == Census { depth: 1, live: 1, running: 1, births: 1, saw_change: true }
  expect not Kernel.processes.has(orphan)
}

test "a scan can end early" {
  for _ in 0..50 { Kernel.fork(command) }
  var family = Family.new(command), visits = 0
  census = family.scan((_, _) => {
    visits += 1
    visits < 5
  })

  expect census.live == 5 and not census.is_quiet()
  expect scan_all(edit family).live == 51
}

test "a run isn't over while a child is hidden, or a list can't be read" {
  child = Kernel.fork(command)
  Kernel.exit(command)
  var family = Family.new(command)
  Kernel.own_children.answer_next(:unreadable)
  expect not scan_all(edit family).is_over()
  Kernel.hide(child)
  scan_all(edit family)
  census = scan_all(edit family)
  expect census.hidden == [child] and not census.is_over()
}

test "a command that /proc stops showing is live until it has ended" {
  var family = Family.new(command)
  scan_all(edit family)
  Kernel.hide(command, :left_out)
  for _ in 0..2 { expect scan_all(edit family).live == 1 }
  Kernel.exit(command)
  scan_all(edit family)
  expect scan_all(edit family).is_over()
}

test "a scan isn't whole if a member has hidden, since it may have children" {
  var family = Family.new(command)
  scan_all(edit family)
  Kernel.hide(command, each(:denied, :left_out))
  Kernel.fork(command)
  expect scan_all(edit family) == Census { depth: 1, live: 1, running: 1, is_whole: false }
}

test "a scan isn't whole if a hidden child has the pid of an uncollected one" {
  pid = Kernel.fork(command)
  Kernel.exit(pid)
  var family = Family.new(command)
  scan_all(edit family)
  Kernel.wait(command)
  expect Kernel.fork(command) == pid
  Kernel.hide(pid)
  expect not scan_all(edit family).is_whole
}

test "a run is over though a hidden stranger has a member's pid" {
  pid = Kernel.fork(command)
  var family = Family.new(command)
  scan_all(edit family)
  Kernel.exit(pid)
  Kernel.wait(command)
  Kernel.hide(stranger)
  expect Kernel.fork(stranger) == pid
  Kernel.exit(command)
  scan_all(edit family)
  expect scan_all(edit family).is_over()
}

test "whatever happens during scans, the family is the run" (events: List<Event>) {
  Kernel.events = events
  var family = Family.new(command), is_settled = false
  while not is_settled {
    had_events = not Kernel.events.is_empty()
    census = scan_all(edit family)
    is_settled = census.is_quiet() and not had_events
    for id, member in family.members {
      if Kernel.processes.get(id.pid) is some(process) and process.id == id {
        expect member.generation <= process.generation
      }
    }

    if census.is_over() {
      expect Kernel.processes.all((_, process) => not process.is_member or process.state == :zombie)
    }
  }

  present = family.members.filter((_, member) => member.status != :exited).keys()
  real = Kernel.processes.values().filter(
    process => process.is_member and (process.id.pid != command or process.state != :zombie)
  )
  expect Set.of(present) == Set.of(real.map(process => process.id))
  last = scan_all(edit family)
  expect last.live == Kernel.living().size
  expect last.uncollected == real.count(process => process.state == :zombie)
}

test "whether anyone is left is told rightly, whatever happens meanwhile" (events: List<Event>) {
  Kernel.fork(Kernel.fork(command))
  Kernel.exit(command)
  family = Family.new(command)
  Kernel.events = events
  while not Kernel.events.is_empty() {
    was_alive = not Kernel.living().is_empty()
    if family.is_anyone_alive() { expect was_alive } else { expect Kernel.living().is_empty() }
  }
}
