import ./fake { Event, FakeKernel, Mishap, Process, command, stranger }
import ./fixtures { scan_all }

with Kernel = FakeKernel.new()

fn halt_run() -> Halt {
  var family = Family.new(command)
  halt(edit family)
}

// A few members in and out of the group, and a few strangers.
fn populate() {
  Kernel.fork(stranger)
  runaway = Kernel.fork(command)
  Kernel.leave_group(runaway)
  Kernel.fork(runaway)
  Kernel.fork(stranger)
}

test "whatever happens meanwhile, the run is ended and no stranger is touched" (
  before: List<Event>,
  during: List<Event>,
) {
  populate()
  var family = Family.new(command)
  Kernel.events = before
  while not Kernel.events.is_empty() { scan_all(edit family) }
  Kernel.events = during
  expect freeze(edit family)
  expect Kernel.signaled.all(((_, signal)) => signal == :stop)
  expect end(edit family) == Aftermath {}
  expect Kernel.living().is_empty()
  expect Kernel.signaled.all(((process, _)) => process.is_member)
}

test "a frozen family has every member, and each is stopped" (events: List<Event>) {
  populate()
  Kernel.events = events.filter(event => event is not :thaw(_))
  var family = Family.new(command)
  expect freeze(edit family)
  expect Kernel.living()
    .all(process => process.state == :stopped and family.members.has(process.id))
}

test "the record has each process that was in the run when it froze" (events: List<Event>) {
  populate()
  Kernel.events = events.filter(event => event is not :thaw(_))
  var family = Family.new(command)
  expect freeze(edit family)
  entries = Record.of(family).entries
  expect entries.filter(entry => entry.status == :live).map(entry => entry.pid).sorted()
    == Kernel.living().map(process => process.id.pid).sorted()
  expect entries.count(entry => entry.status == :uncollected) == Kernel.processes.count(
    (pid, process) => process.is_member and process.state == :zombie and pid != command
  )
}

test "a stranger who gets a member's pid just before the kill is spared" {
  pid = Kernel.fork(command)
  var family = Family.new(command)
  scan_all(edit family)
  Kernel.exit(pid)
  Kernel.wait(command)
  expect Kernel.fork(stranger) == pid
  expect end(edit family) == Aftermath {}
  expect Kernel.processes[pid].state == :running
}

test "the tree is recorded alive, and then children are killed before their parents" {
  child = Kernel.fork(command)
  grandchild = Kernel.fork(child)
  expect halt_run().record.entries.map(entry => entry.status) == [:live, :live, :live]
  kills = Kernel.signaled.filter(((_, signal)) => signal == :kill)
  expect kills.map(((process, _)) => process.id.pid) == [grandchild, child, command]
}

test "every kind of survivor is named" {
  protected = Kernel.fork(command)
  stuck = Kernel.fork(command)
  hidden = Kernel.fork(command)
  Kernel.fork(command)
  Kernel.protect(protected)
  Kernel.jam(stuck)
  Kernel.hide(hidden)
  Kernel.protect(hidden)
  aftermath = halt_run().aftermath
  expect aftermath.is_complete and Kernel.living().size == 3
  expect Set.of(aftermath.survivors)
    == Set.of([:refused(protected, "script"), :still_there(stuck, "script"), :hidden(hidden)])
}

fn named(aftermath: Aftermath) -> List<Pid> {
  pids = aftermath.survivors.map(survivor => match survivor {
    :refused(pid, _) | :still_there(pid, _) | :hidden(pid) => pid
  })

  pids.sorted()
}

// Whether an ancestor is reported as one that couldn't be inspected.
fn is_behind_hidden(process: Process, aftermath: Aftermath) -> Bool {
  parent = Kernel.processes.get(process.parent) else return false
  aftermath.survivors.has(:hidden(parent.id.pid)) or is_behind_hidden(parent, aftermath)
}

test "a command that hides and refuses while it's being frozen is named" {
  var family = Family.new(command)
  scan_all(edit family)
  Kernel.protect(command)
  Kernel.mishaps = [:hide(command, :left_out)]
  expect halt(edit family).aftermath
    == Aftermath { survivors: [:refused(command, "script")], is_complete: false }
}

test "whoever refuses, hangs or hides, and whenever, no survivor goes unreported" (
  before: List<(Event, Mishap)>,
  during: List<(Event, Mishap)>,
) {
  populate()
  var family = Family.new(command)
  scan_all(edit family)
  Kernel.schedule(before)
  while not Kernel.events.is_empty() { scan_all(edit family) }
  Kernel.schedule(during)
  Kernel.delay = 20ms  // so that it takes few scans to give up
  aftermath = halt(edit family).aftermath
  expect Kernel.signaled.all(((process, _)) => process.is_member)
  unnamed = Kernel.living().filter(process => not named(aftermath).has(process.id.pid))
  if aftermath.is_complete {
    expect unnamed.all(process => is_behind_hidden(process, aftermath))
  }

  // Once nobody moves or hides, there's no doubt left, and only the living are named.
  Kernel.schedule([])
  for pid in Kernel.processes.keys() { Kernel.hide(pid, :shown) }
  settled = halt(edit family).aftermath
  expect settled.is_complete
  expect named(settled) == Kernel.living().map(process => process.id.pid).sorted()
}

test "whoever has hidden, and whenever, a run that has all finished is over and has no survivor" (
  steps: List<(Event, Mishap)>,
) {
  populate()
  var family = Family.new(command)
  Kernel.schedule(steps)
  while not Kernel.events.is_empty() {
    if scan_all(edit family).is_over() { expect Kernel.living().is_empty() }
  }

  for process in Kernel.living() { Kernel.exit(process.id.pid) }
  Kernel.delay = 20ms  // so that it takes few scans to give up
  halted = halt(edit family)
  expect halted.held_still and halted.aftermath == Aftermath {}
  expect scan_all(edit family).is_over()
}

test "a member that refuses to stop isn't waited for, and the tree isn't said to have held still" {
  Kernel.protect(Kernel.fork(command))
  var family = Family.new(command)
  started = Clock.monotonic()
  expect not freeze(edit family)
  expect Clock.monotonic() - started < 1s
}

test "a run that keeps thawing is killed all the same" {
  Kernel.events = List.filled(10_000, Event.thaw(command))
  var family = Family.new(command)
  expect not freeze(edit family)
  expect end(edit family) == Aftermath {} and Kernel.living().is_empty()
}

test "a watcher that's starved of CPU time still sees the freeze through" {
  populate()
  Kernel.delay = 2s
  halted = halt_run()
  expect halted.held_still and halted.aftermath.is_clean()
}

test "the command ended by itself exactly if the record says that it had exited" (
  events: List<Event>,
) {
  populate()
  Kernel.events = events.filter(event => event is not :thaw(_))
  halted = halt_run()
  expect halted.command_had_ended
    == halted.record.entries.any(entry => entry.origin is :command and entry.status == :exited)
}

fn outlive_command() -> Family {
  var family = Family.new(command)
  scan_all(edit family)
  Kernel.exit(command)
  scan_all(edit family)
  family.collect_command()
  expect not Kernel.processes.has(command)
  family
}

test "a run whose command is gone is ended, and no stranger is touched, whoever gets its pid" (
  before: List<Event>,
  during: List<Event>,
) {
  Kernel.fork(command)
  Kernel.leave_group(Kernel.fork(command))
  var family = outlive_command()
  Kernel.events = before
  while not Kernel.events.is_empty() { scan_all(edit family) }
  Kernel.events = during
  halted = halt(edit family)
  expect halted.held_still and halted.aftermath == Aftermath {} and Kernel.living().is_empty()
  expect halted.record.entries.count(entry => entry.origin is :command) == 1
  expect Kernel.signaled.all(((process, _)) => process.is_member)
}

test "a stranger who leads a group with the command's number is spared, whenever it gets it" {
  last_in_group = Kernel.fork(command)
  var family = outlive_command()
  Kernel.events = List.filled(each(0..60), Event.idle)
    + [:leave_group(last_in_group), :fork(stranger), :leave_group(command)]
  expect halt(edit family).aftermath == Aftermath {} and Kernel.living().is_empty()
  expect Kernel.signaled.all(((process, _)) => process.is_member)
}

test "a member that gets the command's pid isn't taken for the command" {
  helper = Kernel.fork(command)
  Kernel.leave_group(helper)
  var family = outlive_command()
  expect Kernel.fork(helper) == command
  Kernel.exit(helper)
  expect family.is_anyone_alive() and scan_all(edit family).births == 1
  halted = halt(edit family)
  expect halted.record.entries.map(entry => (entry.pid, entry.origin, entry.status))
    == [(command, :command, :exited), (command, :orphan, :live)]
  expect halted.aftermath == Aftermath {} and not Kernel.processes.has(command)
}

test "the group is still frozen all at once after the command is gone" {
  helper = Kernel.fork(command)
  family = outlive_command()
  Kernel.fork(Kernel.fork(helper))
  if each(true, false) { Kernel.exit(helper) }
  signal_group_or_orphans(family, :stop)
  expect Kernel.living().all(process => process.state == :stopped)
}

test "hidden members are still ended after the command is gone" {
  helper = Kernel.fork(command)
  Kernel.hide(helper, each(:denied, :left_out))
  Kernel.fork(helper)
  var family = outlive_command()
  expect halt(edit family).aftermath == Aftermath {} and Kernel.living().is_empty()
}
