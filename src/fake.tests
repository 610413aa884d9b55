// A simulated kernel. It knows which processes really belong to the run, gives out the lowest free
// pid so that pids are soon reused, and lets the world move before each call.
import sim
import ./kernel { Delivery, Id, Kernel, Pid, Sighting, Signal, State }
import ./trace { Traced }

pub const watcher = 2
pub const command: Pid = 3
pub const stranger: Pid = 4

// How /proc shows a process. With `hidepid`, it denies a look at another user's, or leaves it out.
pub type Visibility = shown | denied | left_out

// What happens when a process's command line or executable is read.
pub type Memory = readable | unreadable | hangs

pub data Process {
  id: Id,
  parent: Int,
  group: Int,
  is_member: Bool,
  generation: Int = 1,
  name: Text = "script",
  executable: Text = "/bin/script",
  arguments: List<Text> = ["script"],
  is_fork: Bool = false,
  stack: Int = 1,
  memory: Memory = :readable,
  state: State = :running,
  visibility: Visibility = :shown,
  is_protected: Bool = false,  // Signals are refused, as they are under sudo.
  is_stuck: Bool = false,      // Signals are accepted and have no effect, as on a hung disk.
}

pub type Actor = Int where 3 <= it <= 9
pub type Event = idle | fork(Actor) | exit(Actor) | wait(Actor) | leave_group(Actor) | thaw(Actor)
pub type Mishap = nothing | hide(Actor, Visibility) | protect(Actor) | jam(Actor)

pub shared type FakeKernel {
  pub processes: Map<Int, Process> = Map(),
  pub events: List<Event> = [],    // One of these happens before each call,
  pub mishaps: List<Mishap> = [],  // and one of these.
  pub signaled: List<(Process, Signal)> = [],
  pub delay: Duration = 0s,       // how long each inspection takes
  pub moves_stacks: Bool = true,  // Each program gets another address for its stack.
  is_command_collected: Bool = false,
  ticks: Int = 0,
}

pub fn FakeKernel.new() -> FakeKernel {
  FakeKernel {
    processes: Map.of_pairs([
      (
        3,
        Process {
          id: Id { pid: command, start_time: 0 },
          parent: watcher,
          group: command,
          is_member: true,
        },
      ),
      (
        4,
        Process {
          id: Id { pid: stranger, start_time: 0 },
          parent: 1,
          group: stranger,
          is_member: false,
        },
      ),
    ]),
  }
}

pub fn FakeKernel.fork(edit self, parent: Int) -> ignorable Pid {
  groups = Set.of(@processes.map((_, process) => process.group))
  var pid: Pid = command
  while @processes.has(pid) or groups.has(pid) { pid += 1 }
  @ticks += 1
  @processes[pid] = Process {
    ..@processes[parent],
    id: Id { pid, start_time: @ticks },
    parent,
    generation: @processes[parent].generation + 1,
    is_fork: true,
  }

  pid
}

pub fn FakeKernel.exec(edit self, pid: Int, name: Str, arguments: [Text] = []) {
  var all: List<Text> = [name]
  all.extend(arguments)
  @exec_file(pid, name, executable: "/bin/{name}", arguments: all)
}

// `hash_bang` has the words of the script's #! line: an interpreter, and at most one more.
pub fn FakeKernel.exec_script(
  edit self,
  pid: Int,
  path: Str,
  arguments: [Text] = [],
  hash_bang: Str = "/bin/sh",
) {
  var all = hash_bang.words().map(word => copy word)
  all.push(path)
  all.extend(arguments)
  @exec_file(pid, path, executable: all[0], arguments: all)
}

// As on Linux, the process gets the first 15 bytes of the file's name, even if that cuts a letter.
pub fn FakeKernel.exec_file(edit self, pid: Int, path: Str, executable: Str, arguments: [Text]) {
  name = (path.cut_last('/').1 else path).bytes.first_items(15).utf8_lossy()
  @processes[pid] = Process { ..@processes[pid], name, executable, arguments, is_fork: false }
  if @moves_stacks { @processes[pid].stack += 1 }
}

pub fn FakeKernel.exit(edit self, pid: Int) {
  @processes[pid].state = :zombie
  for child in @children_of(pid) {
    @processes[child].parent = if @processes[child].is_member { watcher } else { 1 }
  }

  @wait(1)
}

// Collects every finished child.
pub fn FakeKernel.wait(edit self, pid: Int) {
  @processes.retain((_, process) => process.parent != pid or process.state != :zombie)
}

pub fn FakeKernel.hide(edit self, pid: Int, visibility: Visibility = :denied) {
  @processes[pid].visibility = visibility
}

pub fn FakeKernel.spoil_memory(edit self, pid: Int, memory: Memory) {
  @processes[pid].memory = memory
}

pub fn FakeKernel.protect(edit self, pid: Int) { @processes[pid].is_protected = true }
pub fn FakeKernel.jam(edit self, pid: Int) { @processes[pid].is_stuck = true }

// As with setsid, the new group has the process's pid for its number.
pub fn FakeKernel.leave_group(edit self, pid: Int) { @processes[pid].group = pid }

pub fn FakeKernel.schedule(edit self, steps: [(Event, Mishap)]) {
  @events = steps.map(step => step.0)
  @mishaps = steps.map(step => step.1)
}

// The members of the run that are still alive.
pub fn FakeKernel.living(self) -> List<Process> {
  @processes.values().filter(process => process.is_member and process.state != :zombie)
}

fn FakeKernel.deliver(edit self, pid: Int, signal: Signal) -> ignorable Delivery {
  process = @processes[pid]
  if process.state == :zombie { return :gone }
  if process.is_protected { return :refused }
  @signaled.push((process, signal))
  if process.is_stuck {
    @processes[pid].state = :blocked
  } else if signal == :kill {
    @exit(pid)
  } else {
    @processes[pid].state = :stopped
  }

  :sent
}

fn FakeKernel.children_of(self, pid: Int) -> List<Pid> {
  @processes.values().filter(process => process.parent == pid).map(process => process.id.pid)
}

fn FakeKernel.is_command(self, pid: Int) -> Bool { pid == command and not @is_command_collected }

fn FakeKernel.is_running(self, pid: Int) -> Bool {
  @processes.get(pid) is some(process) and process.state == :running
}

fn FakeKernel.visibility_of(self, pid: Int) -> Visibility {
  @processes.get(pid)?.visibility else :left_out
}

fn FakeKernel.read_memory(edit self, pid: Int) -> Process? {
  @step()
  process = try @processes.get(pid)
  if process.memory == :hangs { Sim.delay(1h.ms()) }
  if process.memory == :readable { process } else { none }
}

fn FakeKernel.step(edit self) {
  if not @mishaps.is_empty() { @suffer(@mishaps.remove(0)) }
  if not @events.is_empty() { @act(@events.remove(0)) }
}

fn FakeKernel.suffer(edit self, mishap: Mishap) {
  match mishap {
    :nothing => {}
    :hide(pid, visibility) => if @is_running(pid) { @hide(pid, visibility) }
    :protect(pid) => if @is_running(pid) { @protect(pid) }
    :jam(pid) => if @is_running(pid) { @jam(pid) }
  }
}

fn FakeKernel.act(edit self, event: Event) {
  match event {
    :idle => {}
    :fork(pid) => if @is_running(pid) { @fork(pid) }
    :exit(pid) => if @is_running(pid) { @exit(pid) }
    :wait(pid) => if @is_running(pid) { @wait(pid) }
    :leave_group(pid) => if @is_running(pid) { @leave_group(pid) }
    :thaw(pid) => if edit @processes.get(pid) is some(process) and process.state == :stopped {
      process.state = :running
    }
  }
}

pub FakeKernel is Kernel {
  fn own_pid(self) -> Int { watcher }

  fn inspect(edit self, pid: Pid) -> Kernel.inspect {
    Sim.delay(@delay.ms())
    @step()
    process = @processes.get(pid) else return :gone
    if process.visibility == :left_out { return :gone }
    if process.visibility == :denied { return :hidden }
    :found(Sighting {
      id: process.id,
      parent: process.parent,
      group: process.group,
      name: process.name,
      state: process.state,
      has_threads: false,
      is_fork: process.is_fork,
      stack: if process.state == :zombie { none } else { process.stack },
    })
  }

  fn has_command_ended(self) -> Bool {
    @is_command_collected or @processes[command].state == :zombie
  }

  fn own_children(edit self) -> Kernel.own_children {
    @step()
    :listed(@children_of(watcher))
  }

  fn children(edit self, parent: Sighting) -> Kernel.children {
    @step()
    match @visibility_of(parent.id.pid) {
      :shown => :listed(@children_of(parent.id.pid))
      :denied => :unreadable
      :left_out => :listed([])
    }
  }

  fn command_line(edit self, pid: Pid) -> Kernel.command_line {
    process = @read_memory(pid) else return :unreadable
    :listed(if process.state == :zombie { [] } else { process.arguments })
  }

  fn executable(edit self, pid: Pid) -> Kernel.executable {
    process = @read_memory(pid) else return :unreadable
    if process.state == :zombie { :unreadable } else { :found(process.executable) }
  }

  fn finished_orphans(edit self) -> List<Pid> {
    @step()
    @children_of(watcher).filter(pid => not @is_command(pid) and @processes[pid].state == :zombie)
  }

  fn collect(edit self, orphan: Pid) -> Kernel.collect {
    @step()
    process = @processes[orphan]
    expect process.parent == watcher and process.state == :zombie and not @is_command(orphan)
    @processes.swap_remove(orphan)
    :collected
  }

  fn collect_command(edit self) -> Kernel.collect_command {
    @step()
    expect not @is_command_collected
    if @processes[command].state != :zombie { return :not_yet }
    @processes.swap_remove(command)
    @is_command_collected = true
    :collected
  }

  // This goes by the pid and the start time, as Linux does, and not by who is really a member.
  fn signal(edit self, member: Traced, signal: Signal) -> Delivery {
    @step()
    if @processes.get(member.id.pid)?.id != member.id { return :gone }
    if @visibility_of(member.id.pid) != :shown { return :refused }
    @deliver(member.id.pid, signal)
  }

  // This goes by the group's number, whoever has it now.
  fn signal_group(edit self, signal: Signal) {
    @step()
    for process in @processes.values() {
      if process.group == command and process.state != :zombie { @deliver(process.id.pid, signal) }
    }
  }

  fn signal_orphans(edit self, signal: Signal) {
    @step()
    for pid in @children_of(watcher) {
      if not @is_command(pid) { @deliver(pid, signal) }
    }
  }
}
