// Starts the command on Linux, and provides the Kernel for its run.
import cores
import error
import exec
import io
import unix
import ./kernel { Delivery, Kernel, Pid, Sighting, Signal, State }
import ./procfs
import ./trace { Traced }

// The run gets a lower priority, so that a crowd of busy members can't starve the watcher.
const extra_niceness = 10
const highest_niceness = 19

pub type Linux {
  command: exec.Child,
  pub readonly command_pid: Pid,  // This is also the number of its process group.
  command_exit: u8? = none,       // once it's been collected
  own_pid: Int,
  held: Map<Int, exec.Child> = Map(),  // finished orphans that a debugger hasn't let go of yet
}

pub table CantRun | exit_code: u8 | message: Str {
  not_found       | 127           | "it wasn't found, or its #! line names a missing program"
  denied          | 126           | "permission denied (is it executable?)"
  not_a_program   | 126           | "it isn't a program (does the script have a #! line?)"
  bad_path        | 126           | "its path is too long, or runs through a file or a loop of links"
  busy            | 126           | "it's open for writing"
}

// Call this only in a process that has no children (see fresh_start.stet).
pub fn Linux.start(command: Command) -> Linux {
  // Orphans stay below the watcher, and no stranger can join the group that's signaled.
  claim before exec.start(_, options) {
    options.group is :new_session and Exec.adopt_orphans returned :done
  }

  if Exec.adopt_orphans() is :failed(cause) { fail error.other("can't adopt orphans: {cause}") }
  :ok(niceness) = Process.priority() else fail error.other("can't read this process's priority")
  options = exec.Start {
    input: :inherit,
    output: :inherit,
    error: :inherit,
    passes_inherited_fds: true,
    group: :new_session,
    priority: i8(min(niceness + extra_niceness, highest_niceness)),
  }

  match exec.start(command, options) {
    :started(child) => Linux {
      command_pid: Pid.of(Exec.pid(child)) else panic("a child has its pid until it's collected"),
      command: child,
      own_pid: Process.pid(),
    }
    :not_runnable => fail CantRun.not_a_program
    :failed(:missing) => fail CantRun.not_found
    :failed(:denied) => fail CantRun.denied
    :failed(:not_folder | :invalid) => fail CantRun.bad_path
    :failed(:busy) => fail CantRun.busy
    :failed(cause) => fail error.other("can't start the command: {cause}")
  }
}

// Returns the command's exit code, once the run is over, and collects it if the watch didn't.
pub fn Linux.exit_code(take self) -> u8 {
  @command_exit else exit_code_of(exec.wait_for_end(@command))
}

// Returns the exit code as a shell would.
pub fn exit_code_of(ending: exec.StopResult) -> u8 {
  match ending {
    :exited(code) => u8(code)
    :killed(signal) => u8(128 + signal)
    :gone | :timed_out => panic("a child is waited for once, with no time limit")
  }
}

// A kernel without CONFIG_PROC_CHILDREN has no such lists, and then nothing can be watched.
pub fn own_children_or_fail() -> List<Pid> {
  children_of_threads(Process.pid()) else fail error.other("can't read /proc/PID/task/PID/children")
}

// Returns none if the file can't be read. A process that's gone has no children.
fn children_of_thread(pid: Int, thread: Int) -> List<Pid>? {
  line = io.read("/proc/{pid}/task/{thread}/children") catch _ {
    return if is_gone(thread) { [] } else { none }
  }

  procfs.parse_children(line)
}

// Each thread has its own list of the children that it started.
fn children_of_threads(pid: Int) -> List<Pid>? {
  var children = List<Pid>()
  for thread in try threads_of(pid) { children.append(try children_of_thread(pid, thread)) }
  children
}

fn threads_of(pid: Int) -> List<Int>? {
  names = io.list_names("/proc/{pid}/task") catch _ {
    return if is_gone(pid) { [] } else { none }
  }

  names.filter_map(name => name.to_int())
}

// A read fails in several ways if its process goes meanwhile, so a failure is followed by this.
fn is_gone(pid: Int) -> Bool {
  _ = io.open("/proc/{pid}/stat") catch e { return e.reason is :missing }
  false
}

// A thread that can't be read is taken for running. Even if it's gone, it may have a successor.
fn state_of_thread(pid: Int, thread: Int) -> State {
  line = io.read("/proc/{pid}/task/{thread}/stat") catch _ { return :running }
  procfs.parse_stat(line)?.state else :running
}

// Only a read on another thread can be abandoned.
fn read_on_thread(path: Path) -> List<u8>? {
  cores.without_blocking(() => io.read(path)) catch _ { return none }
}

table kind_of(signal: Signal) -> unix.SignalKind {
  :stop => :stop
  :kill => :kill
}

claim kind_of(:stop) == :stop and kind_of(:kill) == :kill

pub Linux is Kernel {
  fn own_pid(self) -> Int { @own_pid }

  fn inspect(self, pid: Pid) -> Kernel.inspect {
    line = io.read("/proc/{pid}/stat") catch _ {
      return if is_gone(pid) { :gone } else { :hidden }
    }

    var seen = procfs.parse_stat(line) else return :hidden
    if seen.id.pid != pid { return :hidden }
    if seen.has_threads and seen.state != :running {
      threads = threads_of(pid) else return :hidden
      seen.state = procfs.state_of_threads(threads.map(thread => state_of_thread(pid, thread)))
    }

    :found(seen)
  }

  fn has_command_ended(self) -> Bool { Exec.has_ended(@command) }

  fn own_children(self) -> Kernel.own_children {
    :listed(children_of_threads(@own_pid) else return :unreadable)
  }

  fn children(self, parent: Sighting) -> Kernel.children {
    pid = parent.id.pid
    pids = if parent.has_threads { children_of_threads(pid) } else { children_of_thread(pid, pid) }
    :listed(pids else return :unreadable)
  }

  fn command_line(self, process: Pid) -> Kernel.command_line {
    line = read_on_thread("/proc/{process}/cmdline") else return :unreadable
    :listed(procfs.parse_command_line(line))
  }

  // Stet doesn't read the links in /proc, such as /proc/PID/exe.
  fn executable(self, process: Pid) -> Kernel.executable {
    stat = read_on_thread("/proc/{process}/stat") else return :unreadable
    maps = read_on_thread("/proc/{process}/maps") else return :unreadable
    :found(procfs.parse_executable(stat, maps) else return :unreadable)
  }

  fn finished_orphans(self) -> List<Pid> {
    :ok(pids) = Exec.unreaped() else return []  // The next scan asks again.
    pids.filter_map(pid => Pid.of(pid))
  }

  fn collect(edit self, pid: Pid) -> Kernel.collect {
    if not @held.has(pid) {
      :ok(child) = Exec.take_adopted(pid) else return :not_yet
      @held[pid] = child
    }

    if not Exec.has_ended(@held[pid]) { return :not_yet }
    _ = exec.wait_for_end(@held[pid])
    _ = @held.swap_remove(pid)
    :collected
  }

  fn collect_command(edit self) -> Kernel.collect_command {
    if not Exec.has_ended(@command) { return :not_yet }
    @command_exit = exit_code_of(exec.wait_for_end(@command))
    :collected
  }

  fn signal(self, member: Traced, signal: Signal) -> Delivery {
    claim before ProcessControl.signal_exact(pid, start_time, kind) {
      pid == member.id.pid and start_time == member.id.start_time and kind == kind_of(signal)
    }

    claim last ProcessControl.signal_exact returned answer
      and (result == :sent) == (answer is :done)

    match ProcessControl.signal_exact(member.id.pid, member.id.start_time, kind_of(signal)) {
      :done => :sent
      :failed(:missing) => :gone
      :failed(_) => :refused
    }
  }

  // This is only a head start. Each member is signaled by itself too, which shows any refusal.
  fn signal_group(self, signal: Signal) {
    claim before ProcessControl.signal_group(group, kind) {
      group == @command_pid and kind == kind_of(signal)
    }

    _ = ProcessControl.signal_group(@command_pid, kind_of(signal))
  }

  fn signal_orphans(self, signal: Signal) {
    claim before Exec.signal_adopted(_, kind) { kind == kind_of(signal) }

    :ok(pids) = Exec.adopted() else return
    for pid in pids { _ = Exec.signal_adopted(pid, kind_of(signal)) }
  }
}
