// What the watcher asks of the operating system. linux.stet provides it, and tests simulate it.
import ./trace { Traced }

pub type Pid = Int where it > 1  // Process 1 is nobody's child.

// A pid is given out again once its process is gone, but never with the same start time.
pub data Id { pid: Pid, start_time: Int }

// `blocked` is a wait in the kernel that a signal to stop doesn't interrupt, as in vfork.
pub type State = running | blocked | stopped | zombie

pub data Sighting {
  id: Id,
  parent: Int,
  group: Int,
  name: Text,  // at most the first 15 bytes (see names.stet)
  state: State,
  has_threads: Bool,
  is_fork: Bool,  // It still runs its parent's program, as a subshell does.
  stack: Int?,    // where its program's stack begins, unless that's gone or private
}

pub type Signal = stop | kill
pub type Delivery = sent | gone | refused

// Processes come and go between any two of these calls.
pub port Kernel {
  own_pid() -> Int

  // `hidden` means that the process may be there, but the system wouldn't say. Some systems pretend
  // that another user's process is `gone`.
  inspect(pid: Pid) within forever -> found(Sighting) | gone | hidden
    claim if result is :found(seen) { seen.id.pid == pid }
    // Nobody is taken for finished while another of its threads is left, which could still fork.
    claim if result is :found(seen) and seen.has_threads { seen.state != :zombie }

  // This is known even if `inspect` can't see the command, and doesn't collect it.
  has_command_ended() -> Bool

  // A list may miss a child while its siblings are exiting, and by the time it's read, any pid in
  // it may belong to someone else.
  own_children() within forever -> listed(List<Pid>) | unreadable
  children(parent: Sighting) within forever -> listed(List<Pid>) | unreadable

  // These read the process's memory, and can hang, so they need a time limit. A script's executable
  // is its interpreter.
  command_line(process: Pid) within forever -> listed(List<Text>) | unreadable
  executable(process: Pid) within forever -> found(Text) | unreadable

  // The watcher's children, other than the command, that are waiting to be collected. These are
  // known even if `inspect` can't see them.
  finished_orphans() -> List<Pid>

  // Collects a finished child of the watcher, whose pid may then be given out again.
  collect(orphan: Pid) within forever -> collected | not_yet
  collect_command() within forever -> collected | not_yet

  signal(member: Traced, signal: Signal) -> Delivery

  // Signals the command's process group, all at once, which no fork can outrun. The command has a
  // session of its own, so nobody from outside the run can join that group. But if the group is
  // empty, a stranger's may have its number.
  signal_group(signal: Signal)

  // Signals the watcher's children, other than the command, even if `inspect` can't see them.
  signal_orphans(signal: Signal)
}
