// What the watcher asks of the operating system. linux.stet provides it, and tests simulate it.

pub type Pid = Int where it > 1  // Process 1 is nobody's child.

// A pid is given out again once its process is gone, but never with the same start time.
pub data Id { pid: Pid, start_time: Int }

// `blocked` is a wait in the kernel that a signal to stop doesn't interrupt, as in vfork.
pub type State = running | blocked | stopped | zombie

pub data Sighting {
  id: Id,
  parent: Int,
  name: Text,
  state: State,
  has_threads: Bool,
  is_fork: Bool,  // It still runs its parent's program, as a subshell does.
}
