// Decides whether a process belongs to this run. Only this module can make a Traced, and only a
// Traced can be signaled.
//
// The watcher starts with no children and adopts the run's orphans, so the run is exactly its
// descendants: its own children, and the children of any process that's already traced.
import ./kernel { Id, Kernel, Pid, Sighting }

pub type Traced { pub readonly id: Id }

// `lost` means that the process has gone or moved, or that its pid is now someone else's. If it's
// still in the run, a later scan finds it.
pub type Trace = traced(Traced, Sighting) | lost | hidden

// `replaced` means that it's gone, and another process has its pid.
pub type Inspection = found(Sighting) | gone | replaced | hidden

// Looks at this very process, and never at a later one with the same pid.
pub fn Traced.inspect(self) -> Inspection {
  claim if result is :found(seen) {
    seen.id == @id and last Kernel.inspect(@id.pid) returned :found(answer) and answer == seen
  }

  match Kernel.inspect(@id.pid) {
    :found(seen) => if seen.id == @id { :found(seen) } else { :replaced }
    :gone => :gone
    :hidden | :timed_out | :canceled | :malformed => :hidden
  }
}

// Traces a pid that was listed as a child of the watcher.
pub fn own_child(pid: Pid) -> Trace {
  // The kernel said that this very process was the watcher's child.
  claim if result is :traced(traced, seen) {
    traced.id == seen.id
      and (any Kernel.inspect returned :found(answer) { answer == seen })
      and (any Kernel.own_pid returned own { seen.parent == own })
  }

  match Kernel.inspect(pid) {
    :found(seen) if seen.parent == Kernel.own_pid() => :traced(Traced { id: seen.id }, seen)
    :found(_) => :lost
    // Only the watcher can collect its child, so the child is there, however it looks.
    :gone | :hidden | :timed_out | :canceled | :malformed => :hidden
  }
}

// Traces a pid that was listed as a child of this process.
pub fn Traced.child(self, pid: Pid) -> Trace {
  // The kernel said that this very process had our pid as its parent, and then that the pid was
  // still ours.
  claim if result is :traced(traced, seen) {
    traced.id == seen.id
      and seen.parent == @id.pid
      and Kernel.inspect.calls.map(call => call.args.pid) == [pid, @id.pid]
      and (any Kernel.inspect(asked) returned :found(answer) { asked == pid and answer == seen })
      and (last Kernel.inspect returned :found(parent) and parent.id == @id)
  }

  match Kernel.inspect(pid) {
    // The parent is checked last. If it still has its pid, then it had it when the child named it.
    :found(seen) if seen.parent == @id.pid and @inspect() is :found(_) =>
      :traced(Traced { id: seen.id }, seen)
    :found(_) | :gone => :lost
    :hidden | :timed_out | :canceled | :malformed => :hidden
  }
}
