// Freezes a run and ends it. Nothing else sends a signal to a member.
import tasks
import ./family { Family }
import ./kernel { Id, Kernel, Pid }
import ./record { Record }

const still_scans_needed = 3
const pause = 2ms  // A process needs a turn on a CPU before it acts on a signal.
const patience = 3s

pub data Halt { held_still: Bool, record: Record, aftermath: Aftermath }

pub fn halt(edit family: Family) -> Halt {
  held_still = freeze(edit family)
  record = Record.of(family)
  Halt { held_still, record, aftermath: end(edit family) }
}

// Stops every member, until several scans in a row find no newcomer and nobody running. Returns
// false if that doesn't happen in time. A stopped process keeps its place and its pid, whereas
// killing one only makes room for the others to grow.
pub fn freeze(edit family: Family) -> Bool {
  deadline = Clock.monotonic() + patience
  var still_scans = 0
  loop {
    Kernel.signal_group(:stop)
    var is_moving = false
    census = family.scan((member, state) => {
      // A blocked member stops before it runs again, and one that refuses never will.
      if state != :stopped and Kernel.signal(member, :stop) != :refused and state == :running {
        is_moving = true
      }

      true
    })

    still_scans = if census.is_quiet() and not is_moving { still_scans + 1 } else { 0 }
    if still_scans == still_scans_needed { return true }
    if still_scans == 0 and Clock.monotonic() > deadline { return false }
    if census.births == 0 { _ = tasks.sleep(pause) }
  }
}

pub type Survivor =
  | refused(pid: Pid, name: Text)
  | still_there(pid: Pid, name: Text)
  | hidden(pid: Pid)

// `is_complete` is false if the last scan may have missed a survivor.
pub data Aftermath { survivors: List<Survivor> = [], is_complete: Bool = true }

pub fn Aftermath.is_clean(self) -> Bool { @survivors.is_empty() and @is_complete }

// Kills every member, until none is left or their number has stopped falling.
fn end(edit family: Family) -> Aftermath {
  // Children go first. When a parent dies, the kernel may wake its stopped children.
  for position in reverse 0..family.members.size {
    member = family.members.value_at(position)
    if member.status == :live { _ = Kernel.signal(member.traced, :kill) }
  }

  var fewest = Int.max_value(), deadline = Clock.monotonic()
  loop {
    Kernel.signal_group(:kill)
    var refusers = Set<Id>()
    census = family.scan((member, _) => {
      if Kernel.signal(member, :kill) == :refused { refusers.add(member.id) }
      true
    })

    if census.is_over() { return Aftermath {} }
    if census.live < fewest {
      fewest = census.live
      deadline = Clock.monotonic() + patience
    } else if Clock.monotonic() > deadline {
      return Aftermath {
        survivors: survivors(family, refusers, census.hidden),
        is_complete: census.is_quiet(),
      }
    }

    if census.births == 0 { _ = tasks.sleep(pause) }
  }
}

fn survivors(family: Family, refusers: Set<Id>, hidden: [Pid]) -> List<Survivor> {
  var found = List<Survivor>()
  for id, member in family.members {
    if member.status != :live { continue }
    found.push(
      if refusers.has(id) {
        :refused(id.pid, member.name)
      } else {
        :still_there(id.pid, member.name)
      }
    )
  }

  for pid in hidden { found.push(:hidden(pid)) }
  found
}
