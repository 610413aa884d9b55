// The run's family tree, which each scan brings up to date. It remembers who started whom, since
// the kernel forgets that when a parent exits.
import ./kernel { Id, Kernel, Pid, Sighting, State }
import ./trace { Trace, Traced }

// `exited` is a member that's gone, and is kept only as someone's ancestor.
pub type Status = live | uncollected | exited

pub data Member {
  traced: Traced,
  parent: Id?,  // This is none for the command, and for an orphan whose parent was never seen.
  generation: Int,
  name: Text,
  is_fork: Bool,
  status: Status = :live,
  launched: Size = 0,  // how many children it has ever been seen to start
}

// What one scan found.
pub data Census {
  depth: Size = 0,
  live: Size = 0,
  uncollected: Size = 0,
  births: Size = 0,
  hidden: List<Pid> = [],  // children of the run that couldn't be read, and so weren't traced

  // True if the scan read every list, and saw nobody arrive or leave. Any other scan may have
  // missed someone, as when a child moves to the watcher after the watcher's list was read.
  is_quiet: Bool = true,
}

pub fn Census.is_over(self) -> Bool { @is_quiet and @live == 0 and @hidden.is_empty() }

pub type Family {
  pub readonly command: Pid,
  pub readonly members: Map<Id, Member> = Map(),  // A parent comes before its children.
}

pub fn Family.new(command: Pid) -> Family { Family { command } }

pub fn Family.is_command(self, member: Member) -> Bool { member.traced.id.pid == @command }

// A process to look at. A `listed` one with no parent is a child of the watcher.
type Lead = known(Traced) | listed(parent: Traced?, pid: Pid)

// Calls `on_live` for each live member, before it lists that member's children. The scan ends early
// if that returns false, since a whole scan of an exploding tree takes too long.
pub fn Family.scan(edit self, on_live: fn(Traced, State) -> Bool) -> Census {
  var census = Census {}, leads = List<Lead>(), pids = Set<Pid>()
  for id, member in @members {
    if member.status != :exited { leads.push(:known(member.traced)) }
    if member.status != :exited or @is_command(member) { pids.add(id.pid) }
  }

  follow(edit leads, edit pids, edit census, none, own_children())
  while leads.pop() is some(lead) {
    (traced, sighting) = @look(lead, edit census) else continue
    status = @members[traced.id].status
    if status == :exited { continue }
    census.depth = max(census.depth, @members[traced.id].generation)
    if status == :uncollected {
      census.uncollected += 1
      continue
    }

    census.live += 1
    if not on_live(traced, sighting?.state else :running) {
      census.is_quiet = false
      break
    }

    if sighting is some(seen) {
      follow(edit leads, edit pids, edit census, traced, children_of(seen))
    }
  }

  @forget_the_gone()
  census
}

fn own_children() -> List<Pid>? {
  if Kernel.own_children() is :listed(pids) { pids } else { none }
}

fn children_of(parent: Sighting) -> List<Pid>? {
  if Kernel.children(parent) is :listed(pids) { pids } else { none }
}

// Adds a lead for each child that isn't among `pids`, which this scan has a lead for already.
fn follow(
  edit leads: List<Lead>,
  edit pids: Set<Pid>,
  edit census: Census,
  parent: Traced?,
  children: List<Pid>?,
) {
  if children is none { census.is_quiet = false }
  for pid in children else [] {
    if pids.add(pid) { leads.push(:listed(parent, pid)) }
  }
}

// Updates or adds the member that a lead points to. A member that has hidden has no sighting.
fn Family.look(edit self, lead: Lead, edit census: Census) -> (Traced, Sighting?)? {
  match lead {
    :known(traced) => match traced.inspect() {
      :found(seen) => {
        @update(traced, seen, edit census)
        (traced, seen)
      }
      :hidden => (traced, none)
      :gone => {
        @members[traced.id].status = :exited
        census.is_quiet = false
        none
      }
    }
    :listed(parent, pid) => match trace_child(parent, pid) {
      :traced(traced, seen) => {
        @add(traced, parent?.id, seen, edit census)
        @update(traced, seen, edit census)
        (traced, seen)
      }
      :lost => {
        census.is_quiet = false
        none
      }
      :hidden => {
        census.hidden.push(pid)
        none
      }
    }
  }
}

fn trace_child(parent: Traced?, pid: Pid) -> Trace {
  if parent is some(member) { member.child(pid) } else { trace.own_child(pid) }
}

fn Family.add(edit self, traced: Traced, parent: Id?, seen: Sighting, edit census: Census) {
  census.is_quiet = false
  if @members.has(traced.id) { return }  // It only seemed to be gone, while it was another user's.
  is_command = traced.id.pid == @command
  if not is_command { census.births += 1 }

  // An orphan may be from any generation but the first, and gets the benefit of the doubt.
  var generation = if is_command { 1 } else { 2 }
  if parent is some(id) {
    @members[id].launched += 1
    generation = @members[id].generation + 1
  }

  @members[traced.id] = Member {
    traced,
    parent,
    generation,
    name: seen.name,
    is_fork: seen.is_fork,
  }
}

fn Family.update(edit self, traced: Traced, seen: Sighting, edit census: Census) {
  status: Status = if seen.state != :zombie {
    :live
  } else if seen.parent != Kernel.own_pid() {
    :uncollected
  } else if traced.id.pid == @command or Kernel.collect(traced) is :collected {
    :exited  // Collecting an orphan is the watcher's job, so it's not held against the student.
  } else {
    :uncollected
  }

  edit member = @members[traced.id]
  if member.status != status { census.is_quiet = false }
  member.status = status
  member.name = seen.name
  member.is_fork = seen.is_fork
}

// Keeps only the command, the members that are still there and their ancestors, so that memory
// doesn't grow with the length of the run.
fn Family.forget_the_gone(edit self) {
  var kept = Set<Id>()
  for position in reverse 0..@members.size {
    member = @members.value_at(position)
    if member.status != :exited or @is_command(member) or kept.has(member.traced.id) {
      kept.add(member.traced.id)
      if member.parent is some(parent) { kept.add(parent) }
    }
  }

  @members.retain((id, _) => kept.has(id))
}
