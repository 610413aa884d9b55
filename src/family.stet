// The run's family tree, which each scan brings up to date. It remembers who started whom, since
// the kernel forgets that when a parent exits.
part proofs/family

import ./kernel { Id, Kernel, Pid, Sighting, State }
import ./known_names { KnownNames }
import ./trace { Inspection, Trace, Traced }

// `exited` is a member that's gone, and is kept only as someone's ancestor.
pub type Status = live | uncollected | exited

pub data Member {
  traced: Traced,
  parent: Id?,      // This is none for the command, and for an orphan whose parent was never seen.
  generation: Int,  // This may be too low for an orphan and its descendants, but never too high.
  name: Text,
  is_fork: Bool,
  is_command: Bool,
  stack: Int? = none,  // as it was last shown
  status: Status = :live,
  launched: Size = 0,  // how many children it has ever been seen to start
}

// What one scan found.
pub data Census {
  depth: Size = 0,
  live: Size = 0,
  running: Size = 0,  // the live members that weren't seen to be stopped or blocked
  uncollected: Size = 0,
  births: Size = 0,
  hidden: List<Pid> = [],  // children of the run that couldn't be read, and so weren't traced

  is_whole: Bool = true,     // The scan read every list, and followed up everyone in them.
  saw_change: Bool = false,  // Somebody arrived or left.
}

// Any other scan may have missed someone, as when a parent exits and its child moves to the watcher
// after the watcher's list was read.
pub fn Census.is_quiet(self) -> Bool { @is_whole and not @saw_change }

pub fn Census.is_still(self) -> Bool { @is_quiet() and @running == 0 }

pub fn Census.is_over(self) -> Bool { @is_quiet() and @live == 0 and @hidden.is_empty() }

pub type Family {
  pub readonly command: Pid?,  // This is none once it's collected, and its pid may be another's.
  pub readonly group: Pid,  // the command's process group
  pub readonly members: Map<Id, Member> = Map(),  // A parent comes before its children.
  pub readonly orphans_born: Size = 0,  // how many members were first seen as orphans
  pub readonly known_names: KnownNames = KnownNames.new(),

  // Whoever hasn't been seen yet descends from a member of this generation or a later one.
  oldest_generation: Int = 1,
}
  claim every id, member in @members { member.traced.id == id }
  // Each member's parent is kept too. Otherwise recording would panic, and leave the run frozen.
  claim every id, member in @members {
    if member.parent is some(parent) { is_before(@members, parent, id) }
  }

spec fn is_before(members: Map<Id, Member>, first: Id, second: Id) -> Bool {
  members.position(first) is some(earlier)
    and members.position(second) is some(later)
    and earlier < later
}

pub fn Family.new(command: Pid) -> Family { Family { command, group: command } }

// Until it's collected, a command that has ended still seems to be there to a member that's waiting
// for it, as with `kill -0`. Call this after a scan that didn't end early, and so has seen it.
pub fn Family.collect_command(edit self) {
  claim @command == if Kernel.collect_command returned :collected { none } else { old @command }

  if @command is none or not Kernel.has_command_ended() { return }
  if @members.any((_, member) => member.is_command and member.status != :exited) { return }
  if @is_anyone_alive() and Kernel.collect_command() is :collected { @command = none }
}

pub fn Family.read_names(edit self) { @known_names.read_round(@members) }

// A process to look at. A `listed` one with no parent is a child of the watcher.
type Lead = known(Traced) | listed(parent: Traced?, pid: Pid)

// Calls `on_live` for each live member, before it lists that member's children. The scan ends early
// if that returns false, since a whole scan of an exploding tree takes too long.
pub fn Family.scan(edit self, on_live: fn(Traced, State) -> Bool) -> Census {
  claim result.describes(self)
  claim if result.is_whole and result.running == 0 { @were_all_seen_still() }
  claim note_visit(goes_on: false) called or @were_all_visited()
  claim Family.walk.calls.size == 1 and last Family.walk returned census and result == census

  were_live = @members.filter_map((_, member) => if member.status == :live {
    member.generation
  } else {
    none
  })

  first_newcomer = @members.size
  census = @walk(on_live)
  if census.is_whole and census.hidden.is_empty() {
    @note_oldest_generation(were_live, first_newcomer)
  } else {
    @collect_unseen(census.hidden)
  }

  @forget_the_gone()
  census
}

// A scan collects the orphans that it sees have finished. One that's hidden would stay for ever.
fn Family.collect_unseen(self, hidden: [Pid]) {
  var pids = @known_pids()
  pids.extend(hidden)
  for pid in Kernel.finished_orphans() {
    // Any other is left for the next scan, which counts its birth.
    if pids.has(pid) { _ = Kernel.collect(pid) }
  }
}

// Where /proc won't show a member, this goes by what the watcher knows of its own children.
fn Family.inspect(self, traced: Traced) -> Inspection {
  inspection = traced.inspect()
  if inspection is :found(_) { return inspection }
  if traced.id.pid == @command {
    return if Kernel.has_command_ended() { :gone } else { :hidden }
  }

  if inspection is :hidden and not @is_anyone_alive_or_uncollected() { :gone } else { inspection }
}

// Whether anyone in the run is still alive. A scan can't tell while members come and go: it may
// count one that has since left, or miss a whole relay. But whoever is alive descends from a child
// of the watcher that hasn't finished. The children are listed last, so that the list has all that
// the finished ones left behind.
pub fn Family.is_anyone_alive(self) -> Bool {
  not Kernel.has_command_ended() or @may_have_orphans(besides: Set.of(Kernel.finished_orphans()))
}

// A finished orphan is no reason to stop a run, but it counts here. It may be a member that has
// hidden, which mustn't be taken for gone until the watcher has collected it.
fn Family.is_anyone_alive_or_uncollected(self) -> Bool {
  not Kernel.has_command_ended() or @may_have_orphans(besides: Set())
}

// It may if the list of the watcher's children can't be read.
fn Family.may_have_orphans(self, besides: Set<Pid>) -> Bool {
  children = own_children() else return true
  children.any(pid => pid != @command and not besides.has(pid))
}

// A scan takes time, so it can count both a member and the one that took its place. This looks at
// them again, and counts those whose status hasn't changed. They all had it at once, between the
// two looks.
pub fn Family.recount(self, status: Status) -> Size {
  claim result <= @count(status)

  @members.values().count(member => member.status == status and @is_unchanged(member))
}

// As in a scan, a member that has hidden keeps its status.
fn Family.is_unchanged(self, member: Member) -> Bool {
  match @inspect(member.traced) {
    :found(seen) => (seen.state == :zombie) == (member.status == :uncollected)
    :hidden => true
    :gone | :replaced => false
  }
}

// No scan counts a member twice, and a whole one counts every member.
spec fn Census.describes(self, family: Family) -> Bool {
  if @live > family.count(:live) or @uncollected > family.count(:uncollected) { return false }
  if @depth > 0 and not family.has_generation(@depth) { return false }
  if not @is_whole { return true }
  @live == family.count(:live)
    and @uncollected == family.count(:uncollected)
    and every _, member in family.members {
      member.status == :exited or member.generation <= @depth
    }
}

pub spec fn Family.count(self, status: Status) -> Int {
  @members.values().count(member => member.status == status)
}

// Whether a member of this generation is still there.
spec fn Family.has_generation(self, generation: Int) -> Bool {
  any _, member in @members { member.status != :exited and member.generation == generation }
}

pub spec fn Family.were_all_seen_still(self) -> Bool {
  every id, member in @members { member.status != :live or was_seen_still(id) }
}

spec fn was_seen_still(id: Id) -> Bool { was_seen_as(id, :stopped) or was_seen_as(id, :blocked) }

spec fn was_seen_as(id: Id, state: State) -> Bool {
  any Kernel.inspect returned :found(seen) { seen.id == id and seen.state == state }
}

pub spec fn Family.were_all_visited(self) -> Bool {
  every id, member in @members { member.status != :live or was_visited(id) }
}

pub spec fn was_visited(id: Id) -> Bool {
  any note_visit(member, _, _) returned _ { member.id == id }
}

spec fn Family.offspring(self) -> Int { @members.values().count(member => not member.is_command) }

// Looks once at each member that was still there, and at each child that's listed on the way.
fn Family.walk(edit self, on_live: fn(Traced, State) -> Bool) -> Census {
  claim result.describes(self)
  claim if result.is_whole and result.running == 0 { @were_all_seen_still() }
  claim note_visit(goes_on: false) called or @were_all_visited()
  claim before note_visit(member, state, _) { state == :running or was_seen_as(member.id, state) }

  // Each newcomer but the command is one birth, even if it's about to be forgotten.
  claim result.births == @offspring() - (old self).offspring()

  // This is asked first, so that the list of the watcher's children has all that the command left.
  command_had_ended = Kernel.has_command_ended()
  var census = Census {}, leads = @known_leads(), pids = @known_pids()
  follow(edit leads, edit pids, edit census, none, own_children())
  while leads.pop() is some(lead) {
    invariant are_distinct(leads) and @are_open(leads, old self) and @are_noted(leads, pids)
    invariant census.live + (old self).awaited(leads, :live) == @count(:live)
    invariant census.uncollected + (old self).awaited(leads, :uncollected) == @count(:uncollected)
    invariant census.births == @offspring() - (old self).offspring()
    invariant @is_deepest_so_far(census.depth, leads)
    invariant every id: Id {
      @status_of(id) != :live or is_awaited(leads, id) or was_visited(id)
    }

    invariant census.running > 0 or every id: Id {
      @status_of(id) != :live or is_awaited(leads, id) or was_seen_still(id)
    }

    (traced, sighting) = @look(lead, edit census) else continue

    // A member that has hidden may have children, or a successor that's taken for it.
    if sighting is none { census.is_whole = false }
    status = @members[traced.id].status
    if status == :exited { continue }
    census.depth = max(census.depth, @members[traced.id].generation)
    if status == :uncollected {
      census.uncollected += 1
      continue
    }

    census.live += 1
    state = sighting?.state else :running
    if state == :running { census.running += 1 }
    if not note_visit(traced, state, goes_on: on_live(traced, state)) {
      census.is_whole = false
      break
    }

    if sighting is some(seen) {
      follow(edit leads, edit pids, edit census, traced, children_of(seen))
    }
  }

  if command_had_ended { census.hidden.retain(pid => pid != @command) }
  census
}

// Claims can't name the calls of `on_live`, so they name this call, which follows each.
pub fn note_visit(_member: Traced, _state: State, goes_on: Bool) -> Bool { goes_on }

fn Family.known_leads(self) -> List<Lead> {
  claim are_distinct(result) and every lead in result { lead is :known(_) and @can_follow(lead) }
  claim every id, member in @members { member.status == :exited or is_awaited(result, id) }
  claim @awaited(result, :live) == @count(:live)
  claim @awaited(result, :uncollected) == @count(:uncollected)

  var leads = List<Lead>()
  for _, member in @members {
    invariant are_distinct(leads)
    invariant every lead in leads { lead is :known(traced) and not _rest.has(traced.id) }

    if member.status != :exited { leads.push(:known(member.traced)) }
  }

  leads
}

fn Family.known_pids(self) -> Set<Pid> {
  claim every id, member in @members { member.status == :exited or result.has(id.pid) }

  var pids = Set<Pid>()
  for id, member in @members {
    if member.status != :exited or id.pid == @command { pids.add(id.pid) }
  }

  pids
}

// A whole scan can only miss a process that descends from a member who was live when it began, or
// from one of its newcomers. This is how a script that starts a copy of itself and exits is seen to
// get deeper, though no copy is ever seen with its parent.
fn Family.note_oldest_generation(edit self, take generations: List<Int>, first_newcomer: Size) {
  for position in first_newcomer..@members.size {
    generations.push(@members.value_at(position).generation)
  }

  if generations.min() is some(oldest) { @oldest_generation = oldest }
}

fn own_children() -> List<Pid>? {
  if Kernel.own_children() is :listed(pids) { pids } else { none }
}

fn children_of(parent: Sighting) -> List<Pid>? {
  if Kernel.children(parent) is :listed(pids) { pids } else { none }
}

// Adds a lead for each child that isn't among `pids`, which this scan has a lead for already.
fn follow(
  edit leads: List<Lead>,
  edit pids: Set<Pid>,
  edit census: Census,
  parent: Traced?,
  children: List<Pid>?,
) {
  claim (old leads).is_prefix_of(leads)
  claim every pid in old pids { pids.has(pid) }
  claim every at in (old leads).size..leads.size {
    leads[at] is :listed(_, pid) and pids.has(pid) and not (old pids).has(pid)
  }

  claim if are_distinct(old leads) and are_listed_in(old leads, old pids) { are_distinct(leads) }

  if children is none { census.is_whole = false }
  for pid in children else [] {
    if pids.add(pid) { leads.push(:listed(parent, pid)) }
  }
}

// Updates or adds the member that a lead points to. A member that has hidden has no sighting.
fn Family.look(edit self, lead: Lead, edit census: Census) -> (Traced, Sighting?)? {
  proved require @can_follow(lead)
  claim (census.live, census.uncollected, census.depth)
    == old (census.live, census.uncollected, census.depth)
  claim census.births - old census.births == @offspring() - (old self).offspring()
  claim @differs_only_at(old self, lead, result?.0.id)
  claim if result is some((traced, some(seen))) and @status_of(traced.id) == :live {
    seen.state != :zombie and was_seen_as(traced.id, seen.state)
  }

  match lead {
    :known(traced) => match @inspect(traced) {
      :found(seen) => {
        @update(traced, seen, edit census)
        (traced, seen)
      }
      :hidden => (traced, none)
      :gone => {
        @mark(traced, :exited, edit census)
        none
      }
      :replaced => {
        @mark(traced, :exited, edit census)
        census.is_whole = false  // If its successor was in a list, it was taken for this member.
        none
      }
    }
    :listed(parent, pid) => match trace_child(parent, pid) {
      :traced(traced, seen) => {
        @add(traced, parent?.id, seen, edit census)
        @update(traced, seen, edit census)
        (traced, seen)
      }
      :lost => {
        census.saw_change = true
        none
      }
      :hidden => {
        census.hidden.push(pid)
        none
      }
    }
  }
}

fn trace_child(parent: Traced?, pid: Pid) -> Trace {
  claim if result is :traced(traced, seen) { traced.id.pid == pid and seen.id == traced.id }

  if parent is some(member) { member.child(pid) } else { trace.own_child(pid) }
}

fn Family.add(edit self, traced: Traced, parent: Id?, seen: Sighting, edit census: Census) {
  census.saw_change = true
  if @members.has(traced.id) { return }  // It only seemed to be gone, while it was another user's.
  is_command = traced.id.pid == @command
  if not is_command { census.births += 1 }
  if not is_command and parent is none { @orphans_born += 1 }

  var generation = if is_command { 1 } else { @oldest_generation + 1 }
  if parent is some(id) {
    @members[id].launched += 1
    generation = @members[id].generation + 1
  }

  @members[traced.id] = Member {
    traced,
    parent,
    generation,
    name: seen.name,
    is_fork: seen.is_fork,
    is_command,
  }
}

fn Family.update(edit self, traced: Traced, seen: Sighting, edit census: Census) {
  status: Status = if seen.state != :zombie {
    :live
  } else if seen.parent != Kernel.own_pid() {
    :uncollected
  } else if traced.id.pid == @command or Kernel.collect(traced.id.pid) is :collected {
    :exited  // Collecting an orphan is the watcher's job, so it's not held against the student.
  } else {
    :uncollected
  }

  @mark(traced, status, edit census)
  edit member = @members[traced.id]
  member.name = seen.name
  member.is_fork = seen.is_fork
  member.stack = seen.stack else member.stack
}

fn Family.mark(edit self, traced: Traced, status: Status, edit census: Census) {
  if replace(edit @members[traced.id].status, status) != status { census.saw_change = true }
}

// Keeps only the command, the members that are still there and their ancestors, so that memory
// doesn't grow with the length of the run.
fn Family.forget_the_gone(edit self) {
  claim every id, member in old @members { member.status == :exited or @members.get(id) == member }
  claim every id, member in @members { (old @members).get(id) == member }
  claim @count(:live) == (old self).count(:live)
  claim @count(:uncollected) == (old self).count(:uncollected)

  var kept = Set<Id>()
  for position in reverse 0..@members.size {
    invariant every done in position..@members.size {
      @members.value_at(done).status == :exited or kept.has(@members.key_at(done))
    }

    invariant every done in position..@members.size {
      if kept.has(@members.key_at(done)) and @members.value_at(done).parent is some(parent) {
        kept.has(parent)
      }
    }

    member = @members.value_at(position)
    if member.status != :exited or member.is_command or kept.has(member.traced.id) {
      kept.add(member.traced.id)
      if member.parent is some(parent) { kept.add(parent) }
    }
  }

  @members.retain((id, _) => kept.has(id))
}
