// Freezes a run and ends it. Nothing else sends a signal to a member.
import tasks
import ./family { Census, Family, note_visit, was_visited }
import ./kernel { Id, Kernel, Pid, Signal }
import ./record { Record }
import ./trace

const still_scans_needed = 3
const pause = 2ms  // A process needs a turn on a CPU before it acts on a signal.
const time_without_progress = 3s

// A large tree on a busy machine may take any time to deal with, so the watcher only gives up when
// the work that's left has stopped shrinking.
type Patience { least_left: Int = Int.max_value(), since: MonotonicTime }

fn Patience.new() -> Patience { Patience { since: Clock.monotonic() } }

fn Patience.has_run_out(edit self, left: Int) -> Bool {
  now = Clock.monotonic()
  if left < @least_left { self = Patience { least_left: left, since: now } }
  now - @since > time_without_progress
}

pub data Halt {
  held_still: Bool,
  record: Record,
  aftermath: Aftermath,
  command_had_ended: Bool = false,  // It ended by itself, before anything was killed.
}

pub fn halt(edit family: Family) -> Halt {
  // Nobody is killed until the tree has been frozen, and then recorded.
  claim before Record.of(_) { freeze returned _ }
  claim before Kernel.signal(_, signal) {
    if signal == :kill { Record.of returned _ }
  }

  claim before Kernel.signal_group(signal) {
    if signal == :kill { Record.of returned _ }
  }

  claim before Kernel.signal_orphans(signal) {
    if signal == :kill { Record.of returned _ }
  }

  // The record is of the family as the freeze left it.
  claim every freeze(frozen) returned _ { result.record.is_of(frozen) }

  claim last freeze returned held_still and result.held_still == held_still
  claim last Record.of returned record and result.record == record
  claim last end returned aftermath and result.aftermath == aftermath

  held_still = freeze(edit family)
  record = Record.of(family)
  command_had_ended = Kernel.has_command_ended()
  Halt { held_still, record, command_had_ended, aftermath: end(edit family) }
}

spec fn was_sent(id: Id, signal: Signal) -> Bool {
  any Kernel.signal(member, sent) returned _ { member.id == id and sent == signal }
}

spec fn were_all_sent(family: Family, signal: Signal) -> Bool {
  every id, member in family.members { member.status != :live or was_sent(id, signal) }
}

// Gets a head start on a scan, by signaling many members at once. The group's number is the run's
// only while somebody is in it, as the command is until it's collected. After that, it takes a
// stopped child to keep the number, so even a kill begins with a stop. With no such child, the
// watcher's orphans get the signal instead, in case they're hidden.
pub fn signal_group_or_orphans(family: Family, signal: Signal) {
  claim before Kernel.signal_group(_) {
    family.command is not none or last stop_a_child_in(family.group) returned true
  }

  is_group_ours = family.command is not none or stop_a_child_in(family.group)
  if is_group_ours { Kernel.signal_group(signal) } else { Kernel.signal_orphans(signal) }
}

// Returns true if a child of the watcher will now stay in the group. Nobody else can collect it,
// and the stop keeps it from leaving.
fn stop_a_child_in(group: Pid) -> Bool {
  claim if result {
    last trace.own_child returned :traced(child, _)
      and (last Kernel.signal(child, :stop) returned delivery and delivery != :refused)
      and (last Kernel.inspect returned :found(seen)
        and seen.id == child.id
        and seen.group == group)
  }

  :listed(pids) = Kernel.own_children() else return false
  for pid in pids {
    :traced(child, seen) = trace.own_child(pid) else continue
    if seen.group != group or Kernel.signal(child, :stop) == :refused { continue }
    if child.inspect() is :found(held) and held.group == group { return true }
  }

  false
}

// This is much quicker than a scan, and the scans that follow deal with any refusal. Children go
// first, since the kernel may wake stopped children when their parent dies.
fn signal_known(family: Family, signal: Signal) {
  claim were_all_sent(family, signal)

  for position in reverse 0..family.members.size {
    member = family.members.value_at(position)
    if member.status == :live { _ = Kernel.signal(member.traced, signal) }
  }
}

// Stops every member, until several scans in a row find no newcomer and nobody running. Returns
// false if it gives up on that. A stopped process keeps its place and its pid, whereas
// killing one only makes room for the others to grow.
pub fn freeze(edit family: Family) -> Bool {
  claim result == ends_with_still_scans(3)
  claim if result { family.were_all_seen_still() }
  claim were_all_sent(old family, :stop) and were_all_told_to_stop(family)

  signal_group_or_orphans(family, :stop)
  signal_known(family, :stop)
  var patience = Patience.new(), settled_scans = 0, still_scans = 0
  loop {
    invariant 0 <= still_scans < 3
    invariant ends_with_still_scans(still_scans) and not ends_with_still_scans(still_scans + 1)

    signal_group_or_orphans(family, :stop)
    (census, moving) = scan_and_stop(edit family)
    still_scans = if census.is_still() { still_scans + 1 } else { 0 }
    if still_scans == still_scans_needed { return true }

    // It's no use waiting if those who still run are those who refuse.
    settled_scans = if census.is_quiet() and moving == 0 { settled_scans + 1 } else { 0 }
    if settled_scans == still_scans_needed { return false }
    if settled_scans == 0 and patience.has_run_out(moving) { return false }
    if census.births == 0 { _ = tasks.sleep(pause) }
  }
}

// Also returns how many were running, and have yet to act on the stop.
fn scan_and_stop(edit family: Family) -> (Census, Int) {
  claim before note_visit(member, state, goes_on) {
    goes_on and (state == :stopped or was_sent(member.id, :stop))
  }

  claim were_all_told_to_stop(family)

  var moving = 0
  census = family.scan((member, state) => {
    // A blocked member stops before it runs again, and one that refuses never will.
    if state != :stopped and Kernel.signal(member, :stop) != :refused and state == :running {
      moving += 1
    }

    true
  })

  prove note_visit(goes_on: false) never called
  prove family.were_all_visited()
  prove every id: Id {
    not was_visited(id) or was_sent(id, :stop) or was_found_stopped(id)
  }

  (census, moving)
}

// A newcomer needs no stop of its own if it's found stopped, as by the signal to its group.
spec fn were_all_told_to_stop(family: Family) -> Bool {
  every id, member in family.members {
    member.status != :live or was_sent(id, :stop) or was_found_stopped(id)
  }
}

spec fn was_found_stopped(id: Id) -> Bool {
  any note_visit(member, state, _) returned _ { member.id == id and state == :stopped }
}

// Whether each of the latest scans read every list, and found no change and nobody running.
spec fn ends_with_still_scans(count: Int) -> Bool {
  scans = Family.scan.calls
  count <= scans.size and every at in 0..scans.size {
    at < scans.size - count
      or (scans[at].result is some(census)
        and census.is_whole
        and not census.saw_change
        and census.running == 0)
  }
}

pub type Survivor =
  | refused(pid: Pid, name: Text)
  | still_there(pid: Pid, name: Text)
  | hidden(pid: Pid)

pub fn Survivor.pid(self) -> Pid {
  match self {
    :refused(pid, _) | :still_there(pid, _) | :hidden(pid) => pid
  }
}

pub spec fn pid_of(survivor: Survivor) -> Pid {
  match survivor {
    :refused(pid, _) | :still_there(pid, _) | :hidden(pid) => pid
  }
}

spec fn is_named(survivors: [Survivor], pid: Pid) -> Bool {
  survivors.any(survivor => pid_of(survivor) == pid)
}

// `is_complete` is false if the last scan may have missed a survivor.
pub data Aftermath { survivors: List<Survivor> = [], is_complete: Bool = true }

pub fn Aftermath.is_clean(self) -> Bool { @survivors.is_empty() and @is_complete }

// Kills every member, until none is left or their number has stopped falling.
fn end(edit family: Family) -> Aftermath {
  claim were_all_sent(old family, :kill) and were_all_sent(family, :kill)
  claim every id, member in family.members {
    if member.status == :live { is_named(result.survivors, id.pid) }
  }

  claim last Family.scan returned census
    and result.is_complete == (census.is_whole and not census.saw_change)
    and every pid in census.hidden { is_named(result.survivors, pid) }

  // It leaves a survivor or a doubt only after waiting in vain.
  claim result.is_clean() or last Patience.has_run_out returned true

  signal_known(family, :kill)
  var patience = Patience.new()
  loop {
    signal_group_or_orphans(family, :kill)
    (census, refusers) = scan_and_kill(edit family)
    if census.is_over() or patience.has_run_out(census.live) {
      return Aftermath {
        survivors: survivors(family, refusers, census.hidden),
        is_complete: census.is_quiet(),
      }
    }

    if census.births == 0 { _ = tasks.sleep(pause) }
  }
}

// Also returns those who refused.
fn scan_and_kill(edit family: Family) -> (Census, Set<Id>) {
  claim before note_visit(member, _, goes_on) { goes_on and was_sent(member.id, :kill) }
  claim were_all_sent(family, :kill)

  var refusers = Set<Id>()
  census = family.scan((member, _) => {
    if Kernel.signal(member, :kill) == :refused { refusers.add(member.id) }
    true
  })

  prove note_visit(goes_on: false) never called
  prove family.were_all_visited()
  prove every id: Id { not was_visited(id) or was_sent(id, :kill) }
  (census, refusers)
}

fn survivors(family: Family, refusers: Set<Id>, hidden: [Pid]) -> List<Survivor> {
  claim every id, member in family.members {
    if member.status == :live { is_named(result, id.pid) }
  }

  claim every pid in hidden { is_named(result, pid) }

  var found = List<Survivor>()
  for id, member in family.members {
    if member.status != :live { continue }
    found.push(
      if refusers.has(id) {
        :refused(id.pid, member.name)
      } else {
        :still_there(id.pid, member.name)
      }
    )
  }

  for pid in hidden { found.push(:hidden(pid)) }
  found
}
