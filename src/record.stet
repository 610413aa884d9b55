// The record of a frozen tree, from which the report is made.
import tasks
import ./family { Family, Member, Status }
import ./kernel { Id, Kernel, Pid }
import ./names { stem_of }
import ./program_name { ProgramName }

// The run isn't ended until it's recorded, so members that hang get only this long, in all.
const time_for_names = 3s

// Stopped members hardly ever hang, so they're still read after the others have used that up.
const extra_time_for_stopped = 1s
const extra_time_for_each = 1ms

// A `child` has its parent's position in the record. An `orphan`'s parent was never seen.
pub type Origin = command | orphan | child(Size)

pub data Entry {
  pid: Pid,
  origin: Origin,
  generation: Int,
  program: ProgramName,
  status: Status,
  is_fork: Bool,
  launched: Size,
}

pub data Record {
  entries: List<Entry>,    // A parent comes before its children.
  orphans_born: Size = 0,  // This includes those that are gone.
}

pub fn Record.of(family: Family) -> Record {
  claim result.is_of(family)

  deadline = Clock.monotonic() + time_for_names
  var entries = List<Entry>()
  for _, member in family.members {
    program = program_of(member, family, deadline)
    entries.push(Entry {
      pid: member.traced.id.pid,
      origin: origin_of(family, member),
      generation: member.generation,
      program: ProgramName(program else member.name, is_cut: program is none),
      status: member.status,
      is_fork: member.is_fork,
      launched: member.launched,
    })
  }

  complete_names_from_forks(edit entries)
  Record { entries, orphans_born: family.orphans_born }
}

// It has an entry for each member, in order, and no others.
pub spec fn Record.is_of(self, family: Family) -> Bool {
  @entries.size == family.members.size
    and every at, entry in @entries { entry.stands_for(family.members.value_at(at), family) }
}

spec fn Entry.stands_for(self, member: Member, family: Family) -> Bool {
  has_its_origin = match @origin {
    :command => member.parent is none and member.is_command
    :orphan => member.parent is none and not member.is_command
    :child(at) => member.parent is some(parent) and family.members.position(parent) == at
  }

  is_cut = @program.may_lack.ending
  has_its_origin
    and (@pid, @status, @generation) == (member.traced.id.pid, member.status, member.generation)
    and (@is_fork, @launched) == (member.is_fork, member.launched)
    and @program.text.starts_with(stem_of(member.name))
    and (names.may_be_cut(member.name) or (not is_cut and @program.text.starts_with(member.name)))
    and (not is_cut or @program.text == member.name)
}

fn origin_of(family: Family, member: Member) -> Origin {
  parent = member.parent else return if member.is_command { :command } else { :orphan }
  :child(family.members.position(parent) else panic("a family keeps its members' ancestors"))
}

// Returns none if the member's name may have been cut, and the rest can't be told.
fn program_of(member: Member, family: Family, deadline: MonotonicTime) -> Text? {
  claim if result is some(program) {
    names.is_name_for(program, member.name)
  } else {
    names.may_be_cut(member.name)
  }

  if not names.may_have_more(member.name) { return member.name }
  if read_name(member, family, deadline) is some(program) { return program }
  if family.known_names.program_of(member) is some(program) { return program }
  if names.may_be_cut(member.name) { none } else { member.name }
}

fn read_name(member: Member, family: Family, deadline: MonotonicTime) -> Text? {
  :found(seen) = member.traced.inspect() else return none
  extra_time = match seen.state {
    :stopped => extra_time_for_stopped + extra_time_for_each * family.members.size
    :running | :blocked if names.may_be_cut(member.name) => 0s
    :running | :blocked | :zombie => return none
  }

  limit = deadline - Clock.monotonic() + extra_time
  tasks.limit_waits(limit, () => names.read(seen.id.pid, member.name))
}

// A brief process may have finished before its name was read. But a fork runs the same file as
// its parent, so either one can tell us about the other.
fn complete_names_from_forks(edit entries: [Entry]) {
  claim only_completed_names(old entries, entries)

  for at in reverse 0..entries.size {
    if entries[at].is_fork and entries[at].origin is :child(parent) {
      complete_name(edit entries, at, parent)
    }
  }

  for at in 0..entries.size {
    if entries[at].is_fork and entries[at].origin is :child(parent) {
      complete_name(edit entries, parent, at)
    }
  }
}

fn complete_name(edit entries: [Entry], from: Size, to: Size) {
  claim only_completed_names(old entries, entries)

  if entries[to].program.may_be_short_for(entries[from].program.text) {
    entries[to].program = ProgramName(entries[from].program.text)
  }
}

spec fn only_completed_names(were: [Entry], entries: [Entry]) -> Bool {
  entries.size == were.size and every at, entry in entries {
    entry == were[at]
      or (entry == Entry { ..were[at], program: entry.program }
        and completes(entry.program, were[at].program))
  }
}

spec fn completes(whole: ProgramName, part: ProgramName) -> Bool {
  not whole.may_lack.ending
    and whole.text.starts_with(if part.may_lack.ending { stem_of(part.text) } else { part.text })
}
