// A process that has finished has no command line left, so names are read while the run goes on.
// A read can hang, so little time is spent on them between any two samples.
import tasks
import ./family { Member }
import ./kernel { Id, Sighting }
import ./names { is_name_for }

// Not every start of another program shows, so a name is read again well within half a second.
const interval = 200ms

const time_for_one = 20ms
const time_for_round = 10ms
const time_for_each_member = 100us  // Unknown names get longer where a scan takes longer too.
const rest_after_hang = 180ms

// What a sighting shows of the program that a process runs. Starting another nearly always changes
// it.
data Signs { name: Text, is_fork: Bool, stack: Int? }

fn Signs.of(member: Member) -> Signs {
  Signs { name: member.name, is_fork: member.is_fork, stack: member.stack }
}

fn Signs.fit(self, seen: Sighting) -> Bool {
  seen.name == @name and seen.is_fork == @is_fork and (seen.stack is none or seen.stack == @stack)
}

type Reading { signs: Signs, due: MonotonicTime, pause: Duration = interval, program: Text? = none }
  claim if @program is some(program) { is_name_for(program, @signs.name) }

pub type KnownNames { readings: Map<Id, Reading> = Map(), hung_at: MonotonicTime? = none }

pub fn KnownNames.new() -> KnownNames { KnownNames {} }

// Returns none if its name hasn't been read since it was seen to start its last program.
pub fn KnownNames.program_of(self, member: Member) -> Text? {
  claim if result is some(program) { is_name_for(program, member.name) }

  reading = try @readings.get(member.traced.id)
  if reading.signs == Signs.of(member) { reading.program } else { none }
}

// Reads the names that are due, the unknown ones first, for as long as a round may last.
pub fn KnownNames.read_round(edit self, members: Map<Id, Member>) {
  began = Clock.monotonic()
  if @hung_at is some(then) and began - then < rest_after_hang { return }
  @note_new_programs(members, began)
  var due = List<Id>()
  for id, reading in @readings {
    if reading.due <= began and members[id].status == :live { due.push(id) }
  }

  due.sort_by(id => (@readings[id].program is not none, @readings[id].due - began))
  for id in due {
    extra_time = if @readings[id].program is none {
      time_for_each_member * members.size
    } else {
      0s
    }

    if Clock.monotonic() - began >= time_for_round + extra_time { return }
    if not @readings[id].renew(members[id]) {
      @hung_at = Clock.monotonic()
      return
    }
  }
}

fn KnownNames.note_new_programs(edit self, members: Map<Id, Member>, now: MonotonicTime) {
  @readings.retain(
    (id, reading) => members.get(id) is some(member) and Signs.of(member) == reading.signs
  )
  for id, member in members {
    if member.status != :live or @readings.has(id) or not names.may_have_more(member.name) {
      continue
    }

    // A young fork is about to start another program, or can be given its parent's name.
    due = if member.is_fork { now + interval } else { now }
    @readings[id] = Reading { signs: Signs.of(member), due }
  }
}

// Returns false if the read hung. That leaves a thread waiting, so it's tried ever less often.
fn Reading.renew(edit self, member: Member) -> Bool {
  answer = tasks.within(time_for_one, () => names.read(member.traced.id.pid, @signs.name))
  @pause = if answer is :whole(_) { interval } else { @pause * 2 }
  @due = Clock.monotonic() + @pause
  :whole(found) = answer else return false

  // The pid may have been another's by then, or the process may have started another program.
  if found is some(program) and member.traced.inspect() is :found(seen) and @signs.fit(seen) {
    @program = program
  }

  true
}
