// Works out which pattern caused a run's growth. Each pattern that the record shows is weighed by
// how many processes it accounts for, and the heaviest is the answer.
import ./budget { Breach }
import ./record { Entry, Record }

pub type Pattern =
  | recursion(program: Text, levels: Int)
  // recursion in which each copy exits, so that the chain isn't there to see
  | relay(program: Text)
  | launching_loop(launcher: Entry, launched: Int)
  | detaching_loop(program: Text, launched: Int)
  | missing_waits(parent: Entry, uncollected: Int)

// An ordinary shell script nests a few forks of itself, for pipelines and $(…), so it takes more of
// those to show recursion than it takes fresh starts of the program.
const recursive_starts = 3
const recursive_forks = 5

// Forks that carry on their parent's loop of forks make a tree that's wide before it's deep. A
// brood is more forks from one parent than a usual pipeline has.
const brood_size = 4
const recursive_broods = 3

const fewest_launches = 3
const fewest_launches_of_helpers = 10  // A loop that makes a flood of orphans is seen this often.

data Suspect { pattern: Pattern, weight: Int }

// Returns none if the record shows no pattern clearly.
pub fn diagnose(record: Record, breach: Breach) -> Pattern? {
  require every at, entry in record.entries {
    if entry.origin is :child(parent) { parent < at }
  }

  claim if breach.count() == :uncollected and total_uncollected(record.entries) > 0 {
    if is_spread_by_recursion(record.entries) {
      result is some(:recursion(_, _) | :relay(_))
    } else {
      result is some(:missing_waits(_, _))
    }
  }

  // Under any budget, missing waits account for every uncollected child.
  claim if result is some(:missing_waits(_, counted)) {
    counted == total_uncollected(record.entries)
  }

  recursion = find_recursion(record.entries, is_too_deep: breach.count() == :depth)
  orphans = find_among_orphans(record, breach, recursion)
  launcher = find_loop(record.entries, breach)
  waits = find_missing_waits(record.entries)
  suspects: List<Suspect?> = match breach.count() {
    some(:depth) => [recursion, orphans]
    // If no parent holds most of them, they're a side effect of something that made many parents.
    some(:uncollected) if holds_most(waits, record.entries) => [waits]
    some(:uncollected) => [waits, recursion, orphans]
    some(:live) | none => [waits, recursion, orphans, launcher]
  }

  suspects.filter_map(suspect => suspect).min_by(suspect => -suspect.weight)?.pattern
}

// How many processes in one line of descent run the same program, and how many started it afresh.
data Nesting { levels: Int = 0, starts: Int = 0 }

fn nestings(entries: [Entry]) -> List<Nesting> {
  var found = List<Nesting>()
  for entry in entries {
    var above = entry.origin
    while above is :child(at) and entries[at].program != entry.program {
      above = entries[at].origin
    }

    outer = if above is :child(at) { found[at] } else { Nesting {} }
    found.push(Nesting {
      levels: outer.levels + 1,
      starts: outer.starts + if entry.is_fork { 0 } else { 1 },
    })
  }

  found
}

fn find_recursion(entries: [Entry], is_too_deep: Bool) -> Suspect? {
  nested = nestings(entries)
  fewest_levels = if is_too_deep or has_breeding_forks(entries) {
    recursive_starts
  } else {
    recursive_forks
  }

  var candidates = List<(Str, Int)>()
  for at, nesting in nested {
    if nesting.starts >= recursive_starts or nesting.levels >= fewest_levels {
      candidates.push((entries[at].program, nesting.levels))
    }
  }

  // The `sh -c` that a call of system() puts between two copies isn't the culprit.
  (program, levels) = try candidates.min_by(((name, depth)) => (name.ends_with("sh -c"), -depth))
  Suspect {
    pattern: :recursion(program, levels),
    weight: nested.count(nesting => nesting.levels > 1),
  }
}

fn has_breeding_forks(entries: [Entry]) -> Bool {
  forks = count_children(entries, child => child.is_fork)
  var broods = 0
  for at, entry in entries {
    // If forks are starting other programs, a brood is just a long pipeline that's about to.
    if not entry.is_fork and entry.origin is :child(parent) and entries[parent].is_fork {
      return false
    }

    if entry.is_fork and forks[at] >= brood_size { broods += 1 }
  }

  broods >= recursive_broods
}

// A launcher weighs double, since it explains its children better than their being nested does.
fn find_loop(entries: [Entry], breach: Breach) -> Suspect? {
  // Children that are long gone count toward the birth rate, but don't explain a crowd.
  launches = if breach is :too_fast {
    entries.map(entry => Int(entry.launched))
  } else {
    count_children(entries, child => child.status != :uncollected)
  }

  at = try launches.find_min_by(count => -count)
  if launches[at] < fewest_launches { return none }
  Suspect { pattern: :launching_loop(entries[at], launches[at]), weight: 2 * launches[at] }
}

// This weighs a little more than the loop that launched the same children.
fn find_missing_waits(entries: [Entry]) -> Suspect? {
  uncollected = count_children(entries, child => child.status == :uncollected)
  at = try uncollected.find_min_by(count => -count)
  if uncollected[at] == 0 { return none }
  Suspect { pattern: :missing_waits(entries[at], uncollected[at]), weight: 3 * uncollected[at] }
}

fn holds_most(waits: Suspect?, entries: [Entry]) -> Bool {
  waits?.pattern is some(:missing_waits(_, held))
    and 2 * held > entries.count(entry => entry.status == :uncollected)
}

fn count_children(entries: [Entry], counts: fn(Entry) -> Bool) -> List<Int> {
  var children = List.filled(entries.size, 0)
  for entry in entries {
    if entry.origin is :child(parent) and counts(entry) { children[parent] += 1 }
  }

  children
}

// Orphans come from a relay or from a loop that detaches what it launches.
fn find_among_orphans(record: Record, breach: Breach, recursion: Suspect?) -> Suspect? {
  var orphans = Map<Text, Int>()
  for entry in record.entries {
    if entry.origin is :orphan { orphans.increment(entry.program) }
  }

  commonest = try orphans.entry_list().min_by(orphan => -orphan.value)
  weight: Int = if breach is :too_fast { record.orphans_born } else { orphans.values().sum() }
  if recursion?.pattern is some(:recursion(program, _)) and orphans.has(program) {
    return Suspect { pattern: :relay(program), weight }
  }

  has_launcher = record.entries.any(entry => entry.launched >= fewest_launches_of_helpers)
  if self_starting_orphan(record.entries, has_launcher) is some(program) {
    return Suspect { pattern: :relay(program), weight }
  }

  // A loop would have a launcher, and wouldn't get deeper.
  is_deep =
    record.entries.any(entry => entry.origin is :orphan and entry.generation >= recursive_forks)
  if (breach is :too_fast and not has_launcher) or (breach.count() == :depth and is_deep) {
    return Suspect { pattern: :relay(commonest.key), weight }
  }

  if weight < fewest_launches or breach.count() is some(:depth | :uncollected) { return none }
  Suspect { pattern: :detaching_loop(commonest.key, weight), weight }
}

// Looks for an orphan that is a fresh start of the command, or has started a copy of itself. A mere
// fork doesn't count while the command may be running a loop, whose workers may have subshells.
fn self_starting_orphan(entries: [Entry], has_launcher: Bool) -> Text? {
  command = try entries.first_where(entry => entry.origin is :command)
  found = try entries.first_where(entry => match entry.origin {
    :command => false
    :orphan => not entry.is_fork and entry.program == command.program
    :child(at) => entries[at].origin is :orphan
      and entries[at].program == entry.program
      and (not entry.is_fork or command.status == :exited or not has_launcher)
  })

  found.program
}

spec fn total_uncollected(entries: [Entry]) -> Int {
  entries.count(entry => entry.status == :uncollected)
}

spec fn held_by(entries: [Entry], parent: Int) -> Int {
  entries.count(
    entry => entry.origin is :child(at) and at == parent and entry.status == :uncollected
  )
}

// No parent has over half of the uncollected children, and some program is nested five levels deep.
spec fn is_spread_by_recursion(entries: [Entry]) -> Bool {
  (every at in 0..entries.size { 2 * held_by(entries, at) <= total_uncollected(entries) })
    and any at in 0..entries.size { copies_from(entries, at, entries[at].program) >= 5 }
}

// How many of this process and its ancestors run the program, leaving out the uncollected ones.
spec fn copies_from(entries: [Entry], at: Int, program: Text) -> Int {
  entry = entries.get(at) else return 0
  own = Int(entry.program == program and entry.status != :uncollected)
  if entry.origin is :child(parent) and parent < at {
    own + copies_from(entries, parent, program)
  } else {
    own
  }
}
