// Works out which pattern caused a run's growth. Each pattern that the record shows is weighed by
// how many processes it accounts for, and the heaviest is the answer. But fixed rules come first:
// one says whether missing waits are to blame for uncollected children, and one finds a plain loop
// behind a crowd of live processes.
import ./budget { Breach }
import ./record { Entry, Origin, Record }

pub type Pattern =
  | recursion(program: Text, levels: Int)
  // recursion in which each copy exits, so that the chain isn't there to see
  | relay(program: Text)
  | launching_loop(launcher: Entry, launched: Int)
  | detaching_loop(program: Text, launched: Int)
  // `orphans` counts the uncollected children that have no parent in the record
  | missing_waits(parents: Parents?, orphans: Int)

// The parent that has the most uncollected children, and the others that have any.
pub data Parents { worst: Entry, held: Int, others: Int, held_by_others: Int }

// An ordinary shell script nests a few forks of itself, for pipelines and $(…), so it takes more of
// those to show recursion than it takes fresh starts of the program.
const recursive_starts = 3
const recursive_forks = 5

// Forks that carry on their parent's loop of forks make a tree that's wide before it's deep. A
// brood is more forks from one parent than a usual pipeline has.
const brood_size = 4
const recursive_broods = 3

const fewest_launches = 3
const fewest_launches_of_helpers = 10  // A loop that makes a flood of orphans is seen this often.
const flood_of_orphans = 500

const fewest_plain_jobs = 20
const most_in_plain_job = 10  // descendants

data Suspect { pattern: Pattern, weight: Int }

// Returns none if the record shows no pattern clearly.
pub fn diagnose(record: Record, breach: Breach) -> Pattern? {
  require every at, entry in record.entries {
    if entry.origin is :child(parent) { parent < at }
  }

  claim if breach.count() == :uncollected and total_uncollected(record.entries) > 0 {
    if is_spread_by_recursion(record.entries) {
      result is some(:recursion(_, _) | :relay(_))
    } else {
      result is some(:missing_waits(_, _))
    }
  }

  // Under any budget, missing waits account for every uncollected child.
  claim if result is some(:missing_waits(parents, orphans)) {
    counted(parents) + orphans == total_uncollected(record.entries)
      and are_parents_in(record.entries, parents)
  }

  claim if breach.count() == :live and has_plain_loop(record.entries) {
    result is some(found) and names_plain_loop(found, record.entries)
  }

  if breach.count() == :live and find_plain_loop(record.entries) is some(found) { return found }

  is_littered = breach.count() == :uncollected
  guessed = Record {
    ..record,
    entries: if is_littered { record.entries } else { with_brief_copies(record.entries) },
  }

  nested = nestings(guessed.entries, skips_uncollected: is_littered)
  parents = find_parents(record.entries)
  parentless =
    record.entries.count(entry => entry.status == :uncollected and entry.origin is not :child(_))
  missing_waits = Pattern.missing_waits(parents, parentless)
  if is_littered and are_waits_to_blame(record.entries, parents, nested) { return missing_waits }

  recursion = find_recursion(guessed.entries, nested, is_too_deep: breach.count() == :depth)
  orphans = find_among_orphans(guessed, breach, recursion)
  launcher = find_loop(record.entries, breach)

  // This weighs a little more than the loop that launched the same children.
  waits = parents.map(found => Suspect { pattern: missing_waits, weight: 3 * found.held })
  suspects: List<Suspect?> = match breach.count() {
    some(:depth | :uncollected) => [recursion, orphans]
    some(:live) | none => [waits, recursion, orphans, launcher]
  }

  suspects.filter_map(suspect => suspect).min_by(suspect => -suspect.weight)?.pattern
}

// A script that restarts itself may have copies too brief for their script to be read. So such a
// process is taken to run the last finished script that was given to its interpreter.
fn with_brief_copies(entries: [Entry]) -> List<Entry> {
  var guessed = copy entries, last_given = Map<Text, Text>()
  for edit entry in guessed {
    if entry.status == :live { continue }
    (interpreter, script) = entry.interpreter_and_script() else continue
    if script is none {
      if last_given.get(interpreter) is some(program) { entry.program = program }
    } else if not entry.is_fork and not entry.runs_inline_code() {
      last_given[interpreter] = entry.program
    }
  }

  guessed
}

// How many processes in one line of descent run the same program, and how many started it afresh.
data Nesting { levels: Int = 0, starts: Int = 0 }

fn Nesting.is_recursive(self, fewest_levels: Int) -> Bool {
  @starts >= recursive_starts or @levels >= fewest_levels
}

fn nestings(entries: [Entry], skips_uncollected: Bool) -> List<Nesting> {
  require every at, entry in entries {
    if entry.origin is :child(parent) { parent < at }
  }

  claim if skips_uncollected {
    result.size == entries.size and has_levels_of(result, entries)
  }

  var found = List<Nesting>()
  for done, entry in entries {
    invariant found.size == done
    invariant if skips_uncollected { has_levels_of(found, entries) }

    var above = entry.origin
    while above is :child(at) and entries[at].program != entry.program {
      invariant if above is :child(next) { next < done }
      invariant copies_from(entries, done, entry.program)
        == Int(entry.status != :uncollected)
          + if above is :child(next) { copies_from(entries, next, entry.program) } else { 0 }

      above = entries[at].origin
    }

    outer = if above is :child(at) { found[at] } else { Nesting {} }
    if skips_uncollected and entry.status == :uncollected {
      found.push(outer)
      continue
    }

    found.push(Nesting {
      levels: outer.levels + 1,
      starts: outer.starts + if entry.is_fork { 0 } else { 1 },
    })
  }

  found
}

fn find_recursion(entries: [Entry], nested: [Nesting], is_too_deep: Bool) -> Suspect? {
  claim if result is some(suspect) {
    suspect.pattern is :recursion(_, _)
  } else {
    every nesting in nested { nesting.levels < 5 }
  }

  fewest_levels = if is_too_deep or has_breeding_forks(entries) {
    recursive_starts
  } else {
    recursive_forks
  }

  all_copies = with_finished_copies(entries, nested, fewest_levels)
  var candidates = List<(Str, Int)>()
  for at, nesting in all_copies {
    if nesting.is_recursive(fewest_levels) {
      candidates.push((entries[at].program, nesting.levels))
    }
  }

  // The `sh -c` that a call of system() puts between two copies isn't the culprit.
  (program, levels) = try candidates.min_by(((name, depth)) => (name.ends_with("sh -c"), -depth))
  Suspect {
    pattern: :recursion(program, levels),
    weight: all_copies.count(nesting => nesting.levels > 1),
  }
}

// A script with a long name that starts itself and exits has ancestors whose names were cut. They
// count as copies if that makes a recursion, unless they're few and may only have launched it.
fn with_finished_copies(entries: [Entry], nested: [Nesting], fewest_levels: Int) -> List<Nesting> {
  claim result.size == nested.size
  claim every at, nesting in result { nesting == nested[at] or nesting.is_recursive(fewest_levels) }

  var recursive = Set<Text>()
  for at, nesting in nested {
    if nesting.is_recursive(fewest_levels) { recursive.add(entries[at].program) }
  }

  var found = copy nested
  for at, known in nested {
    above = finished_copy_above(entries, at) else continue
    finished = nested[above]
    may_be_launchers = recursive.has(entries[at].program) or is_a_loops_job(entries, above)
    if may_be_launchers and not finished.is_recursive(fewest_levels) { continue }
    both = Nesting {
      levels: known.levels + finished.levels,
      starts: known.starts + finished.starts,
    }

    if both.is_recursive(fewest_levels) { found[at] = both }
  }

  found
}

// A copy of its parent would have launched about as many as its parent did.
fn is_a_loops_job(entries: [Entry], at: Size) -> Bool {
  entries[at].origin is :child(parent)
    and entries[parent].launched > fewest_launches * entries[at].launched
}

// Looks no higher than a live ancestor that runs another program.
fn finished_copy_above(entries: [Entry], start: Size) -> Size? {
  entry = entries[start]
  var above = entry.origin
  while above is :child(at) {
    if may_be_finished_copy(entries[at], entry.program) { return at }
    if entries[at].status == :live and entries[at].program != entry.program { break }
    above = entries[at].origin
  }

  none
}

fn may_be_finished_copy(entry: Entry, program: Str) -> Bool {
  entry.status != :live and entry.may_be_short_for(program)
}

fn has_breeding_forks(entries: [Entry]) -> Bool {
  forks = count_children(entries, child => child.is_fork)
  var broods = 0
  for at, entry in entries {
    // If forks are starting other programs, a brood is just a long pipeline that's about to.
    if not entry.is_fork and entry.origin is :child(parent) and entries[parent].is_fork {
      return false
    }

    if entry.is_fork and forks[at] >= brood_size { broods += 1 }
  }

  broods >= recursive_broods
}

// Many small jobs that have most of the live processes are a loop's, whatever is nested in them. No
// two processes can meet this, since one would be in the other's job, which wouldn't be small.
fn find_plain_loop(entries: [Entry]) -> Pattern? {
  require every at, entry in entries {
    if entry.origin is :child(parent) { parent < at }
  }

  claim if result is some(found) {
    names_plain_loop(found, entries)
  } else {
    not has_plain_loop(entries)
  }

  jobs = count_children(entries, child => child.status != :uncollected)
  descendants = count_descendants(entries, _ => true)
  live = count_descendants(entries, entry => entry.status == :live)
  all_live = entries.count(entry => entry.status == :live)
  for at, entry in entries {
    invariant every earlier in 0..at { not launches_the_crowd(entries, earlier) }

    if jobs[at] < fewest_plain_jobs or 2 * live[at] <= all_live { continue }
    if has_only_small_jobs(entries, descendants, at) { return :launching_loop(entry, jobs[at]) }
  }

  none
}

fn has_only_small_jobs(entries: [Entry], descendants: [Int], launcher: Size) -> Bool {
  for at, entry in entries {
    if entry.origin == :child(launcher) and descendants[at] > most_in_plain_job { return false }
  }

  true
}

// A launcher weighs double, since it explains its children better than their being nested does.
fn find_loop(entries: [Entry], breach: Breach) -> Suspect? {
  // Children that are long gone count toward the birth rate, but don't explain a crowd.
  launches = if breach is :too_fast {
    entries.map(entry => Int(entry.launched))
  } else {
    count_children(entries, child => child.status != :uncollected)
  }

  at = try launches.find_min_by(count => -count)
  if launches[at] < fewest_launches { return none }
  Suspect { pattern: :launching_loop(entries[at], launches[at]), weight: 2 * launches[at] }
}

// Returns none if no parent has an uncollected child.
fn find_parents(entries: [Entry]) -> Parents? {
  claim counted(result)
    == entries.count(entry => entry.origin is :child(_) and entry.status == :uncollected)
  claim are_parents_in(entries, result)

  held = count_children(entries, child => child.status == :uncollected)
  at = try held.find_max_by(count => count)
  if held[at] == 0 { return none }
  Parents {
    worst: entries[at],
    held: held[at],
    others: held.count(count => count > 0) - 1,
    held_by_others: held.sum() - held[at],
  }
}

// Uncollected children are only a side effect if they're spread over a tree with a deep recursion.
fn are_waits_to_blame(entries: [Entry], parents: Parents?, nested: [Nesting]) -> Bool {
  total = entries.count(entry => entry.status == :uncollected)
  one_holds_most = parents is some(found) and 2 * found.held > total
  total > 0 and (one_holds_most or nested.all(nesting => nesting.levels < recursive_forks))
}

fn count_children(entries: [Entry], counts: fn(Entry) -> Bool) -> List<Int> {
  claim result.size == entries.size
  claim result.sum() == entries.count(entry => entry.origin is :child(_) and counts(entry))
  claim every parent, count in result {
    count == entries.count(entry => entry.origin is :child(at) and at == parent and counts(entry))
  }

  var children = List.filled(entries.size, 0)
  for entry in entries {
    if entry.origin is :child(parent) and counts(entry) { children[parent] += 1 }
  }

  children
}

fn count_descendants(entries: [Entry], counts: fn(Entry) -> Bool) -> List<Int> {
  require every at, entry in entries {
    if entry.origin is :child(parent) { parent < at }
  }

  claim result.size == entries.size
  claim every at, count in result {
    count == entries.count(entry => descends(entries, entry.origin, at) and counts(entry))
  }

  var descendants = List.filled(entries.size, 0)
  for entry in entries {
    if counts(entry) { count_in_ancestors(edit descendants, entries, entry.origin) }
  }

  descendants
}

fn count_in_ancestors(edit counts: [Int], entries: [Entry], origin: Origin) {
  proved require counts.size == entries.size and every at, entry in entries {
    if entry.origin is :child(parent) { parent < at }
  }

  claim every at, count in counts {
    count == (old counts)[at] + Int(descends(entries, origin, at))
  }

  var above = origin
  while above is :child(parent) {
    invariant every at, count in counts {
      count + Int(descends(entries, above, at))
        == (old counts)[at] + Int(descends(entries, origin, at))
    }

    counts[parent] += 1
    above = entries[parent].origin
  }
}

// Orphans come from a relay or from a loop that detaches what it launches.
fn find_among_orphans(record: Record, breach: Breach, recursion: Suspect?) -> Suspect? {
  claim if result is some(suspect) {
    suspect.pattern is :relay(_)
      or (suspect.pattern is :detaching_loop(_, _) and breach.count() != :uncollected)
  }

  var orphans = Map<Text, Int>()
  for entry in record.entries {
    if entry.origin is :orphan { orphans.increment(entry.program) }
  }

  commonest = try orphans.entry_list().min_by(orphan => -orphan.value)
  weight: Int = if breach is :too_fast { record.orphans_born } else { orphans.values().sum() }
  if recursion?.pattern is some(:recursion(program, _))
      and record.entries.any(
        entry => entry.origin is :orphan
          and (entry.program == program or may_be_finished_copy(entry, program))
      ) {
    return Suspect { pattern: :relay(program), weight }
  }

  has_launcher = record.entries.any(entry => entry.launched >= fewest_launches_of_helpers)
  if self_starting_orphan(record.entries, has_launcher) is some(program) {
    return Suspect { pattern: :relay(program), weight }
  }

  // A loop wouldn't get deeper. It would have a launcher, though that may go unseen while it makes
  // a small crowd.
  is_small_crowd =
    orphans.values().sum() >= fewest_launches and record.orphans_born < flood_of_orphans
  is_deep =
    record.entries.any(entry => entry.origin is :orphan and entry.generation >= recursive_forks)
  may_be_loop = has_launcher or (is_small_crowd and not is_deep)
  if (breach is :too_fast and not may_be_loop) or (breach.count() == :depth and is_deep) {
    return Suspect { pattern: :relay(commonest.key), weight }
  }

  if weight < fewest_launches or breach.count() is some(:depth | :uncollected) { return none }
  Suspect { pattern: :detaching_loop(commonest.key, weight), weight }
}

// Looks for an orphan that is a fresh start of the command, or has started a copy of itself. A mere
// fork doesn't count while the command may be running a loop, whose workers may have subshells.
fn self_starting_orphan(entries: [Entry], has_launcher: Bool) -> Text? {
  command = try entries.first_where(entry => entry.origin is :command)
  var starts = Map<Text, Int>()
  for entry in entries {
    if not entry.is_fork { starts.increment(entry.program) }
  }

  found = entries.filter(entry => match entry.origin {
    :command => false
    :orphan => is_fresh_start_of(entry, command, starts)
    :child(at) => entries[at].origin is :orphan
      and if entry.is_fork {
        entries[at].program == entry.program and (command.status == :exited or not has_launcher)
      } else {
        is_fresh_start_of(entry, entries[at], starts)
      }
  })

  found.min_by(entry => entry.is_cut)?.program
}

// Two starts of `sh -c` have the same name, but nothing shows that they run the same code.
fn is_fresh_start_of(entry: Entry, original: Entry, starts: Map<Text, Int>) -> Bool {
  if entry.is_fork or entry.runs_inline_code() { return false }
  entry.program == original.program
    or (may_be_finished_copy(original, entry.program)
      and not fits_a_loop(entry, starts[entry.program]))
}

// Whether it looks like a loop's launcher, or like one of a crowd of jobs.
fn fits_a_loop(entry: Entry, starts: Int) -> Bool {
  entry.launched >= fewest_launches_of_helpers
    or (starts >= fewest_launches and entry.generation < recursive_forks)
}

spec fn has_plain_loop(entries: [Entry]) -> Bool {
  any at in 0..entries.size { launches_the_crowd(entries, at) }
}

spec fn names_plain_loop(found: Pattern, entries: [Entry]) -> Bool {
  :launching_loop(launcher, launched) = found else return false
  any at in 0..entries.size {
    launches_the_crowd(entries, at) and launcher == entries[at] and launched == jobs_of(entries, at)
  }
}

// It has 20 children, none has over 10 descendants, and most live processes descend from it.
spec fn launches_the_crowd(entries: [Entry], at: Int) -> Bool {
  jobs_of(entries, at) >= 20
    and (every child, entry in entries {
      if entry.origin is :child(parent) and parent == at {
        entries.count(other => descends(entries, other.origin, child)) <= 10
      }
    })
    and 2 * entries.count(entry => descends(entries, entry.origin, at) and entry.status == :live)
      > entries.count(entry => entry.status == :live)
}

spec fn jobs_of(entries: [Entry], parent: Int) -> Int {
  entries.count(
    entry => entry.origin is :child(at) and at == parent and entry.status != :uncollected
  )
}

spec fn descends(entries: [Entry], origin: Origin, ancestor: Int) -> Bool {
  origin is :child(parent) and is_at_or_below(entries, parent, ancestor)
}

spec fn is_at_or_below(entries: [Entry], at: Int, ancestor: Int) -> Bool {
  claim if result { ancestor <= at }
  decreases at

  if at == ancestor { return true }
  entry = entries.get(at) else return false
  entry.origin is :child(parent) and parent < at and is_at_or_below(entries, parent, ancestor)
}

spec fn total_uncollected(entries: [Entry]) -> Int {
  entries.count(entry => entry.status == :uncollected)
}

spec fn held_by(entries: [Entry], parent: Int) -> Int {
  entries.count(
    entry => entry.origin is :child(at) and at == parent and entry.status == :uncollected
  )
}

spec fn counted(parents: Parents?) -> Int {
  if parents is some(found) { found.held + found.held_by_others } else { 0 }
}

// The parent that's named has the most, and is the earliest that has so many.
spec fn are_parents_in(entries: [Entry], parents: Parents?) -> Bool {
  found = parents else return every at in 0..entries.size { held_by(entries, at) == 0 }
  any at in 0..entries.size {
    found.worst == entries[at]
      and found.held == held_by(entries, at)
      and (every earlier in 0..at { held_by(entries, earlier) < found.held })
      and (every other in 0..entries.size { held_by(entries, other) <= found.held })
  }
}

// No parent has over half of the uncollected children, and some program is nested five levels deep.
spec fn is_spread_by_recursion(entries: [Entry]) -> Bool {
  (every at in 0..entries.size { 2 * held_by(entries, at) <= total_uncollected(entries) })
    and any at in 0..entries.size { copies_from(entries, at, entries[at].program) >= 5 }
}

spec fn has_levels_of(nested: [Nesting], entries: [Entry]) -> Bool {
  nested.size <= entries.size and every at, nesting in nested {
    nesting.levels == copies_from(entries, at, entries[at].program)
  }
}

// How many of this process and its ancestors run the program, leaving out the uncollected ones.
spec fn copies_from(entries: [Entry], at: Int, program: Text) -> Int {
  decreases at

  entry = entries.get(at) else return 0
  own = Int(entry.program == program and entry.status != :uncollected)
  if entry.origin is :child(parent) and parent < at {
    own + copies_from(entries, parent, program)
  } else {
    own
  }
}
