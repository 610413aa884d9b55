// Finds the patterns that a record suggests, and weighs each by how many processes it accounts for.
part of pattern

// An ordinary shell script nests a few forks of itself, for pipelines and $(…), so it takes more of
// those to show recursion than it takes fresh starts of the program.
const recursive_starts = 3
const recursive_forks = 5

// Forks that carry on their parent's loop of forks make a tree that's wide before it's deep. A
// brood is more forks from one parent than a usual pipeline has.
const brood_size = 4
const recursive_broods = 3

const fewest_launches = 3
const fewest_launches_of_helpers = 10  // A loop that makes a flood of orphans is seen this often.
const flood_of_orphans = 500
const relay_generation = 5  // An orphan this deep is likelier to be a relay's than a loop's.

data Suspect { pattern: Pattern, weight: Int }

// The earliest wins a tie.
fn heaviest(suspects: [Suspect?]) -> Pattern? {
  suspects.filter_map(suspect => suspect).min_by(suspect => -suspect.weight)?.pattern
}

fn Nesting.is_recursive(self, fewest_levels: Int) -> Bool {
  @starts >= recursive_starts or @levels >= fewest_levels
}

fn find_recursion(entries: [Entry], nested: [Nesting], is_too_deep: Bool) -> Suspect? {
  claim if result is some(suspect) {
    suspect.pattern is :recursion(_, _)
  } else {
    every nesting in nested { nesting.levels < 5 }
  }

  fewest_levels = if is_too_deep or has_breeding_forks(entries) {
    recursive_starts
  } else {
    recursive_forks
  }

  all_copies = guess_cut_levels(entries, nested, fewest_levels)
  var candidates = List<Size>()
  for at, nesting in all_copies {
    if nesting.is_recursive(fewest_levels) { candidates.push(at) }
  }

  // The `sh -c` that a call of system() puts between two copies isn't the culprit.
  culprit =
    try candidates.min_by(at => (entries[at].program.is_shell_command, -all_copies[at].levels))
  Suspect {
    pattern: :recursion(entries[culprit].program.text, all_copies[culprit].levels),
    weight: all_copies.count(nesting => nesting.levels > 1),
  }
}

fn has_breeding_forks(entries: [Entry]) -> Bool {
  forks = count_children(entries, child => child.is_fork)
  var broods = 0
  for at, entry in entries {
    // If forks are starting other programs, a brood is just a long pipeline that's about to.
    if not entry.is_fork and entry.origin is :child(parent) and entries[parent].is_fork {
      return false
    }

    if entry.is_fork and forks[at] >= brood_size { broods += 1 }
  }

  broods >= recursive_broods
}

// A launcher weighs double, since it explains its children better than their being nested does.
fn find_loop(entries: [Entry], breach: Breach) -> Suspect? {
  // Children that are long gone count toward the birth rate, but don't explain a crowd.
  launches = if breach is :too_fast {
    entries.map(entry => Int(entry.launched))
  } else {
    count_children(entries, child => child.status != :uncollected)
  }

  at = try launches.find_min_by(count => -count)
  if launches[at] < fewest_launches { return none }
  Suspect { pattern: :launching_loop(entries[at], launches[at]), weight: 2 * launches[at] }
}

// This weighs a little more than the loop that launched the same children.
fn find_missing_waits(entries: [Entry]) -> Suspect? {
  parents = try find_parents(entries)
  Suspect {
    pattern: :missing_waits(parents, count_uncollected_orphans(entries)),
    weight: 3 * parents.held,
  }
}

// Orphans come from a relay or from a loop that detaches what it launches.
fn find_among_orphans(record: Record, breach: Breach, recursion: Suspect?) -> Suspect? {
  claim if result is some(suspect) {
    suspect.pattern is :relay(_)
      or (suspect.pattern is :detaching_loop(_, _) and breach.count() != :uncollected)
  }

  var orphans = Map<Text, Int>()
  for entry in record.entries {
    if entry.origin is :orphan { orphans.increment(entry.program.text) }
  }

  commonest = try orphans.entry_list().min_by(orphan => -orphan.value)
  weight: Int = if breach is :too_fast { record.orphans_born } else { orphans.values().sum() }
  if recursion?.pattern is some(:recursion(program, _))
      and record.entries.any(
        entry => entry.origin is :orphan
          and (entry.program.text == program or may_be_finished_copy(entry, program))
      ) {
    return Suspect { pattern: :relay(program), weight }
  }

  has_launcher = record.entries.any(entry => entry.launched >= fewest_launches_of_helpers)
  if self_starting_orphan(record.entries, has_launcher) is some(program) {
    return Suspect { pattern: :relay(program), weight }
  }

  // A loop wouldn't get deeper. It would have a launcher, though that may go unseen while it makes
  // a small crowd.
  is_small_crowd =
    orphans.values().sum() >= fewest_launches and record.orphans_born < flood_of_orphans
  is_deep =
    record.entries.any(entry => entry.origin is :orphan and entry.generation >= relay_generation)
  may_be_loop = has_launcher or (is_small_crowd and not is_deep)
  if (breach is :too_fast and not may_be_loop) or (breach.count() == :depth and is_deep) {
    return Suspect { pattern: :relay(commonest.key), weight }
  }

  if weight < fewest_launches or breach.count() is some(:depth | :uncollected) { return none }
  Suspect { pattern: :detaching_loop(commonest.key, weight), weight }
}

// Looks for an orphan that is a fresh start of the command, or has started a copy of itself. A mere
// fork doesn't count while the command may be running a loop, whose workers may have subshells.
fn self_starting_orphan(entries: [Entry], has_launcher: Bool) -> Text? {
  command = try entries.first_where(entry => entry.origin is :command)
  var starts = Map<Text, Int>()
  for entry in entries {
    if not entry.is_fork { starts.increment(entry.program.text) }
  }

  found = entries.filter(entry => match entry.origin {
    :command => false
    :orphan => is_fresh_start_of(entry, command, starts)
    :child(at) => entries[at].origin is :orphan
      and if entry.is_fork {
        entries[at].program.text == entry.program.text
          and (command.status == :exited or not has_launcher)
      } else {
        is_fresh_start_of(entry, entries[at], starts)
      }
  })

  found.min_by(entry => entry.program.may_lack.ending)?.program.text
}

// Two starts of `sh -c` have the same name, but nothing shows that they run the same code.
fn is_fresh_start_of(entry: Entry, original: Entry, starts: Map<Text, Int>) -> Bool {
  if entry.is_fork or entry.program.runs_inline_code { return false }
  entry.program.text == original.program.text
    or (may_be_finished_copy(original, entry.program.text)
      and not fits_a_loop(entry, starts[entry.program.text]))
}

// Whether it looks like a loop's launcher, or like one of a crowd of jobs.
fn fits_a_loop(entry: Entry, starts: Int) -> Bool {
  entry.launched >= fewest_launches_of_helpers
    or (starts >= fewest_launches and entry.generation < relay_generation)
}
