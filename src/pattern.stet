// Works out which pattern caused a run's growth. Each pattern that the record shows is weighed by
// how many processes it accounts for, and the heaviest is the answer. But fixed rules come first:
// one says whether missing waits are to blame for uncollected children, and one finds a plain loop
// behind a crowd of live processes.
part pattern/counts, pattern/fixed_rules, pattern/guesses, pattern/suspects, proofs/pattern

import ./budget { Breach }
import ./record { Entry, Origin, Record }

pub type Pattern =
  | recursion(program: Text, levels: Int)
  // recursion in which each copy exits, so that the chain isn't there to see
  | relay(program: Text)
  | launching_loop(launcher: Entry, launched: Int)
  | detaching_loop(program: Text, launched: Int)
  // `orphans` counts the uncollected children that have no parent in the record
  | missing_waits(parents: Parents?, orphans: Int)

// The parent that has the most uncollected children, and the others that have any.
pub data Parents { worst: Entry, held: Int, others: Int, held_by_others: Int }

// Returns none if the record shows no pattern clearly.
pub fn diagnose(record: Record, breach: Breach) -> Pattern? {
  require every at, entry in record.entries {
    if entry.origin is :child(parent) { parent < at }
  }

  claim if breach.count() == :uncollected and total_uncollected(record.entries) > 0 {
    if is_spread_by_recursion(record.entries) {
      result is some(:recursion(_, _) | :relay(_))
    } else {
      result is some(:missing_waits(_, _))
    }
  }

  // Under any budget, missing waits account for every uncollected child.
  claim if result is some(:missing_waits(parents, orphans)) {
    counted(parents) + orphans == total_uncollected(record.entries)
      and are_parents_in(record.entries, parents)
  }

  claim if breach.count() == :live and has_plain_loop(record.entries) {
    result is some(found) and names_plain_loop(found, record.entries)
  }

  if breach.count() == :live and find_plain_loop(record.entries) is some(found) { return found }

  is_littered = breach.count() == :uncollected
  guessed = Record {
    ..record,
    entries: if is_littered { record.entries } else { with_brief_copies(record.entries) },
  }

  nested = nestings(guessed.entries, skips_uncollected: is_littered)
  parents = find_parents(record.entries)
  parentless =
    record.entries.count(entry => entry.status == :uncollected and entry.origin is not :child(_))
  missing_waits = Pattern.missing_waits(parents, parentless)
  if is_littered and are_waits_to_blame(record.entries, parents, nested) { return missing_waits }

  recursion = find_recursion(guessed.entries, nested, is_too_deep: breach.count() == :depth)
  orphans = find_among_orphans(guessed, breach, recursion)
  launcher = find_loop(record.entries, breach)

  // This weighs a little more than the loop that launched the same children.
  waits = parents.map(found => Suspect { pattern: missing_waits, weight: 3 * found.held })
  suspects: List<Suspect?> = match breach.count() {
    some(:depth | :uncollected) => [recursion, orphans]
    some(:live) | none => [waits, recursion, orphans, launcher]
  }

  suspects.filter_map(suspect => suspect).min_by(suspect => -suspect.weight)?.pattern
}
