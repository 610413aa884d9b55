// Works out which pattern caused a run's growth. The two rules in pattern/fixed_rules.stet come
// first. Where neither gives an answer, it's the heaviest suspect from pattern/suspects.stet.
part pattern/counts, pattern/fixed_rules, pattern/guesses, pattern/suspects, proofs/pattern

import ./budget { Breach }
import ./program_name { ProgramName }
import ./record { Entry, Origin, Record }

pub type Pattern =
  | recursion(program: Text, levels: Int)
  // recursion in which each copy exits, so that the chain isn't there to see
  | relay(program: Text)
  | launching_loop(launcher: Entry, launched: Int)
  | detaching_loop(program: Text, launched: Int)
  // `orphans` counts the uncollected children that have no parent in the record
  | missing_waits(parents: Parents?, orphans: Int)

// The parent that has the most uncollected children, and the others that have any.
pub data Parents { worst: Entry, held: Int, others: Int, held_by_others: Int }

// Returns none if the record shows no pattern clearly.
pub fn diagnose(record: Record, breach: Breach) -> Pattern? {
  require every at, entry in record.entries {
    if entry.origin is :child(parent) { parent < at }
  }

  claim if breach.count() == :uncollected and total_uncollected(record.entries) > 0 {
    if is_spread_by_recursion(record.entries) {
      result is some(:recursion(_, _) | :relay(_))
    } else {
      result is some(:missing_waits(_, _))
    }
  }

  // Under any budget, missing waits account for every uncollected child.
  claim if result is some(:missing_waits(parents, orphans)) {
    counted(parents) + orphans == total_uncollected(record.entries)
      and are_parents_in(record.entries, parents)
  }

  claim if breach.count() == :live and has_plain_loop(record.entries) {
    result is some(found) and names_plain_loop(found, record.entries)
  }

  match breach.count() {
    some(:uncollected) => diagnose_uncollected(record, breach)
    some(:live) => find_plain_loop(record.entries) else weigh_suspects(record, breach)
    some(:depth) | none => weigh_suspects(record, breach)
  }
}

// Rule 7 goes by the recorded names, so brief copies aren't guessed at here. Where it blames
// recursion, the suspects only decide which program to name, and whether it's a relay.
fn diagnose_uncollected(record: Record, breach: Breach) -> Pattern? {
  nested = nestings(record.entries, skips_uncollected: true)
  parents = find_parents(record.entries)
  if are_waits_to_blame(record.entries, parents, nested) {
    return :missing_waits(parents, count_uncollected_orphans(record.entries))
  }

  recursion = find_recursion(record.entries, nested, is_too_deep: false)
  heaviest([recursion, find_among_orphans(record, breach, recursion)])
}

fn weigh_suspects(record: Record, breach: Breach) -> Pattern? {
  // These two compare names, and an unread one would hide a copy from them, so they get guesses.
  guessed = Record { ..record, entries: guess_brief_scripts(record.entries) }
  is_too_deep = breach.count() == :depth
  nested = nestings(guessed.entries, skips_uncollected: false)
  recursion = find_recursion(guessed.entries, nested, is_too_deep)
  orphans = find_among_orphans(guessed, breach, recursion)
  if is_too_deep { return heaviest([recursion, orphans]) }

  // These two only count children, and point to a process, which has to keep its recorded name.
  waits = find_missing_waits(record.entries)
  launcher = find_loop(record.entries, breach)
  heaviest([waits, recursion, orphans, launcher])
}
