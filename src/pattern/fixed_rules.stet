// The two rules that give a pattern outright, with no weighing. NOTES.md has them as rule 14, for a
// plain loop, and rule 7, for missing waits.
part of pattern

const fewest_plain_jobs = 20
const most_in_plain_job = 10  // descendants

const levels_that_excuse_waits = 5

// Many small jobs that have most of the live processes are a loop's, whatever is nested in them. No
// two processes can meet this, since one would be in the other's job, which wouldn't be small.
fn find_plain_loop(entries: [Entry]) -> Pattern? {
  require every at, entry in entries {
    if entry.origin is :child(parent) { parent < at }
  }

  claim if result is some(found) {
    names_plain_loop(found, entries)
  } else {
    not has_plain_loop(entries)
  }

  jobs = count_children(entries, child => child.status != :uncollected)
  descendants = count_descendants(entries, _ => true)
  live = count_descendants(entries, entry => entry.status == :live)
  all_live = entries.count(entry => entry.status == :live)
  for at, entry in entries {
    invariant every earlier in 0..at { not launches_the_crowd(entries, earlier) }

    if jobs[at] < fewest_plain_jobs or 2 * live[at] <= all_live { continue }
    if has_only_small_jobs(entries, descendants, at) { return :launching_loop(entry, jobs[at]) }
  }

  none
}

fn has_only_small_jobs(entries: [Entry], descendants: [Int], launcher: Size) -> Bool {
  for at, entry in entries {
    if entry.origin == :child(launcher) and descendants[at] > most_in_plain_job { return false }
  }

  true
}

// Uncollected children are only a side effect if they're spread over a tree with a deep recursion.
fn are_waits_to_blame(entries: [Entry], parents: Parents?, nested: [Nesting]) -> Bool {
  total = entries.count(entry => entry.status == :uncollected)
  one_holds_most = parents is some(found) and 2 * found.held > total
  total > 0 and (one_holds_most or nested.all(nesting => nesting.levels < levels_that_excuse_waits))
}
