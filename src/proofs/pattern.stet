// The fixed rules as the claims state them. These spell out their own numbers and share no helper
// with the code, so that one slip can't change both.
part of pattern

spec fn has_plain_loop(entries: [Entry]) -> Bool {
  any at in 0..entries.size { launches_the_crowd(entries, at) }
}

spec fn names_plain_loop(found: Pattern, entries: [Entry]) -> Bool {
  :launching_loop(launcher, launched) = found else return false
  any at in 0..entries.size {
    launches_the_crowd(entries, at) and launcher == entries[at] and launched == jobs_of(entries, at)
  }
}

// It has 20 children, none has over 10 descendants, and most live processes descend from it.
spec fn launches_the_crowd(entries: [Entry], at: Int) -> Bool {
  jobs_of(entries, at) >= 20
    and (every child, entry in entries {
      if entry.origin is :child(parent) and parent == at {
        entries.count(other => descends(entries, other.origin, child)) <= 10
      }
    })
    and 2 * entries.count(entry => descends(entries, entry.origin, at) and entry.status == :live)
      > entries.count(entry => entry.status == :live)
}

spec fn jobs_of(entries: [Entry], parent: Int) -> Int {
  entries.count(
    entry => entry.origin is :child(at) and at == parent and entry.status != :uncollected
  )
}

spec fn descends(entries: [Entry], origin: Origin, ancestor: Int) -> Bool {
  origin is :child(parent) and is_at_or_below(entries, parent, ancestor)
}

spec fn is_at_or_below(entries: [Entry], at: Int, ancestor: Int) -> Bool {
  claim if result { ancestor <= at }
  decreases at

  if at == ancestor { return true }
  entry = entries.get(at) else return false
  entry.origin is :child(parent) and parent < at and is_at_or_below(entries, parent, ancestor)
}

spec fn total_uncollected(entries: [Entry]) -> Int {
  entries.count(entry => entry.status == :uncollected)
}

spec fn held_by(entries: [Entry], parent: Int) -> Int {
  entries.count(
    entry => entry.origin is :child(at) and at == parent and entry.status == :uncollected
  )
}

spec fn counted(parents: Parents?) -> Int {
  if parents is some(found) { found.held + found.held_by_others } else { 0 }
}

// The parent that's named has the most, and is the earliest that has so many.
spec fn are_parents_in(entries: [Entry], parents: Parents?) -> Bool {
  found = parents else return every at in 0..entries.size { held_by(entries, at) == 0 }
  any at in 0..entries.size {
    found.worst == entries[at]
      and found.held == held_by(entries, at)
      and (every earlier in 0..at { held_by(entries, earlier) < found.held })
      and (every other in 0..entries.size { held_by(entries, other) <= found.held })
  }
}

// No parent has over half of the uncollected children, and some program is nested five levels deep.
spec fn is_spread_by_recursion(entries: [Entry]) -> Bool {
  (every at in 0..entries.size { 2 * held_by(entries, at) <= total_uncollected(entries) })
    and any at in 0..entries.size { copies_from(entries, at, entries[at].program.text) >= 5 }
}

spec fn has_levels_of(nested: [Nesting], entries: [Entry]) -> Bool {
  nested.size <= entries.size and every at, nesting in nested {
    nesting.levels == copies_from(entries, at, entries[at].program.text)
  }
}

// How many of this process and its ancestors run the program, leaving out the uncollected ones.
spec fn copies_from(entries: [Entry], at: Int, program: Text) -> Int {
  decreases at

  entry = entries.get(at) else return 0
  own = Int(entry.program.text == program and entry.status != :uncollected)
  if entry.origin is :child(parent) and parent < at {
    own + copies_from(entries, parent, program)
  } else {
    own
  }
}
