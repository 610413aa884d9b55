// Counts the copies above each recorded process, and the children and descendants below it.
part of pattern

// How many processes in one line of descent run the same program, and how many started it afresh.
data Nesting { levels: Int = 0, starts: Int = 0 }

fn nestings(entries: [Entry], skips_uncollected: Bool) -> List<Nesting> {
  require every at, entry in entries {
    if entry.origin is :child(parent) { parent < at }
  }

  claim if skips_uncollected {
    result.size == entries.size and has_levels_of(result, entries)
  }

  var found = List<Nesting>()
  for done, entry in entries {
    invariant found.size == done
    invariant if skips_uncollected { has_levels_of(found, entries) }

    var above = entry.origin
    while above is :child(at) and entries[at].program.text != entry.program.text {
      invariant if above is :child(next) { next < done }
      invariant copies_from(entries, done, entry.program.text)
        == Int(entry.status != :uncollected)
          + if above is :child(next) { copies_from(entries, next, entry.program.text) } else { 0 }

      above = entries[at].origin
    }

    outer = if above is :child(at) { found[at] } else { Nesting {} }
    if skips_uncollected and entry.status == :uncollected {
      found.push(outer)
      continue
    }

    found.push(Nesting {
      levels: outer.levels + 1,
      starts: outer.starts + if entry.is_fork { 0 } else { 1 },
    })
  }

  found
}

fn count_children(entries: [Entry], counts: fn(Entry) -> Bool) -> List<Int> {
  claim result.size == entries.size
  claim result.sum() == entries.count(entry => entry.origin is :child(_) and counts(entry))
  claim every parent, count in result {
    count == entries.count(entry => entry.origin is :child(at) and at == parent and counts(entry))
  }

  var children = List.filled(entries.size, 0)
  for entry in entries {
    if entry.origin is :child(parent) and counts(entry) { children[parent] += 1 }
  }

  children
}

fn count_descendants(entries: [Entry], counts: fn(Entry) -> Bool) -> List<Int> {
  require every at, entry in entries {
    if entry.origin is :child(parent) { parent < at }
  }

  claim result.size == entries.size
  claim every at, count in result {
    count == entries.count(entry => descends(entries, entry.origin, at) and counts(entry))
  }

  var descendants = List.filled(entries.size, 0)
  for entry in entries {
    if counts(entry) { count_in_ancestors(edit descendants, entries, entry.origin) }
  }

  descendants
}

fn count_in_ancestors(edit counts: [Int], entries: [Entry], origin: Origin) {
  proved require counts.size == entries.size and every at, entry in entries {
    if entry.origin is :child(parent) { parent < at }
  }

  claim every at, count in counts {
    count == (old counts)[at] + Int(descends(entries, origin, at))
  }

  var above = origin
  while above is :child(parent) {
    invariant every at, count in counts {
      count + Int(descends(entries, above, at))
        == (old counts)[at] + Int(descends(entries, origin, at))
    }

    counts[parent] += 1
    above = entries[parent].origin
  }
}

// Returns none if no parent has an uncollected child.
fn find_parents(entries: [Entry]) -> Parents? {
  claim counted(result)
    == entries.count(entry => entry.origin is :child(_) and entry.status == :uncollected)
  claim are_parents_in(entries, result)

  held = count_children(entries, child => child.status == :uncollected)
  at = try held.find_max_by(count => count)
  if held[at] == 0 { return none }
  Parents {
    worst: entries[at],
    held: held[at],
    others: held.count(count => count > 0) - 1,
    held_by_others: held.sum() - held[at],
  }
}

fn count_uncollected_orphans(entries: [Entry]) -> Int {
  entries.count(entry => entry.status == :uncollected and entry.origin is not :child(_))
}
