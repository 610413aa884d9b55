// Folds a recorded tree into a few branches, and counts each process in exactly one of them.
//
// Siblings that run the same program share a branch, and so do their children in turn. A program
// that's nested in itself gets a branch for each of its first two levels, and all the deeper copies
// join the second, even if other programs come between them.
import ./family { Status }
import ./kernel { Pid }
import ./record { Entry, Origin }

pub data Tally { live: Size = 0, uncollected: Size = 0, exited: Size = 0 }

pub fn Tally.total(self) -> Int { @live + @uncollected + @exited }

pub fn Tally.add(edit self, status: Status) {
  match status {
    :live => @live += 1
    :uncollected => @uncollected += 1
    :exited => @exited += 1
  }
}

pub fn Tally.of(entries: [Entry]) -> Tally {
  claim result.total() == entries.size
  claim every status: Status {
    part(result, status) == entries.count(entry => entry.status == status)
  }

  var tally = Tally {}
  for entry in entries { tally.add(entry.status) }
  tally
}

pub data Branch {
  origin: Origin,  // A `child` has the position of the branch above it, which is an earlier one.
  program: Text,
  first_pid: Pid,
  first_generation: Int,
  last_generation: Int,
  is_nested: Bool = false,  // Some of these descend from others of them.
  tally: Tally = Tally {},
}

pub fn fold(entries: [Entry]) -> List<Branch> {
  claim result.sum(branch => branch.tally.total()) == entries.size

  // Nor is any process counted under another program's name, or with another status.
  claim every program: Text, status: Status {
    counted(result, program, status) == recorded(entries, program, status)
  }

  claim is_tree(result)

  var branches = List<Branch>(), branch_of = List<Size>(), known = Map<(Origin, Text), Size>()
  for done, entry in entries {
    invariant is_tree(branches) and every at in branch_of { at < branches.size }
    invariant every key, at in known { at < branches.size and branches[at].program == key.1 }
    invariant every program: Text, status: Status {
      counted(branches, program, status) == recorded(entries[..done], program, status)
    }

    origin: Origin = if entry.origin is :child(parent) {
      :child(branch_of[parent])
    } else {
      entry.origin
    }

    outer = enclosing_branch(branches, origin, entry.program.text)
    at = outer else known.get_or_insert((origin, entry.program.text), branches.size)
    if at == branches.size { branches.push(Branch.starting_with(entry, origin)) }
    branches[at].add(entry, is_nested: outer is not none)
    branch_of.push(at)
  }

  branches
}

fn Branch.starting_with(entry: Entry, origin: Origin) -> Branch {
  Branch {
    origin,
    program: entry.program.text,
    first_pid: entry.pid,
    first_generation: entry.generation,
    last_generation: entry.generation,
  }
}

fn Branch.add(edit self, entry: Entry, is_nested: Bool) {
  @tally.add(entry.status)
  @first_generation = min(@first_generation, entry.generation)
  @last_generation = max(@last_generation, entry.generation)
  @is_nested = @is_nested or is_nested
}

// If two of the branches from `origin` upward run this program, returns the nearer.
fn enclosing_branch(branches: [Branch], origin: Origin, program: Str) -> Size? {
  claim if result is some(at) { at < branches.size and branches[at].program == program }

  var above = origin, nearest: Size? = none
  while above is :child(at) {
    if branches[at].program == program {
      if nearest is not none { return nearest }
      nearest = at
    }

    above = branches[at].origin
  }

  none
}

pub spec fn is_tree(branches: [Branch]) -> Bool {
  every at, branch in branches {
    if branch.origin is :child(above) { above < at }
  }
}

spec fn recorded(entries: [Entry], program: Text, status: Status) -> Int {
  entries.count(entry => entry.program.text == program and entry.status == status)
}

spec fn counted(branches: [Branch], program: Text, status: Status) -> Int {
  branches.sum(branch => if branch.program == program { part(branch.tally, status) } else { 0 })
}

spec fn part(tally: Tally, status: Status) -> Int {
  match status {
    :live => tally.live
    :uncollected => tally.uncollected
    :exited => tally.exited
  }
}
