// Why a walk down from the roots draws each branch once.
part of drawing

// Each branch is listed once, under its own origin, and nothing else is.
spec fn is_grouped(below: Map<Origin, List<Size>>, branches: [Branch]) -> Bool {
  every origin: Origin, at: Size {
    (below.get(origin) else []).count_of(at) == Int(branches.get(at)?.origin == origin)
  }
}

// The branch directly below `origin` that leads down to branch `at`, which may be `at` itself.
spec fn way_down(branches: [Branch], origin: Origin, at: Int) -> Int? {
  decreases at
  claim if result is some(child) { 0 <= child <= at and branches.get(child)?.origin == origin }

  branch = branches.get(at) else return none
  if branch.origin == origin { return at }
  if branch.origin is :child(above) and above < at {
    way_down(branches, origin, above)
  } else {
    none
  }
}

proof fn has_one_root(branches: [Branch], at: Int) {
  require is_tree(branches), 0 <= at < branches.size
  decreases at
  claim (way_down(branches, :command, at) is none) != (way_down(branches, :orphan, at) is none)

  if branches[at].origin is :child(above) { has_one_root(branches, above) }
}

spec fn is_under_one_of(children: [Size], branches: [Branch], origin: Origin, at: Int) -> Bool {
  children.count(child => way_down(branches, origin, at) == Int(child))
    == Int(way_down(branches, origin, at) is not none)
}

proof fn has_one_way_down(
  below: Map<Origin, List<Size>>,
  branches: [Branch],
  origin: Origin,
  at: Size,
) {
  require is_grouped(below, branches)
  claim is_under_one_of(below.get(origin) else [], branches, origin, at)

  children = below.get(origin) else []
  if way_down(branches, origin, at) is some(way) {
    prove children.count(child => way_down(branches, origin, at) == Int(child))
      == children.count_of(way)
  }
}

proof fn goes_through(branches: [Branch], origin: Origin, child: Size) {
  require is_tree(branches), branches.get(child)?.origin == origin
  claim every at in 0..branches.size { is_reached_through(branches, origin, child, at) }
}

spec fn is_reached_through(branches: [Branch], origin: Origin, child: Size, at: Int) -> Bool {
  (way_down(branches, origin, at) == Int(child))
    == (at == child or way_down(branches, :child(child), at) is not none)
}

proof fn adds_up(rows: [Row], branches: [Branch]) {
  require is_whole(rows), every at in 0..branches.size { times_drawn(rows, at) == 1 }
  decreases branches.size
  claim rows.sum(row => count_in(row, branches)) == branches.sum(branch => branch.tally.total())

  if branches.size > 0 {
    adds_up(rows, branches[..branches.size - 1])
    adds_last(rows, branches)
  }
}

proof fn adds_last(rows: [Row], branches: [Branch]) {
  require branches.size > 0
  claim rows.sum(row => count_in(row, branches))
    == rows.sum(row => count_in(row, branches[..branches.size - 1]))
      + times_drawn(rows, branches.size - 1) * branches[branches.size - 1].tally.total()
}
