import ./family { Status }
import ./record { Origin }
import ./trees { Birth, Tree }

const crowded = Breach.too_high(:live, 201)
const deep = Breach.too_high(:depth, 33)
const littered = Breach.too_high(:uncollected, 61)

fn Tree.pattern(self, breach: Breach) -> Pattern? {
  diagnose(
    Record { entries: @entries, orphans_born: @entries.count(entry => entry.origin is :orphan) },
    breach,
  )
}

fn Tree.add_chain(
  edit self,
  programs: [Str],
  times: Int,
  is_fork: Bool = false,
) -> ignorable Origin {
  var parent = Origin.child(@entries.size - 1)
  for _ in 0..times {
    for program in programs { parent = @add(parent, program, :live, is_fork) }
  }

  parent
}

test "a script that calls itself is recursion, and not the shell in between" {
  var tree = Tree.of("sh -c")
  tree.add_chain(["again.py", "sh -c"], 16)
  expect tree.pattern(each(deep, crowded)) == :recursion("again.py", 16)
}

test "recursion that's wide and shallow isn't a loop, until it's 20 wide" {
  width = each(19, 40)
  var tree = Tree.of("run.sh")
  for _ in 0..width {
    child = tree.add(:child(0), "run.sh")
    for _ in 0..4 { tree.add(child, "run.sh") }
  }

  expect tree.pattern(crowded)
    == if width < 20 {
      Pattern.recursion("run.sh", 3)
    } else {
      :launching_loop(tree.entries[0], 40)
    }
}

test "a loop of subshells isn't recursion" {
  var tree = Tree.of("run.sh")
  for _ in 0..60 {
    tree.add(:child(0), "run.sh", is_fork: true)
    tree.add_chain(["run.sh"], 2, is_fork: true)
  }

  expect tree.pattern(crowded) is some(:launching_loop(Entry { pid: 100, .. }, 60))
}

test "forks that carry on their parent's loop are recursion" {
  var tree = Tree.of("bomb")
  for _ in 0..30 {
    child = tree.add(:child(0), "bomb", is_fork: true)
    for _ in 0..6 { tree.add(child, "bomb", is_fork: true) }
  }

  expect tree.pattern(:too_fast) == :recursion("bomb", 3)

  // As a crowd, they're a plain loop until one of them has 11 descendants.
  expect tree.pattern(crowded) == :launching_loop(tree.entries[0], 30)
  for _ in 0..5 { tree.add(:child(1), "bomb", is_fork: true) }
  expect tree.pattern(crowded) == :recursion("bomb", 3)

  // A loop of long pipelines has the same shape, until their stages start their programs.
  tree.add(:child(1), "grep")
  expect tree.pattern(crowded) is some(:launching_loop(Entry { pid: 100, .. }, 30))
}

type Descendants = List<Birth> where it.size <= 10
data Job { first: Birth, descendants: Descendants }

fn Tree.add_job(edit self, launcher: Origin, job: Job) {
  start = @entries.size
  status: Status = if job.first.status == :exited { :exited } else { :live }
  @add(launcher, job.first.program.name, status, job.first.is_fork)
  for older, birth in job.descendants {
    parent = start + older - (birth.parent else 0) % (older + 1)
    @add(:child(parent), birth.program.name, birth.status, birth.is_fork)
  }
}

test "20 small jobs with most of a crowd are a loop, whatever is in them or around them" (
  around: List<Birth>,
  jobs: [Job; 20],
  more_jobs: List<Job>,
  uncollected: u8,
) {
  var tree = Tree.grown(around, trunk: each(1, 6))
  at = tree.entries.size - 1
  for job in jobs { tree.add_job(:child(at), job) }
  for job in more_jobs { tree.add_job(:child(at), job) }
  for _ in 0..uncollected { tree.add(:child(at), "date", :uncollected) }
  (others, launched) = (tree.entries[..at + 1], tree.entries[at + 1..])
  if launched.count(entry => entry.status == :live) > others.count(entry => entry.status == :live) {
    expect tree.pattern(each(crowded, :too_long(:live, 101, 2s)))
      == :launching_loop(tree.entries[at], 20 + more_jobs.size)
  }
}

// Each job is a chain of 11 copies of the launcher.
fn loop_of_chains(jobs: Int) -> Tree {
  var tree = Tree.of("run.sh")
  for _ in 0..jobs {
    tree.add(:child(0), "run.sh")
    tree.add_chain(["run.sh"], 10)
  }

  tree
}

test "a plain loop needs 20 children that aren't uncollected, and explains only a crowd" {
  var tree = loop_of_chains(20)
  tree.entries[1].status = each(:live, :exited)
  expect tree.pattern(crowded) == :launching_loop(tree.entries[0], 20)
  expect tree.pattern(each(deep, :too_fast)) == :recursion("run.sh", 12)
  tree.entries[1].status = :uncollected
  expect tree.pattern(crowded) == :recursion("run.sh", 12)
}

test "no child of a plain loop has 11 descendants, of any status" {
  var tree = loop_of_chains(30)
  tree.add(:child(1), "date", each(Status.all))
  tree.entries[1].status = each(Status.all)
  expect tree.pattern(crowded) == :recursion("run.sh", 12)
}

test "a plain loop's descendants are more than half of the live processes" {
  var tree = loop_of_chains(20)
  tree.add(tree.add(:orphan, "make", :exited), "again.sh")
  tree.add_chain(["again.sh"], 217)
  expect tree.pattern(crowded) == :launching_loop(tree.entries[0], 20)
  tree.add_chain(["again.sh"], 1)
  expect tree.pattern(crowded) == :recursion("again.sh", 219)
}

test "a loop at the bottom of a modest recursion is a loop" {
  var tree = Tree.of("walk.sh")
  bottom = tree.add_chain(["walk.sh"], 6)
  for _ in 0..200 { tree.add(bottom, "convert") }
  expect tree.pattern(crowded) is some(:launching_loop(Entry { pid: 106, .. }, 200))
}

test "a loop that's over explains the birth rate, but not a crowd" {
  var tree = Tree.of("run.sh")
  tree.entries[0].launched = 2000
  tree.add_chain(["again.sh"], 10)
  expect tree.pattern(:too_fast) is some(:launching_loop(_, 2001))
  expect tree.pattern(crowded) == :recursion("again.sh", 10)
}

test "uncollected children are missing waits, unless recursion left one at each level" {
  var hoard = Tree.of("run.py"), chain = Tree.of("run.py"), parent = Origin.child(0)
  for _ in 0..61 {
    hoard.add(:child(0), "date", :uncollected)
    chain.add(parent, "date", :uncollected)
    parent = chain.add(parent, "run.py")
  }

  expect hoard.pattern(each(littered, :too_fast))
    is some(:missing_waits(some(Parents { worst: Entry { pid: 100, .. }, held: 61, .. }), 0))
  expect chain.pattern(littered) == :recursion("run.py", 62)
}

test "workers that never wait are missing waits, however many they are" {
  tree = Tree.pool(List.filled(each(1..=8), 21))
  expect tree.pattern(each(littered, :too_long(:uncollected, 31, 2s))) is some(:missing_waits(_, _))
}

// A chain of forks, with two finished forks at each level.
fn littered_chain(levels: Int) -> Tree {
  var tree = Tree.of("chain.py")
  tree.add_chain(["chain.py"], levels - 1, is_fork: true)
  for at in 0..2 * levels {
    tree.add(:child(at / 2), "chain.py", :uncollected, is_fork: true)
  }

  tree
}

test "it takes five levels to blame recursion for uncollected children, who aren't a level" {
  expect littered_chain(4).pattern(littered) is some(:missing_waits(_, _))
  expect littered_chain(5).pattern(littered) == :recursion("chain.py", 5)
}

test "an uncollected process in the middle of a chain is left out, and doesn't cut the chain" {
  var tree = littered_chain(6)
  tree.entries[2].status = :uncollected
  expect tree.pattern(littered) == :recursion("chain.py", 5)
  tree.entries[4].status = :uncollected
  expect tree.pattern(littered) is some(:missing_waits(_, _))
}

test "a parent needs more than half of the uncollected children to outweigh recursion" {
  var tree = littered_chain(5)
  for _ in 0..6 { tree.add(:child(4), "date", :uncollected) }
  expect tree.pattern(littered) == :recursion("chain.py", 5)
  tree.add(:child(4), "date", :uncollected)
  expect tree.pattern(littered) is some(:missing_waits(_, _))
}

test "orphans are a detaching loop, until they're seen to start copies" {
  var tree = Tree.of("bomb.sh", :exited)
  for _ in 0..200 { tree.add(:orphan, "bomb.sh", is_fork: true) }
  expect tree.pattern(crowded) == :detaching_loop("bomb.sh", 200)
  tree.add(:child(1), "bomb.sh", is_fork: true)
  expect tree.pattern(crowded) == :relay("bomb.sh")
}

test "under a live command, orphans with subshells are a relay unless a launcher was seen" {
  var tree = Tree.of("run.sh")
  for _ in 0..100 {
    tree.add(tree.add(:orphan, "run.sh", is_fork: true), "run.sh", is_fork: true)
  }

  expect tree.pattern(crowded) == :relay("run.sh")
  tree.entries[0].launched = 40
  expect tree.pattern(crowded) == :detaching_loop("run.sh", 100)
}

type Jobs = Int where 3 <= it <= 200

test "detached jobs that start no copies are a loop, however seldom its launcher was seen" (
  jobs: Jobs,
  launches_seen: u8,
  has_exited: Bool,
  have_children: Bool,
) {
  var tree = Tree.of(each("run.sh", "sh -c", "node -e"), if has_exited { :exited } else { :live })
  tree.entries[0].launched = launches_seen
  program = each("sleep", "sh -c", "node -e")
  for _ in 0..jobs {
    job = tree.add(:orphan, program)
    if have_children { tree.add(job, "cat") }
  }

  expect tree.pattern(each(crowded, :too_fast))
    is some(:detaching_loop(_, _) | :launching_loop(_, _))
}

test "a lone orphan after many births or generations is a relay" {
  var tree = Tree.of("sh -c")
  tree.add(:orphan, "relay.sh")
  tree.entries[1].generation = 33
  expect tree.pattern(each(deep, :too_fast)) == :relay("relay.sh")
}

fn copy_named(is_brief: Bool) -> Str {
  if is_brief { "sh" } else { "sh relay.sh" }
}

test "a script that restarts itself is recursion, whichever later copies were too brief to name" (
  are_brief: [Bool; 7],
) {
  levels = each(3..=8)
  var tree = Tree.of("sh relay.sh", :exited)
  for at in 1..levels {
    tree.add(:child(at - 1), copy_named(are_brief[at - 1]), :exited)
  }

  tree.add_chain(["sleep"], 1)
  expect tree.pattern(each(deep, crowded, :too_fast)) == :recursion("sh relay.sh", levels)
}

test "so is one whose copies were never seen with their parents" {
  var tree = Tree.of("sh relay.sh", :exited)
  for _ in 0..200 { tree.add(:orphan, "sleep") }
  tree.add(tree.add(:orphan, copy_named(each(true, false)), :exited), "sleep")
  expect tree.pattern(crowded) == :relay("sh relay.sh")
}

test "a brief script isn't taken for a copy of one that's still running" {
  var tree = Tree.of("sh main.sh")
  for _ in 0..200 { tree.add(:orphan, "sleep") }
  tree.add(tree.add(:orphan, "sh", :exited), "sleep")
  expect tree.pattern(crowded) == :detaching_loop("sleep", 201)
}

const again = "week3_assignment_again.sh"
const main_script = "week3_assignment_main.sh"
const worker = "week3_assignment_worker.sh"

test "a script with a long name is recursion, however many of its earlier copies have exited" {
  levels = each(3..=8)
  exited = each(0..levels)
  program = each(again, "countdown_timer")
  var tree = Tree.of(program)
  tree.add_chain([program], levels - 1)
  for at in 0..exited { tree.entries[at].status = :exited }
  tree.cut_unread_names()

  // One or two, above three live copies, can't be told from the launchers in the next test.
  left_out = if program == again and exited <= 2 and levels - exited >= 3 { exited } else { 0 }
  expect tree.pattern(each(deep, crowded, :too_fast)) == :recursion(program, levels - left_out)
}

test "a launcher that has exited isn't a level of a recursion whose name begins alike" {
  var tree = Tree.of(main_script, :exited)
  tree.add_chain([again], 6)
  tree.cut_unread_names()
  expect tree.pattern(deep) == :recursion(again, 6)
}

test "a relay with a long name is recursion, though no copy was seen with its parent" {
  var tree = Tree.of(again, :exited)
  for _ in 0..200 { tree.add(:orphan, "sleep") }
  if each(true, false) { tree.add(tree.add(:orphan, again, :exited), "sleep") }
  tree.add(:orphan, again)
  tree.cut_unread_names()
  expect tree.pattern(each(crowded, :too_fast)) == :relay(again)
}

test "the jobs of a loop that has exited aren't its copies because their names begin alike" (
  children: u8,
  orphans: Jobs,
) {
  var tree = Tree.of(main_script, :exited)
  for at in 0..orphans + children {
    tree.add(if at < orphans { :orphan } else { :child(0) }, worker)
    tree.add_chain(["week3_assignment_helper.sh", "week3_assignment_task.sh"], 1)
  }

  tree.cut_unread_names()
  expect tree.pattern(each(crowded, :too_fast))
    is some(:detaching_loop(_, _) | :launching_loop(_, _))
}

test "two levels that have exited are recursion if they branch alike, and otherwise a loop" {
  helpers = each(1, 10)
  var tree = Tree.of(main_script, :exited)
  for _ in 0..10 {
    job = tree.add(:child(0), worker, :exited)
    for _ in 0..helpers { tree.add(job, again) }
  }

  tree.cut_unread_names()
  expect tree.pattern(crowded)
    == if helpers == 10 {
      Pattern.recursion(again, 3)
    } else {
      :launching_loop(tree.entries[0], 10)
    }
}

test "a loop isn't a copy of the script that launched it because their names begin alike" {
  var tree = Tree.of(main_script, :exited)
  tree.add(:orphan, worker)
  tree.entries[1].launched = 40
  for _ in 0..200 { tree.add(:orphan, "sleep") }
  tree.cut_unread_names()
  expect tree.pattern(crowded) == :detaching_loop("sleep", 201)
}

test "a chain of different programs has no pattern" {
  var tree = Tree.of("make")
  tree.add_chain(["sh -c", "gcc", "cc1"], 1)
  expect tree.pattern(each(deep, crowded, :too_fast)) is none
}

test "a pattern only says what the record shows" (births: List<Birth>, breach: Breach) {
  tree = Tree.grown(births)
  match tree.pattern(breach) {
    some(:recursion(program, levels)) =>
      expect 3 <= levels <= tree.entries.count(entry => entry.program.text == program)
    some(:launching_loop(launcher, launched)) => expect 3 <= launched <= launcher.launched
    some(:missing_waits(some(parents), _)) => expect parents.held == tree.entries.count(
      entry => entry.origin == :child(parents.worst.pid - 100) and entry.status == :uncollected
    )
    some(:missing_waits(none, orphans)) => expect orphans > 0 and breach.count() == :uncollected
    some(:relay(program) | :detaching_loop(program, _)) =>
      expect tree.entries.any(entry => entry.origin is :orphan and entry.program.text == program)
    none => {}
  }
}
