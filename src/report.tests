import ./fixtures { small_budgets }
import ./record { Origin, Record }
import ./trees { Birth, Tree }

fn report(
  reason: watch.Reason,
  aftermath: Aftermath = Aftermath {},
  held_still: Bool = true,
) -> List<Text> {
  Tree.of("run.sh").report(reason, none, aftermath, held_still)
}

// The paragraph of the report that begins with the pattern.
fn explanation(tree: Tree, breach: Breach) -> List<Text> {
  orphans_born = tree.entries.count(entry => entry.origin is :orphan)
  record = Record { entries: tree.entries, orphans_born }
  whole = lines(
    small_budgets,
    Alarm { reason: :broke(breach), at: 1.5s },
    Halt { held_still: true, record, aftermath: Aftermath {} },
  )

  start = whole.find_where(line => line.starts_with("Pattern: ")) else panic("it has no pattern")
  whole[start..whole.size - 2]
}

test "a whole report" {
  expect report(:interrupted(:int)).join("\n") == """
    forkwatch: stopped the run after 1.50s.
    The watcher received SIGINT. No budget was broken.

      1  run.sh, pid 100
      ─
      1  recorded: 1 live

    Every process of the run has ended.
    """
}

test "a time limit is reported with its option, and with no pattern" {
  out_of_time = report(:overran(:time(500ms)))
  lingered = report(:overran(:linger(200ms)))
  expect out_of_time[1] == "It ran out of time. --max-time is 500ms."
  expect lingered[1] == "The command exited, but left processes running. --linger is 200ms."
  expect each(out_of_time, lingered)[2..] == report(:interrupted(:int))[2..]
}

test "a breach names its option and its allowance" {
  expect describe_breach(small_budgets, :too_high(:depth, 7))
    == "It reached 7 generations. --max-depth is 3, and a burst may reach 6."
  expect describe_breach(small_budgets, :too_long(:uncollected, 3, 1.02s))
    == "It had 3 uncollected children, and had been over budget for 1.02s. --max-uncollected is 2, and a burst may last 1s."
  expect describe_breach(small_budgets, :too_fast)
    == "It started processes too fast. --max-rate is 10 a second, and a burst may add 20."
}

test "each pattern is explained" {
  entry = Tree.of("run.sh").entries[0]
  expect explain(:recursion("run.sh", 32), :too_fast)[..2]
    == ["Pattern: recursion", "  run.sh starts itself, and was nested 32 levels deep."]
  expect explain(:relay("run.sh"), :too_fast)[0] == "Pattern: recursion"
  expect explain(:launching_loop(entry, 1200), :too_fast)[..2]
    == ["Pattern: launching loop", "  run.sh (pid 100) was seen to launch 1,200 processes."]
  expect explain(:detaching_loop("sleep", 200), :too_fast)[0] == "Pattern: launching loop"
  parents = Parents { worst: entry, held: 61, others: 0, held_by_others: 0 }
  expect explain(:missing_waits(parents, 0), :too_fast)[..2] == [
    "Pattern: missing waits",
    "  run.sh (pid 100) had 61 finished children that it hadn't waited for.",
  ]
  expect report(:broke(:too_fast)).has("Pattern: unclear")
}

const littered = Breach.too_high(:uncollected, 5)

test "missing waits name the parent that has the most, and count the other parents" {
  expect explanation(Tree.pool([15, 20]), littered) == [
    "Pattern: missing waits",
    "  pool.py (pid 102) had 20 finished children that it hadn't waited for.",
    "  1 other parent had 15 more.",
    "  A finished child stays as a zombie until its parent calls wait, waitpid or join.",
  ]

  expect explanation(Tree.pool([11, 12, 0, 10]), littered)[2] == "  2 other parents had 21 more."
  expect explanation(Tree.pool([0, 20]), littered).size == 3
  expect explanation(Tree.pool([1200, 1200]), littered)[1..3] == [
    "  pool.py (pid 101) had 1,200 finished children that it hadn't waited for.",
    "  1 other parent had 1,200 more.",
  ]
}

// The watcher can't collect a finished orphan while a debugger holds it.
test "missing waits count the uncollected children whose parents weren't seen" {
  var pool = Tree.pool([2, 1]), alone = Tree.of("debug.py")
  for _ in 0..5 {
    pool.add(:orphan, "job", :uncollected)
    alone.add(:orphan, "job", :uncollected)
  }

  orphans = "  Nobody had waited for 5 finished children with no recorded parent."
  expect explanation(alone, littered)[..2] == ["Pattern: missing waits", orphans]
  expect explanation(pool, littered)[1..4] == [
    "  pool.py (pid 101) had 2 finished children that it hadn't waited for.",
    "  1 other parent had 1 more.",
    orphans,
  ]
}

// How many uncollected children each process has.
fn Tree.held(self) -> List<Int> {
  List.filled_by(@entries.size, at => {
    @entries.count(entry => entry.origin == :child(at) and entry.status == :uncollected)
  })
}

// The most copies of one program in any line of descent, leaving out the uncollected ones.
fn Tree.deepest_nesting(self) -> Int {
  var descents = List<List<Text>>(), deepest = 0
  for entry in @entries {
    var descent: List<Text> = if entry.origin is :child(at) { descents[at] } else { [] }
    if entry.status != :uncollected { descent.push(entry.program.text) }
    deepest = max(deepest, descent.count(program => program == entry.program.text))
    descents.push(descent)
  }

  deepest
}

test "uncollected children are explained by their rule, however they're spread" (
  births: List<Birth>,
) {
  tree = Tree.grown(births, trunk: each(1..=5))
  total = tree.entries.count(entry => entry.status == :uncollected)
  if total == 0 { return }
  heading = explanation(tree, each(littered, :too_long(:uncollected, 3, 2s)))[0]
  if tree.held().all(held => 2 * held <= total) and tree.deepest_nesting() >= 5 {
    expect heading == "Pattern: recursion"
  } else {
    expect heading == "Pattern: missing waits"
  }
}

// The number before "finished" or "more", if the line has one.
fn children_counted(line: Str) -> Int? {
  words = line.words().list()
  at = try words.find_where(word => word is "finished" | "more.")
  words[at - 1].replace(",", "").to_int()
}

test "the children that missing waits count add up to the record's" (births: List<Birth>) {
  tree = Tree.grown(births)
  text = explanation(tree, each(littered, :too_high(:live, 9), :too_fast))
  if text[0] != "Pattern: missing waits" { return }
  expect text.filter_map(line => children_counted(line)).sum()
    == tree.entries.count(entry => entry.status == :uncollected)

  held = tree.held()
  parents = held.count(count => count > 0)
  if parents > 0 and held.find_where(count => count == held.max()) is some(first) {
    expect text[1].contains("(pid {100 + first}) had {held[first]} finished")
  }

  if parents > 1 {
    expect text[2].starts_with("  {parents - 1} other parent")
  } else {
    expect not text.any(line => line.contains("other parent"))
  }
}

const start_fewer =
  "  Check that the loop ends. If it does, start fewer commands in it, or raise --max-rate."

test "a loop that waits for every child isn't told to wait" {
  var tree = Tree.of("bash -c")
  tree.add(:child(0), "expr")
  tree.entries[0].launched = 1200
  expect explanation(tree, :too_fast) == [
    "Pattern: launching loop",
    "  bash -c (pid 100) was seen to launch 1,200 processes.",
    start_fewer,
  ]
}

test "the advice for any launching loop fits the budget that it broke" (births: List<Birth>) {
  var tree = Tree.grown(births)

  // A loop's jobs are its children, or are orphans if it detaches them.
  origin: Origin = each(:child(0), :orphan)
  for _ in 0..40 { tree.add(origin, "job") }
  tree.entries[0].launched += 10
  breach: Breach = each(:too_fast, :too_high(:live, 9), :too_long(:live, 5, 2s))
  ["Pattern: launching loop", _, advice] = explanation(tree, breach) else return
  if breach is :too_fast {
    expect advice == start_fewer
  } else {
    expect advice
      == "  Check that the loop ends, and have it wait for some children before it launches more."
  }
}

test "survivors and doubts are reported, and then nothing says that all have ended" {
  survivors: List<Survivor> = [:refused(7, "sudo"), :still_there(8, "cp"), :hidden(9)]
  aftermath = Aftermath { survivors, is_complete: false }
  expect report(:interrupted(:term), aftermath, held_still: false).last_items(5) == [
    "The tree never held still, so this record may be incomplete.",
    "SURVIVED: pid 7, sudo, which this user couldn't signal",
    "SURVIVED: pid 8, cp, which was killed but hasn't exited",
    "SURVIVED: pid 9, which couldn't be inspected, and so wasn't signaled by itself",
    "The last scan was unsettled, so there may be survivors that it didn't see.",
  ]
}

// A loop's differently named scripts, each with three children. It has two rows for each script.
fn Tree.add_scripts(edit self, count: Int) {
  for number in 1..=count {
    script = @add(:child(0), "sh t{number}.sh")
    for _ in 0..3 { @add(script, "sleep") }
  }
}

fn Tree.report(
  self,
  reason: watch.Reason,
  max_lines: MaxLines?,
  aftermath: Aftermath = Aftermath {},
  held_still: Bool = true,
) -> List<Text> {
  halt = Halt { held_still, record: Record { entries: @entries }, aftermath }
  lines(small_budgets, Alarm { reason, at: 1.5s }, halt, max_lines)
}

test "a report that's too long loses the bottom of its tree" {
  var tree = Tree.of("sh all.sh")
  tree.add_scripts(20)
  expect tree.report(:broke(:too_high(:live, 81)), 16).join("\n") == """
    forkwatch: stopped the run after 1.50s.
    It reached 81 live processes. --max-live is 4, and a burst may reach 8.

       1  sh all.sh, pid 100
       1  ├─ sh t1.sh, pid 101
       3  │  └─ sleep
       1  ├─ sh t2.sh, pid 105
      75  (in 37 more rows)
      ──
      81  recorded: 81 live

    Pattern: launching loop
      sh all.sh (pid 100) was seen to launch 20 processes.
      Check that the loop ends, and have it wait for some children before it launches more.

    Every process of the run has ended.
    """
}

test "a report that just fits is unchanged, and one that's a line over loses two rows" {
  var tree = Tree.of("sh all.sh")
  tree.add_scripts(20)
  whole = tree.report(:overran(:time(1s)), none)
  expect whole.size == 48
  expect tree.report(:overran(:time(1s)), each(48, 49, Int.max_value())) == whole
  expect tree.report(:overran(:time(1s)), 47)
    == whole[..42] + ["   4  (in 2 more rows)"] + whole[44..]
}

test "every survivor is named, even if the report then runs over its limit" {
  var tree = Tree.of("sh all.sh")
  tree.add_scripts(20)
  aftermath = Aftermath { survivors: List.filled_by(20, at => Survivor.refused(100 + at, "sh")) }
  whole = tree.report(:interrupted(:term), none, aftermath)
  short = tree.report(:interrupted(:term), 16, aftermath)
  expect short == whole[..3] + ["  81  (in 41 more rows)"] + whole[44..]
  expect short.count(line => line.starts_with("SURVIVED: ")) == 20
}

// A slow model, which takes rows out of a whole report's text, one by one, until it fits.
fn cut_by_hand(whole: [Text], max_lines: Int) -> List<Text> {
  rule = whole.find_where(line => line.starts_with("  ─")) else panic("a report has a rule")
  width = whole[rule].char_count()
  var best = copy whole, processes = 0
  for first_gone in reverse 3..rule {
    if best.size <= max_lines { break }
    count = whole[first_gone].first_bytes(width).trim().replace(",", "")
    if not count.is_empty() {
      processes += count.to_int() else panic("the column has counts")
    }

    row = "{processes.with_commas().pad_start(width)}  (in {(rule - first_gone).with_commas()} more rows)"
    shorter = whole[..first_gone] + [row] + whole[rule..]
    if shorter.size < best.size { best = shorter }
  }

  best
}

test "any report is shortened as it would be by hand" (
  births: List<Birth>,
  reason: watch.Reason,
  aftermath: Aftermath,
  held_still: Bool,
) {
  var tree = Tree.grown(births)
  tree.add_scripts(each(0, 5))
  whole = tree.report(reason, none, aftermath, held_still)
  for max_lines in 16..=max(16, whole.size + 1) {
    printed = tree.report(reason, max_lines, aftermath, held_still).join("\n")
    expect printed == cut_by_hand(whole, max_lines).join("\n")
    expect printed.lines().size <= max_lines or aftermath.survivors.size > 1
  }
}
