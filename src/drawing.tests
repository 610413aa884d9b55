import ./family { Status }
import ./trees { Birth, Tree }

test "siblings fold together, and so do their children" {
  var tree = Tree.of("run.sh")
  for number in 0..1200 {
    worker = tree.add(:child(0), "worker", if number < 2 { :exited } else { :live })
    tree.add(worker, "sleep")
  }

  tree.add(:child(0), "date", :uncollected)
  tree.add(:orphan, "server")
  expect draw(tree.entries).join("\n") == """
          1  run.sh, pid 100
      1,200  ├─ worker (1,198 live, 2 exited)
      1,200  │  └─ sleep
          1  └─ date, pid 2501 (uncollected)
             (parents that exited before they were seen)
          1  └─ server, pid 2502
      ─────
      2,403  recorded: 2,400 live, 1 uncollected, 2 exited
    """
}

test "a chain folds, even when two programs take turns" {
  var tree = Tree.of("again.py"), parent = Origin.child(0)
  for _ in 0..20 { parent = tree.add(tree.add(parent, "sh -c"), "again.py") }
  expect draw(tree.entries).join("\n") == """
       1  again.py, pid 100
       1  └─ sh -c, pid 101
      20     └─ again.py, nested through generations 3 to 41
      19        └─ sh -c
      ──
      41  recorded: 41 live
    """
}

test "one row stands for those that don't fit, with commas in both of its numbers" {
  var tree = Tree.of("all.sh")
  for number in 1..=600 {
    script = tree.add(:child(0), "t{number}.sh")
    for _ in 0..3 { tree.add(script, "sleep") }
  }

  expect draw(tree.entries, max_lines: 5).join("\n") == """
          1  all.sh, pid 100
          1  ├─ t1.sh, pid 101
      2,399  (in 1,199 more rows)
      ─────
      2,401  recorded: 2,401 live
    """
}

test "the line for unseen parents is a row like any other, with no processes" {
  var tree = Tree.of("run.sh")
  tree.add(tree.add(:orphan, "server", :exited), "job", :uncollected)
  whole = draw(tree.entries)
  expect whole[1] == "     (parents that exited before they were seen)"
  expect draw(tree.entries, max_lines: 6) == whole
  expect draw(tree.entries, max_lines: 5)[..3] == [whole[0], whole[1], "  2  (in 2 more rows)"]
  expect draw(tree.entries, max_lines: 4)[..2] == [whole[0], "  2  (in 3 more rows)"]
}

test "a drawing that has no room keeps one row, which is its own if it has only one" {
  var tree = Tree.of("run.sh")
  max_lines = each(-1..=3)
  expect draw(tree.entries, max_lines) == draw(tree.entries)
  tree.add(:child(0), "sleep")
  expect draw(tree.entries, max_lines) == ["  2  (in 2 more rows)", "  ─", "  2  recorded: 2 live"]
}

test "the printed counts add up, however few rows there's room for" (births: List<Birth>) {
  entries = Tree.grown(births).entries
  lines = draw(entries, max_lines: each(3, 4, 9))
  expect lines[..lines.size - 2].sum(count_on) == entries.size
}

test "a name can't add a line or an escape" {
  row = draw(Tree.of("a\n 9  b\u{1b}[2J\r\t").entries)[0]
  expect row.bytes.all(byte => byte >= ' ')
}

test "the printed counts add up, in all and for each program" (births: List<Birth>) {
  entries = Tree.grown(births).entries
  lines = draw(entries)
  rows = lines[..lines.size - 2]
  expect count_on(lines[lines.size - 1]) == entries.size
  expect rows.sum(count_on) == entries.size
  for program in trees.Program.all {
    expect rows.filter(row => row.contains(program.name)).sum(count_on)
      == entries.count(entry => entry.program.text == program.name)
  }
}

fn count_on(row: Text) -> Int {
  if row.contains("(parents that") { return 0 }
  row.words().first()?.replace(",", "").to_int() else panic("a row begins with its count")
}

test "the printed statuses add up, in the rows and in the total" (births: List<Birth>) {
  entries = Tree.grown(births).entries
  lines = draw(entries)
  for status in Status.all {
    recorded = entries.count(entry => entry.status == status)
    expect lines[..lines.size - 2].sum(row => part_on(row, status)) == recorded
    expect part_in(lines[lines.size - 1], status) == recorded
  }
}

// A row's processes are live, unless it ends with "(exited)", "(2 live, 1 exited)" or the like.
fn part_on(row: Text, status: Status) -> Int {
  if row.contains("(parents that") { return 0 }
  note = row.cut('(').1?.trim_suffix(")") else "live"
  if note == status.name { count_on(row) } else { part_in(note, status) }
}

// The number before the status's name, or 0 if it isn't named.
fn part_in(tally: Str, status: Status) -> Int {
  plain = tally.replace(",", "")
  words = plain.words().list()
  at = words.find_where(word => word == status.name) else return 0
  words[at - 1].to_int() else panic("a status follows its count")
}
