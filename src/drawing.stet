// Draws a folded tree, with a column of counts that adds up to the total below it.
import printf
import ./fold { Branch, Tally }
import ./record { Entry, Origin }

pub fn draw(entries: [Entry]) -> List<Text> {
  branches = fold.fold(entries)
  var below = Map<Origin, List<Size>>()
  for at, branch in branches { below.get_or_insert(branch.origin, []).push(at) }

  var rows = List<Row>()
  for at in below.get(:command) else [] { add_branch(edit rows, branches, below, at, "", "") }
  if below.has(:orphan) {
    rows.push(Row { count: "", text: "(parents that exited before they were seen)" })
    add_children(edit rows, branches, below, :orphan, "")
  }

  var whole = Tally {}
  for entry in entries { whole.add(entry.status) }
  total = whole.total().with_commas()
  rows.push(Row { count: "─".repeat(total.size), text: "" })
  rows.push(Row { count: total, text: "recorded: {describe_tally(whole)}" })
  rows.map(row => copy "  {row.count.pad_start(total.size)}  {row.text}".trim_end())
}

data Row { count: Text, text: Text }

// `lead` goes before this branch's own row, and `indent` before the rows below it.
fn add_branch(
  edit rows: List<Row>,
  branches: [Branch],
  below: Map<Origin, List<Size>>,
  at: Size,
  lead: Str,
  indent: Str,
) {
  rows.push(Row {
    count: branches[at].tally.total().with_commas(),
    text: "{lead}{describe(branches[at])}",
  })

  add_children(edit rows, branches, below, :child(at), indent)
}

fn add_children(
  edit rows: List<Row>,
  branches: [Branch],
  below: Map<Origin, List<Size>>,
  origin: Origin,
  indent: Str,
) {
  children = below.get(origin) else return
  for position, at in children {
    if position == children.size - 1 {
      add_branch(edit rows, branches, below, at, "{indent}└─ ", "{indent}   ")
    } else {
      add_branch(edit rows, branches, below, at, "{indent}├─ ", "{indent}│  ")
    }
  }
}

fn describe(branch: Branch) -> Text {
  tally = branch.tally
  var text = printable(branch.program)
  if tally.total() == 1 { text.add(", pid {branch.first_pid}") }
  if branch.is_nested {
    text.add(", nested through generations {branch.first_generation} to {branch.last_generation}")
  }

  if tally.live == tally.total() { return text }
  if tally.uncollected == tally.total() { return "{text} (uncollected)" }
  if tally.exited == tally.total() { return "{text} (exited)" }
  "{text} ({describe_tally(tally)})"
}

fn describe_tally(tally: Tally) -> Text {
  parts = [(tally.live, "live"), (tally.uncollected, "uncollected"), (tally.exited, "exited")]
  parts
    .filter(((count, _)) => count > 0)
    .map(((count, word)) => "{count.with_commas()} {word}")
    .join(", ")
}

// A process chooses its own name, and mustn't be able to add a line or a terminal's escape with it.
pub fn printable(name: Str) -> Text { printf.replace_control_chars(name) }
