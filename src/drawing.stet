// Draws a folded tree, with a column of counts that adds up to the total below it.
part proofs/drawing

import printf
import ./fold { Branch, Tally, is_tree }
import ./record { Entry, Origin }

type Row =
  // `at` is the branch's position, and `lead` draws the lines that join it to the tree.
  | branch(at: Size, lead: Text)
  | unseen_parents
  // This stands for the rows that there was no room for.
  | left_out(processes: Int, rows: Size)

const lines_below_rows = 2  // the rule and the total

// One row and the lines below it are drawn even if `max_lines` leaves no room for them.
pub fn draw(entries: [Entry], max_lines: Int? = none) -> List<Text> {
  // The rows are fitted to the limit. Each has a line that begins with its count, and those add up
  // to the total on the last line.
  claim last fold.fold(entries) returned branches
    and last lay_out(branches) returned all_rows
    and last shorten returned rows
    and is_fitted(rows, all_rows, if max_lines is some(limit) { limit - 2 } else { all_rows.size })
    and result.size == rows.size + 2
    and (every position, row in rows { shows(result[position], row, branches) })
    and rows.sum(row => count_in(row, branches)) == entries.size
    and begins_with_word(result[rows.size + 1], decimal_with_commas(entries.size))

  whole = Tally.of(entries)
  total = whole.total().with_commas()

  branches = fold.fold(entries)
  max_rows = max_lines.map(limit => limit - lines_below_rows)
  shown = shorten(lay_out(branches), branches, max_rows)
  var lines = List<Text>()
  for row in shown { lines.push(draw_row(row, branches, total.size)) }
  lines.push(line_of("─".repeat(total.size), "", total.size))
  lines.push(line_of(total, "recorded: {describe_tally(whole)}", total.size))
  lines
}

fn draw_row(row: Row, branches: [Branch], width: Size) -> Text {
  claim shows(result, row, branches)

  match row {
    :branch(at, lead) =>
      line_of(branches[at].tally.total().with_commas(), "{lead}{describe(branches[at])}", width)
    :unseen_parents => line_of("", "(parents that exited before they were seen)", width)
    :left_out(processes, rows) =>
      line_of(processes.with_commas(), "(in {rows.with_commas()} more rows)", width)
  }
}

fn line_of(count: Str, text: Str, width: Size) -> Text {
  claim if is_number(count) { begins_with_word(result, count) }

  copy "  {count.pad_start(width)}  {text}".trim_end()
}

// Puts one row in place of the fewest from the bottom that will do, or else of all of them.
fn shorten(take rows: List<Row>, branches: [Branch], max_rows: Int?) -> List<Row> {
  claim is_fitted(result, old rows, max_rows else (old rows).size)
  claim result.sum(row => count_in(row, branches)) == (old rows).sum(row => count_in(row, branches))

  limit = max_rows else return rows
  room = max(limit, 1)  // With no row at all, the counts wouldn't add up to the total.
  if rows.size <= room { return rows }
  gone = rows.split_off(room - 1)
  rows.push(:left_out(gone.sum(row => processes_in(row, branches)), gone.size))
  rows
}

fn processes_in(row: Row, branches: [Branch]) -> Int {
  claim result == count_in(row, branches)

  match row {
    :branch(at, _) => branches[at].tally.total()
    :unseen_parents => 0
    :left_out(processes, _) => processes
  }
}

// Puts the branches in the order in which they're drawn.
fn lay_out(branches: [Branch]) -> List<Row> {
  proved require is_tree(branches)
  claim every at in 0..branches.size { times_drawn(result, at) == 1 }
  claim is_whole(result)
  claim result.sum(row => count_in(row, branches)) == branches.sum(branch => branch.tally.total())

  below = group_by_origin(branches)
  var rows = List<Row>()
  add_children(edit rows, branches, below, :command, "")
  if below.has(:orphan) { rows.push(:unseen_parents) }
  add_children(edit rows, branches, below, :orphan, "")
  prove every at in 0..branches.size { times_drawn(rows, at) == 1 } by {
    has_one_root(branches, at)
  }

  proof adds_up(rows, branches)
  rows
}

fn group_by_origin(branches: [Branch]) -> Map<Origin, List<Size>> {
  claim is_grouped(result, branches)

  var below = Map<Origin, List<Size>>()
  for at, branch in branches {
    invariant is_grouped(below, branches[..at])

    below.get_or_insert(branch.origin, []).push(at)
  }

  below
}

// Adds a row for each branch below `origin`, however far down.
fn add_children(
  edit rows: List<Row>,
  branches: [Branch],
  below: Map<Origin, List<Size>>,
  origin: Origin,
  indent: Str,
) {
  proved require is_tree(branches) and is_grouped(below, branches)
  claim if is_whole(old rows) { is_whole(rows) }
  claim every at in 0..branches.size {
    times_drawn(rows, at)
      == times_drawn(old rows, at) + Int(way_down(branches, origin, at) is not none)
  }

  children = below.get(origin) else []
  prove every at in 0..branches.size { is_under_one_of(children, branches, origin, at) } by {
    has_one_way_down(below, branches, origin, at)
  }

  for position, child in children {
    invariant every at in 0..branches.size {
      times_drawn(rows, at)
        == times_drawn(old rows, at)
          + children[..position].count(done => way_down(branches, origin, at) == Int(done))
    }

    (joint, stem) = lines_to(origin, is_last: position == children.size - 1)
    rows.push(:branch(child, "{indent}{joint}"))
    add_children(edit rows, branches, below, :child(child), "{indent}{stem}")
    proof goes_through(branches, origin, child)
  }
}

// What goes before a child's own row, and before the rows below it.
table lines_to(origin: Origin, is_last: Bool) -> (Str, Str) {
  :command | _     => ("", "")
  _        | true  => ("└─ ", "   ")
  _        | false => ("├─ ", "│  ")
}

fn describe(branch: Branch) -> Text {
  tally = branch.tally
  var text = printable(branch.program)
  if tally.total() == 1 { text.add(", pid {branch.first_pid}") }
  if branch.is_nested {
    text.add(", nested through generations {branch.first_generation} to {branch.last_generation}")
  }

  if tally.live == tally.total() { return text }
  if tally.uncollected == tally.total() { return "{text} (uncollected)" }
  if tally.exited == tally.total() { return "{text} (exited)" }
  "{text} ({describe_tally(tally)})"
}

fn describe_tally(tally: Tally) -> Text {
  parts = [(tally.live, "live"), (tally.uncollected, "uncollected"), (tally.exited, "exited")]
  parts
    .filter(((count, _)) => count > 0)
    .map(((count, word)) => "{count.with_commas()} {word}")
    .join(", ")
}

// A process chooses its own name, and mustn't be able to add a line or a terminal's escape with it.
pub fn printable(name: Str) -> Text { printf.replace_control_chars(name) }

spec fn times_drawn(rows: [Row], branch: Int) -> Int {
  rows.count(row => row is :branch(at, _) and at == branch)
}

spec fn count_in(row: Row, branches: [Branch]) -> Int {
  if row is :left_out(processes, _) { return processes }
  if row is :branch(at, _) and at < branches.size { branches[at].tally.total() } else { 0 }
}

spec fn is_whole(rows: [Row]) -> Bool {
  every row in rows { row is not :left_out(_, _) }
}

// Rows that fit are all shown, and so is a lone one. Otherwise the top ones fill the room, but for
// a last row that says how many went.
spec fn is_fitted(shown: [Row], rows: [Row], room: Int) -> Bool {
  if rows.size <= room or rows.size <= 1 { return shown == rows }
  kept = max(room - 1, 0)
  shown.size == kept + 1
    and shown[..kept] == rows[..kept]
    and shown[kept] is :left_out(_, gone)
    and kept + gone == rows.size
}

spec fn shows(line: [u8], row: Row, branches: [Branch]) -> Bool {
  row is :unseen_parents or begins_with_word(line, decimal_with_commas(count_in(row, branches)))
}

spec fn is_number(word: [u8]) -> Bool {
  word.size > 0 and every byte in word { byte is '0'..='9' | ',' }
}

// Only spaces come before the word, and a space or the end of the line follows it.
spec fn begins_with_word(line: [u8], word: [u8]) -> Bool {
  any start in 0..line.size { has_word_at(line, word, start) }
}

spec fn has_word_at(line: [u8], word: [u8], start: Int) -> Bool {
  (every at in 0..start { line.get(at) == ' ' })
    and appears_at(line, word, start)
    and line.get(start + word.size) is none | some(' ')
}
