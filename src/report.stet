// Words the report on a run that was stopped.
import ./budget { Breach, Budgets, Count }
import ./drawing { printable }
import ./halt { Aftermath, Halt, Survivor, pid_of }
import ./pattern { Parents, Pattern }
import ./record { Entry }
import ./watch { Alarm }

pub type MaxLines = Int where it >= 16, "has to be at least 16"

const never_still = "The tree never held still, so this record may be incomplete."
const all_ended = "Every process of the run has ended."
const unsettled = "The last scan was unsettled, so there may be survivors that it didn't see."

// Only the tree gives way to `max_lines`. Every survivor has to be named, so their lines may take
// the report over it.
pub fn lines(
  budgets: Budgets,
  alarm: Alarm,
  halt: Halt,
  max_lines: MaxLines? = none,
) -> List<Text> {
  claim every survivor in halt.aftermath.survivors { result.has(survivor_line(survivor)) }

  // The whole drawing of the record comes after the heading, and has all the room that's left.
  claim last drawing.draw(halt.record.entries, room) returned drawn
    and drawn.is_prefix_of(result[3..])
    and if max_lines is some(limit) {
      room is some(given) and given + result.size - drawn.size == limit
    } else {
      room is none
    }

  // It runs over only to name several survivors, and then with at most a row, the rule and the
  // total.
  claim if max_lines is some(limit) and result.size > limit {
    halt.aftermath.survivors.size > 1 and last drawing.draw returned drawn and drawn.size <= 3
  }

  // A breach gets the heading of the pattern that was found in this record, for this breach.
  claim if alarm.reason is :broke(breach) {
    last pattern.diagnose(halt.record, breach) returned found and result.has(heading_of(found))
  }

  // No doubt is left out, and the last line says that all have ended only if they have.
  claim halt.held_still or result.has(never_still)
  claim halt.aftermath.is_complete or result.has(unsettled)
  claim (result.last() == all_ended)
    == (halt.aftermath.survivors.is_empty() and halt.aftermath.is_complete)

  opening = opening_lines(budgets, alarm)
  closing = closing_lines(alarm, halt)
  room = max_lines.map(limit => limit - opening.size - closing.size)
  opening + drawing.draw(halt.record.entries, room) + closing
}

fn opening_lines(budgets: Budgets, alarm: Alarm) -> List<Text> {
  var lines = List<Text>()
  lines.push("forkwatch: stopped the run after {seconds(alarm.at)}.")
  lines.push(match alarm.reason {
    :broke(breach) => describe_breach(budgets, breach)
    :overran(:time(limit)) => "It ran out of time. --max-time is {limit}."
    :overran(:linger(limit)) =>
      "The command exited, but left processes running. --linger is {limit}."
    :interrupted(signal) =>
      "The watcher received SIG{signal.name.upper_ascii()}. No budget was broken."
  })

  lines.push("")
  lines
}

fn closing_lines(alarm: Alarm, halt: Halt) -> List<Text> {
  claim every survivor in halt.aftermath.survivors { result.has(survivor_line(survivor)) }
  claim if alarm.reason is :broke(breach) {
    last pattern.diagnose(halt.record, breach) returned found and result.has(heading_of(found))
  }

  var lines = List<Text>()
  lines.push("")
  if alarm.reason is :broke(breach) {
    lines.append(explain(pattern.diagnose(halt.record, breach), breach))
    lines.push("")
  }

  if not halt.held_still { lines.push(never_still) }
  lines.append(aftermath_lines(halt.aftermath))
  lines
}

// The words after "Pattern: " in the report, if it has any.
pub fn pattern_name(alarm: Alarm, halt: Halt) -> Text? {
  claim if alarm.reason is :broke(breach) {
    last pattern.diagnose(halt.record, breach) returned found
      and result is some(words)
      and "Pattern: {words}" == heading_of(found)
  } else {
    result is none
  }

  :broke(breach) = alarm.reason else return none
  title_of(pattern.diagnose(halt.record, breach))
}

fn seconds(time: Duration) -> Text { "{time.float_seconds().to_fixed(2)}s" }

fn describe_count(count: Count, seen: Size) -> Text {
  match count {
    :depth => "{seen.with_noun("generation")}"
    :live => seen.with_noun("live process", "live processes")
    :uncollected => seen.with_noun("uncollected child", "uncollected children")
  }
}

fn describe_breach(budgets: Budgets, breach: Breach) -> Text {
  match breach {
    :too_high(count, seen) => "It reached {describe_count(count, seen)}. --max-{count.name} is {budgets.of(count)}, and a burst may reach {budgets.ceiling(count)}."
    :too_long(count, seen, lasted) => "It had {describe_count(count, seen)}, and had been over budget for {seconds(lasted)}. --max-{count.name} is {budgets.of(count)}, and a burst may last {budgets.allowance.time}."
    :too_fast => "It started processes too fast. --max-rate is {budgets.births_per_second} a second, and a burst may add {budgets.allowance.births}."
  }
}

const recursion_advice =
  "  Look for a missing base case, or a script named after a command that it calls."

// A loop can break the birth rate even though it waits for every child.
fn loop_advice(breach: Breach) -> Text {
  if breach is :too_fast {
    "  Check that the loop ends. If it does, start fewer commands in it, or raise --max-rate."
  } else {
    "  Check that the loop ends, and have it wait for some children before it launches more."
  }
}

fn explain(found: Pattern?, breach: Breach) -> List<Text> {
  ["Pattern: {title_of(found)}"] + describe_pattern(found, breach)
}

fn title_of(found: Pattern?) -> Text {
  match found {
    some(:recursion(_, _) | :relay(_)) => "recursion"
    some(:launching_loop(_, _) | :detaching_loop(_, _)) => "launching loop"
    some(:missing_waits(_, _)) => "missing waits"
    none => "unclear"
  }
}

fn describe_pattern(found: Pattern?, breach: Breach) -> List<Text> {
  match found {
    some(:recursion(program, levels)) => [
      "  {printable(program)} starts itself, and was nested {levels.with_commas()} levels deep.",
      recursion_advice,
    ]
    some(:relay(program)) => [
      "  {printable(program)} starts itself in the background and exits, and each copy does the same.",
      recursion_advice,
    ]
    some(:launching_loop(launcher, launched)) => [
      "  {name_of(launcher)} was seen to launch {launched.with_commas()} processes.",
      loop_advice(breach),
    ]
    some(:detaching_loop(program, launched)) => [
      "  {launched.with_commas()} processes, such as {printable(program)}, were launched by parents that exited at once.",
      loop_advice(breach),
    ]
    some(:missing_waits(parents, orphans)) => describe_missing_waits(parents, orphans)
    none => [
      "  The tree shows no recursion, launching loop or missing waits. The budget may be too tight.",
    ]
  }
}

fn describe_missing_waits(parents: Parents?, orphans: Int) -> List<Text> {
  var lines = List<Text>()
  if parents is some(Parents { worst, held, others, held_by_others }) {
    lines.push("  {name_of(worst)} had {finished_children(held)} that it hadn't waited for.")
    if others > 0 {
      lines.push("  {others.with_noun("other parent")} had {held_by_others.with_commas()} more.")
    }
  }

  if orphans > 0 {
    lines.push("  Nobody had waited for {finished_children(orphans)} with no recorded parent.")
  }

  lines.push("  A finished child stays as a zombie until its parent calls wait, waitpid or join.")
  lines
}

fn finished_children(count: Int) -> Text { count.with_noun("finished child", "finished children") }

fn name_of(entry: Entry) -> Text { "{printable(entry.program.text)} (pid {entry.pid})" }

fn aftermath_lines(aftermath: Aftermath) -> List<Text> {
  if aftermath.is_clean() { return [all_ended] }
  var lines = List<Text>()
  for survivor in aftermath.survivors { lines.push(survivor_line(survivor)) }
  if not aftermath.is_complete { lines.push(unsettled) }

  lines
}

fn survivor_line(survivor: Survivor) -> Text {
  claim result.starts_with("SURVIVED: pid {pid_of(survivor)}, ")

  match survivor {
    :refused(pid, name) => "SURVIVED: pid {pid}, {printable(name)}, which this user couldn't signal"
    :still_there(pid, name) =>
      "SURVIVED: pid {pid}, {printable(name)}, which was killed but hasn't exited"
    :hidden(pid) =>
      "SURVIVED: pid {pid}, which couldn't be inspected, and so wasn't signaled by itself"
  }
}

// This doesn't call `title_of`, since the claims use it to check that.
spec fn heading_of(found: Pattern?) -> Text {
  match found {
    some(:recursion(_, _) | :relay(_)) => "Pattern: recursion"
    some(:launching_loop(_, _) | :detaching_loop(_, _)) => "Pattern: launching loop"
    some(:missing_waits(_, _)) => "Pattern: missing waits"
    none => "Pattern: unclear"
  }
}
