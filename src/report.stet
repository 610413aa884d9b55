// Words the report on a run that was stopped.
import ./budget { Breach, Budgets, Count }
import ./drawing { printable }
import ./halt { Aftermath, Halt, Survivor }
import ./watch { Alarm }

pub fn lines(budgets: Budgets, alarm: Alarm, halt: Halt) -> List<Text> {
  var lines = List<Text>()
  lines.push("forkwatch: stopped the run after {seconds(alarm.at)}.")
  lines.push(match alarm.reason {
    :broke(breach) => describe_breach(budgets, breach)
    :interrupted(signal) =>
      "The watcher received SIG{signal.name.upper_ascii()}. No budget was broken."
  })

  lines.push("")
  lines.append(drawing.draw(halt.record.entries))
  lines.push("")
  if not halt.held_still {
    lines.push("The tree never held still, so this record may be incomplete.")
  }

  lines.append(aftermath_lines(halt.aftermath))
  lines
}

fn seconds(time: Duration) -> Text { "{time.float_seconds().to_fixed(2)}s" }

fn describe_count(count: Count, seen: Size) -> Text {
  match count {
    :depth => "{seen.with_noun("generation")}"
    :live => seen.with_noun("live process", "live processes")
    :uncollected => seen.with_noun("uncollected child", "uncollected children")
  }
}

fn describe_breach(budgets: Budgets, breach: Breach) -> Text {
  match breach {
    :too_high(count, seen) => "It reached {describe_count(count, seen)}. --max-{count.name} is {budgets.of(count)}, and a burst may reach {budgets.ceiling(count)}."
    :too_long(count, seen, lasted) => "It had {describe_count(count, seen)}, and had been over budget for {seconds(lasted)}. --max-{count.name} is {budgets.of(count)}, and a burst may last {budgets.allowance.time}."
    :too_fast => "It started processes too fast. --max-rate is {budgets.births_per_second} a second, and a burst may add {budgets.allowance.births}."
  }
}

fn aftermath_lines(aftermath: Aftermath) -> List<Text> {
  if aftermath.is_clean() { return ["Every process of the run has ended."] }
  var lines = List<Text>()
  for survivor in aftermath.survivors { lines.push(survivor_line(survivor)) }
  if not aftermath.is_complete {
    lines.push("The last scan was unsettled, so there may be survivors that it didn't see.")
  }

  lines
}

fn survivor_line(survivor: Survivor) -> Text {
  match survivor {
    :refused(pid, name) => "SURVIVED: pid {pid}, {printable(name)}, which this user couldn't signal"
    :still_there(pid, name) =>
      "SURVIVED: pid {pid}, {printable(name)}, which was killed but hasn't exited"
    :hidden(pid) =>
      "SURVIVED: pid {pid}, which couldn't be inspected, and so wasn't signaled by itself"
  }
}
