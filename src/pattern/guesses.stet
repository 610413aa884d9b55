// Guesses at what finished processes ran, where their names weren't read in time. They never
// change the record (see program_name.stet).
part of pattern

const loop_to_job_ratio = 3  // A loop launches over this many times as much as one of its jobs.

// A script that restarts itself may have copies too brief for their script to be read. So such a
// process is taken to run the last finished script that was given to its interpreter.
fn guess_brief_scripts(entries: [Entry]) -> List<Entry> {
  var guessed = copy entries, last_given = Map<Text, Text>()
  for edit entry in guessed {
    if entry.status == :live { continue }
    interpreter = entry.program.interpreter else continue
    if entry.program.may_lack.script {
      text = last_given.get(interpreter) else continue
      entry.program = ProgramName(text, is_cut: entry.program.may_lack.ending)
    } else if not entry.is_fork and not entry.program.runs_inline_code {
      last_given[interpreter] = entry.program.text
    }
  }

  guessed
}

// A script with a long name that starts itself and exits has ancestors whose names were cut. They
// count as copies if that makes a recursion, unless they're few and may only have launched it.
fn guess_cut_levels(entries: [Entry], nested: [Nesting], fewest_levels: Int) -> List<Nesting> {
  claim result.size == nested.size
  claim every at, nesting in result { nesting == nested[at] or nesting.is_recursive(fewest_levels) }

  var recursive = Set<Text>()
  for at, nesting in nested {
    if nesting.is_recursive(fewest_levels) { recursive.add(entries[at].program.text) }
  }

  var found = copy nested
  for at, known in nested {
    above = finished_copy_above(entries, at) else continue
    finished = nested[above]
    may_be_launchers = recursive.has(entries[at].program.text) or is_a_loops_job(entries, above)
    if may_be_launchers and not finished.is_recursive(fewest_levels) { continue }
    both = Nesting {
      levels: known.levels + finished.levels,
      starts: known.starts + finished.starts,
    }

    if both.is_recursive(fewest_levels) { found[at] = both }
  }

  found
}

// A copy of its parent would have launched about as many as its parent did.
fn is_a_loops_job(entries: [Entry], at: Size) -> Bool {
  entries[at].origin is :child(parent)
    and entries[parent].launched > loop_to_job_ratio * entries[at].launched
}

// Looks no higher than a live ancestor that runs another program.
fn finished_copy_above(entries: [Entry], start: Size) -> Size? {
  entry = entries[start]
  var above = entry.origin
  while above is :child(at) {
    if may_be_finished_copy(entries[at], entry.program.text) { return at }
    if entries[at].status == :live and entries[at].program.text != entry.program.text { break }
    above = entries[at].origin
  }

  none
}

fn may_be_finished_copy(entry: Entry, program: Str) -> Bool {
  entry.status != :live and entry.program.may_be_cut_from(program)
}
