// The file that --record saves, which has a line of tab-separated values for each process.
import ./drawing { printable }
import ./record { Entry }

const columns = "pid\tparent\tgeneration\tstatus\tprogram\n"

pub fn contents(entries: [Entry]) -> Text {
  claim result == columns + entries.flat_map(entry => line_of(entry, entries).bytes)

  var text = copy columns
  for entry in entries { text.add(line_of(entry, entries)) }
  text
}

fn line_of(entry: Entry, entries: [Entry]) -> Text {
  claim result.starts_with("{entry.pid}\t") and result.ends_with("\n")

  parent = match entry.origin {
    :command => "none"
    :orphan => "unseen"
    :child(at) => "{entries[at].pid}"
  }

  "{entry.pid}\t{parent}\t{entry.generation}\t{entry.status.name}\t{printable(entry.program.text)}\n"
}
