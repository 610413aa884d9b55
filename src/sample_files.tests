// Generates files for a simulated process to run.
import ./fake { FakeKernel }
import ./kernel { Kernel }

with Kernel = FakeKernel.new()

// These make names that begin alike, and are cut at their end, in a letter, elsewhere or not at
// all.
pub table Stem | text: Str {
  short        | "run"
  fourteen     | "countdown_time"
  fifteen      | "countdown_timer"
  long         | "week3_assignment_"
  wide         | "第3週の課題その"
}

pub table Ending | text: Str {
  bare           | ""
  main           | "main.sh"
  spaced         | " copy.sh"
  accented       | "é.sh"
}

pub table HashBang | words: Str {
  plain            | "/bin/sh"
  option           | "/bin/sh -e"
  unknown          | "/usr/bin/awk -f"
  applet           | "/bin/busybox sh"
  library          | "/usr/bin/perl -Ilib/week3_assignment_lib"
  relative         | "venv/bin/python"
}

// A `misnamed` program is given another's name as its first argument, as by execv(path, argv).
pub type Kind = script(HashBang) | compiled | linked | misnamed
pub data File { stem: Stem, ending: Ending, kind: Kind, has_folder: Bool }

pub fn File.name(self) -> Text { "{@stem.text}{@ending.text}" }

pub fn File.run_in(self, pid: Int) {
  path = if @has_folder { "{@stem.text}_files/{@name()}" } else { @name() }
  other = "{@name()}_log.txt"
  match @kind {
    :script(line) => Kernel.exec_script(pid, path, [other], line.words)
    :compiled => Kernel.exec_file(pid, path, "/home/{path}", [path, other])
    :linked => Kernel.exec_file(pid, path, "/bin/sleep", [path, other])
    :misnamed => Kernel.exec_file(pid, path, "/home/{path}", [other, other])
  }
}

pub type Language = sh | bash | python | node | perl | lua | php
