import ./fake { FakeKernel, command }
import ./family { Family }
import ./halt
import ./kernel { Kernel }
import ./record { Record }

with Kernel = FakeKernel.new()

test script_of {
  ["-u", "bin/grade.py", "3"], :python => "grade.py"
  ["--norc", "-ec", "ls"], :shell      => "-c"
  ["-e", "run.sh", "-c"], :shell       => "run.sh"
  ["-i"], :shell                       => none
}

// The name that the record gives to this command line.
fn program_for(line: Str) -> Text {
  words = line.words().map(word => copy word)
  Kernel.exec(command, words[0], words[1..])
  var family = Family.new(command)
  expect halt.freeze(edit family)
  Record.of(family).entries[0].program.text
}

test program_for {
  "bash -euo pipefail run.sh"   => "bash run.sh"
  "python3 -W ignore run.py"    => "python3 run.py"
  "python3 -Wonce run.py"       => "python3 run.py"
  "python3 -mcompileall src"    => "python3 compileall"
  "python3 -m compileall src"   => "python3 compileall"
  "bash -o pipefail -c ls"      => "bash -c"
  "node --eval require('./go')" => "node -e"
  "python3 - 5"                 => "python3"
}

// Options that each interpreter's manual allows before a script.
table Manual | options: Str {
  bash       | "-e,+x,-o pipefail,-euo pipefail,+o posix,-O extglob,--norc,--rcfile rc"
  python3    | "-u,-OO,-W ignore,-Wonce,-BX dev,-Xtracemalloc,--check-hash-based-pycs never"
  node       | "-r dotenv,--require dotenv,--import tsx,--trace-warnings,--stack-size=900"
  perl       | "-w,-I lib,-Ivendor,-Mfeature=say,-mFile::Spec,-i.before"
  ruby       | "-w,-I lib,-rset,-r set,-E utf-8,-C src,-W:deprecated"
  lua        | "-W,-l socket,-lsocket"
  php        | "-n,-d memory_limit=1G,-derror_log=log,-c php.ini"
}

test "a script has the same name whatever options and arguments it's run with" (
  manual: Manual,
  picks: List<u8>,
) {
  options = manual.options.split(',').list()
  chosen = picks.map(pick => options[pick % options.size]).join(" ")
  expect program_for("{manual.name} {chosen} bin/run {each("", "-c 1", "-e 2")}")
    == "{manual.name} run"
}
