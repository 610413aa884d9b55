test script_of {
  ["-u", "bin/grade.py", "3"], :python => "grade.py"
  ["--norc", "-ec", "ls"], :shell      => "-c"
  ["-e", "run.sh", "-c"], :shell       => "run.sh"
  ["-i"], :shell                       => none
}
