test "a cut name is short for any longer one that begins with it, unless it's known to be whole" {
  cut = ProgramName("countdown_timer", is_cut: true)
  expect cut.may_be_short_for("countdown_timer.sh") and cut.may_be_cut_from("countdown_timer.sh")
  expect not cut.may_be_short_for(each("countdown_timer", "countdown_times.sh"))
  expect not ProgramName("countdown_timer").may_be_short_for("countdown_timer.sh")
}

test "a bare interpreter is short for any of its scripts, but wasn't cut" {
  bare = ProgramName("sh")
  expect bare.may_be_short_for(each("sh run.sh", "sh -c"))
  expect not bare.may_be_short_for(each("sh", "shuf", "bash run.sh"))
  expect not bare.may_be_cut_from("sh run.sh")
}

test "no other name lacks a script" {
  name = each("make", "sh run.sh", "sh -c")
  expect not ProgramName(name).may_be_short_for("{name} more")
}

test "inline code is told from a script, and a shell's from another interpreter's" {
  names = ["bash -c", "python3 -c", "sh run.sh", "make -c"].map(text => ProgramName(text))
  expect names.map(name => name.runs_inline_code) == [true, true, false, false]
  expect names.map(name => name.is_shell_command) == [true, false, false, false]
}
