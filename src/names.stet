// Linux names a process by the first 15 bytes of the name of the file that it starts. This finds
// the rest, or the script that an interpreter was given.
import ./command_lines { is_named_after_script, possible_files, without_folders }
import ./interpreters { interpreter_named, script_of }
import ./kernel { Kernel, Pid }

const kept_bytes = 15

pub fn may_be_cut(name: Str) -> Bool { name.size >= kept_bytes }

// What a name that was cut says of the whole one. A letter that was cut in two says nothing.
pub fn stem_of(cut_name: Str) -> Str { cut_name.trim_suffix("\u{fffd}") }

pub fn may_have_more(name: Str) -> Bool { may_be_cut(name) or interpreter_named(name) is not none }

pub spec fn is_name_for(program: Str, kept: Str) -> Bool {
  program.starts_with(stem_of(kept)) and (may_be_cut(kept) or program.starts_with(kept))
}

// Names a live process's program, given the name that Linux kept. Returns none if it can't be told.
// This can hang, so it needs a time limit.
pub fn read(process: Pid, kept: Str) -> Text? {
  claim if result is some(program) { is_name_for(program, kept) }

  if may_be_cut(kept) {
    whole = try whole_name(process, kept)
    if whole != kept { return whole }
  }

  interpreter = interpreter_named(kept) else return kept
  :listed(words) = Kernel.command_line(process) else return none
  if words.is_empty() { return none }  // It's starting or exiting.
  if is_named_after_script(kept, words) { return kept }
  script = script_of(words[1..], interpreter) else return kept
  "{kept} {script}"
}

// Returns none if no file that the process may be running fits its name, as when it renamed itself.
fn whole_name(process: Pid, cut_name: Str) -> Text? {
  claim if result is some(name) { name.starts_with(stem_of(cut_name)) }

  // The executable comes first, since a program may be given any command line.
  var paths = List<Text>()
  if Kernel.executable(process) is :found(path) { paths.push(path) }
  if Kernel.command_line(process) is :listed(words) { paths.append(possible_files(words)) }
  for path in paths {
    name = without_folders(path)
    if name.starts_with(stem_of(cut_name)) { return name }
  }

  none
}
