// Finds the words in a command line that may name the file that its process runs.

pub fn without_folders(path: Str) -> Str { path.cut_last('/').1 else path }

// A script that's started by its #! line gives the process its name, even one such as perl1.
pub fn is_named_after_script(name: Str, command_line: [Text]) -> Bool {
  possible_files(command_line).find_where(path => without_folders(path) == name) is some(at)
    and at > 0
}

// A compiled program's command line begins with its path, or with that of a link to it. A script's
// begins with its #! line, which has an interpreter's path and at most one more argument. Then come
// the script's path, and its own arguments.
pub fn possible_files(command_line: [Text]) -> List<Text> {
  count = match command_line {
    [first, ..] if not first.has('/') => 1
    [_, second, third, ..] if third.has('/') or not looks_like_a_file(second) => 3
    else => 2
  }

  command_line.first_items(count).filter(word => not word.starts_with("-"))
}

fn looks_like_a_file(word: Str) -> Bool {
  not word.starts_with("-") and (word.has('/') or word.has('.'))
}
