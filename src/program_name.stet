// What's known of the name of a recorded process's program.
//
// A process may finish or hang before its name is read, and then has only the part that Linux kept.
// Three steps make up for that. One changes the record, and so the drawn tree and the saved file:
// - `complete_names_from_forks`, in record.stet, takes a name from a fork or from a fork's parent.
//
// The others, in pattern/guesses.stet, only guess, and affect nothing but the explanation:
// - `guess_brief_scripts` gives a bare interpreter the script of an earlier one.
// - `guess_cut_levels` counts ancestors whose names were cut among a recursion's levels.
import ./interpreters { interpreter_named }
import ./names { stem_of }

// Two processes run the same program if their `text` is the same, whatever it may lack.
pub type ProgramName {
  pub readonly text: Text,  // a file's name, or an interpreter's and its script's: "python3 a.py"
  pub readonly may_lack: Gaps,
  pub readonly interpreter: Text?,
  pub readonly runs_inline_code: Bool,  // as "sh -c" and "node -e" do
  pub readonly is_shell_command: Bool,  // as "sh -c" and "bash -c" are
}

pub data Gaps {
  ending: Bool,  // Only its first 15 bytes are known.
  script: Bool,  // It's a bare interpreter, such as "sh".
}

// Only this takes a name apart. It goes by the text, since a name may come from Linux, from a
// command line or from another process, and has to mean the same whichever it is.
pub fn ProgramName.new(text: Str, is_cut: Bool = false) -> ProgramName {
  claim result.text == text and result.may_lack.ending == is_cut

  (first_word, rest) = text.cut(' ')
  is_interpreter = interpreter_named(first_word) is not none
  ProgramName {
    text,
    may_lack: Gaps { ending: is_cut, script: is_interpreter and rest is none },
    interpreter: if is_interpreter { first_word } else { none },
    runs_inline_code: is_interpreter and rest is some(script) and script.starts_with("-"),
    is_shell_command: text.ends_with("sh -c"),
  }
}

pub fn ProgramName.may_be_cut_from(self, whole: Str) -> Bool {
  @may_lack.ending and whole != @text and whole.starts_with(stem_of(@text))
}

// Whether this could be the other name, without its ending or without its script.
pub fn ProgramName.may_be_short_for(self, whole: Str) -> Bool {
  @may_be_cut_from(whole) or (@may_lack.script and whole.starts_with("{@text} "))
}
