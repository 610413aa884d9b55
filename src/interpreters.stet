// Finds the script in an interpreter's command line.
import ./command_lines { without_folders }

// The letters of an interpreter's options that give it code in place of a script, of those that
// need a value, and of those whose value can only be in the same argument.
pub table Interpreter | code: Str | valued: Str | joined: Str {
  shell               | "c"       | "oO"        | ""
  python              | "c"       | "WX"        | ""
  node                | "ep"      | "rC"        | ""
  perl                | "eE"      | "I"         | "MmixF"
  ruby                | "e"       | "IrCE"      | "WixF"
  lua                 | "e"       | "l"         | ""
  php                 | "r"       | "cdz"       | ""
}

const long_code_options: List<Text> = ["eval", "print", "command"]

const long_valued_options: List<Text> = [
  "rcfile", "init-file", "check-hash-based-pycs", "require", "import", "loader", "env-file",
]

pub fn interpreter_named(name: Str) -> Interpreter? {
  match name.trim_end_chars(ascii_set("0123456789.")) {
    "sh" | "bash" | "dash" | "ksh" | "zsh" | "fish" => :shell
    "python" | "pypy" => :python
    "node" | "nodejs" => :node
    "perl" => :perl
    "ruby" => :ruby
    "lua" => :lua
    "php" => :php
    else => none
  }
}

// A script's own arguments are left out, since a script that calls itself usually changes them.
pub fn script_of(arguments: [Text], interpreter: Interpreter) -> Text? {
  var at = 0
  while arguments.get(at) is some(argument) {
    match interpreter.role_of(argument) {
      :option => at += 1
      :option_before_value => at += 2
      :standard_input => break
      :code => return "-{interpreter.code.first_bytes(1)}"
      :script(name) => return name
    }
  }

  none
}

type Role = option | option_before_value | standard_input | code | script(Text)

fn Interpreter.role_of(self, argument: Str) -> Role {
  if argument == "-" and self != :shell { return :standard_input }
  if argument.strip_prefix("--") is some(long) {
    if long_code_options.has(long.cut('=').0) { return :code }
    return if long_valued_options.has(long) { :option_before_value } else { :option }
  }

  if not argument.starts_with("-") and not (self == :shell and argument.starts_with("+")) {
    return :script(without_folders(argument))
  }

  for at, letter in argument.bytes {
    rest = argument.bytes[at + 1..]
    if @code.has(letter) { return :code }
    if @valued.has(letter) and rest.is_empty() { return :option_before_value }
    if @valued.has(letter) or @joined.has(letter) { break }
    if self == :python and letter == 'm' and not rest.is_empty() {
      return :script(rest.utf8_lossy())
    }
  }

  :option
}
