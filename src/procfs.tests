const fields =
  "2523 2525 2520 0 -1 4194368 99 0 1 0 0 0 0 0 30 10 3 0 25558 2990080 424 0 20480 24576 90112\n"

test "a stat line is parsed" {
  expect parse_stat("2530 (sleep) T {fields}") == Sighting {
    id: Id { pid: 2530, start_time: 25558 },
    parent: 2523,
    group: 2525,
    name: "sleep",
    state: :stopped,
    has_threads: true,
    is_fork: true,
    stack: 90112,
  }

  expect parse_stat("7 (sh) Z {fields.replace("90112", "0")}") is some(Sighting { stack: none, .. })
}

test "no name can pass for another parent or state" (name: List<u8>) {
  seen = parse_stat(concat(["7 (", name, each("", ") Z 1 ("), ") S ", fields])) else panic("unread")
  expect seen.id.pid == 7 and seen.parent == 2523 and seen.state == :running
}

expect parse_stat("") is none
expect parse_stat("7 (sh) S 1 2 3") is none
expect parse_children("") == []
expect parse_children("12 7 ") == [12, 7]
expect parse_children("12 x") is none
expect parse_command_line(concat(["sh", [0], "-c", [0], "a b", [0]])) == ["sh", "-c", "a b"]
expect parse_command_line(concat(["sh", [0]])) == ["sh"]
expect parse_command_line("") == []

test "the executable is the file that has the program's code" {
  stat = "7 (a b) T {fields}"  // Its code starts at 0x5000.
  library = "00001000-00005000 r-xp 00000000 fe:00 12      /home/library.so\n"
  own = "00005000-00006000 r-xp 00001000 fe:00 11      /home/a b{each("", " (deleted)")}\n"
  expect parse_executable(stat, library + own) == "/home/a b"
  expect parse_executable(stat, library) is none
}

test state_of_threads {
  [:zombie, :running]  => :running
  [:stopped, :blocked] => :blocked
  [:zombie, :stopped]  => :stopped
  [:zombie]            => :running
}
