// Reads the formats of Linux's /proc, which proc(5) describes.
import ./kernel { Id, Pid, Sighting, State }

const forked_without_exec = 0x40  // PF_FORKNOEXEC

table state_of(letter: u8) -> State {
  'Z' or 'X' => :zombie
  'T' or 't' => :stopped
  'D'        => :blocked
  else       => :running
}

// Parses /proc/PID/stat. A process chooses its own name, which may hold spaces, parentheses and
// things that look like the fields after it, so only the last parenthesis ends the name.
pub fn parse_stat(line: [u8]) -> Sighting? {
  (head, tail) = line.cut_last(')')
  (pid, name) = head.cut_bytes(" (")
  after_name = (try tail).words().list()
  if after_name.size < 20 { return none }

  // These are fields 3, 4, 5, 9, 20, 22 and 28.
  state = state_of(try after_name[0].first())
  parent = try after_name[1].to_int()
  group = try after_name[2].to_int()
  flags = try after_name[6].to_int()
  threads = try after_name[17].to_int()
  start_time = try after_name[19].to_int()
  stack = after_name.get(25)?.to_int()
  Sighting {
    id: Id { pid: try Pid.of(try pid.to_int()), start_time },
    parent,
    group,
    name: (try name).utf8_lossy(),
    state,
    has_threads: threads > 1,
    is_fork: (flags & forked_without_exec) != 0,
    stack: if stack == 0 { none } else { stack },
  }
}

// Parses /proc/PID/task/TID/children.
pub fn parse_children(line: [u8]) -> List<Pid>? {
  var pids = List<Pid>()
  for word in line.words() { pids.push(try Pid.of(try word.to_int())) }
  pids
}

// Parses /proc/PID/cmdline.
pub fn parse_command_line(line: [u8]) -> List<Text> {
  if line.is_empty() { return [] }
  (line.strip_suffix([0]) else line).split(0).map(word => word.utf8_lossy())
}

// Finds the file in /proc/PID/maps that has the program's own code, and not a library's. Field 26
// of its stat has that code's address.
pub fn parse_executable(stat: [u8], maps: [u8]) -> Text? {
  after_name = try stat.cut_last(')').1
  code_start = try (try after_name.words().get(23)).to_int()
  line = try maps.split('\n').first_where(mapping => has_address(mapping, code_start))
  path = line[try line.find('/')..].utf8_lossy()
  path.trim_suffix(" (deleted)").replace(`\012`, "\n")
}

fn has_address(mapping: [u8], address: Int) -> Bool {
  (low, some(high)) = mapping.cut(' ').0.cut('-') else return false
  low.parse_digits(16) is some(start)
    and high.parse_digits(16) is some(end)
    and start <= address < end
}

// A process's stat gives the state of its first thread, which can stop or even exit while the
// others go on forking. The process is as active as its most active thread. If all that were read
// have exited, the last of them may have started another.
pub fn state_of_threads(threads: [State]) -> State {
  if threads.has(:running) { return :running }
  if threads.has(:blocked) { return :blocked }
  if threads.has(:stopped) { :stopped } else { :running }
}
