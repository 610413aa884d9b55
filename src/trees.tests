// Builds recorded trees for tests.
import ./family { Status }
import ./program_name { ProgramName }
import ./record { Entry, Origin }

pub data Tree { entries: List<Entry> = [] }

pub fn Tree.of(command: Str, status: Status = :live) -> Tree {
  var tree = Tree {}
  tree.add(:command, command, status)
  tree
}

// Returns the origin to give this process's children. Pids count up from 100.
pub fn Tree.add(
  edit self,
  origin: Origin,
  program: Str,
  status: Status = :live,
  is_fork: Bool = false,
) -> ignorable Origin {
  generation = match origin {
    :command => 1
    :orphan => 2
    :child(parent) => {
      @entries[parent].launched += 1
      @entries[parent].generation + 1
    }
  }

  pid = 100 + @entries.size
  @entries.push(Entry {
    pid,
    origin,
    generation,
    program: ProgramName(program),
    status,
    is_fork,
    launched: 0,
  })

  :child(@entries.size - 1)
}

// Cuts the long names of those that have finished, as if none of them had been read in time.
pub fn Tree.cut_unread_names(edit self) {
  for edit entry in @entries {
    if entry.status != :live and entry.program.text.size >= 15 {
      entry.program = ProgramName(entry.program.text.first_bytes(15), is_cut: true)
    }
  }
}

// A script that has forked workers, each with this many finished forks of its own.
pub fn Tree.pool(jobs: [Int]) -> Tree {
  var tree = Tree.of("pool.py")
  workers = jobs.map(_ => tree.add(:child(0), "pool.py", is_fork: true))
  for at, worker in workers {
    for _ in 0..jobs[at] { tree.add(worker, "pool.py", :uncollected, is_fork: true) }
  }

  tree
}

pub type Program = alpha | beta | gamma
pub data Birth { parent: u8?, program: Program, status: Status, is_fork: Bool }

// Makes a tree of any shape. A parent is counted back from the youngest, so that chains are common.
// It grows from a chain of `trunk` copies of one program.
pub fn Tree.grown(births: [Birth], trunk: Int = 1) -> Tree {
  var tree = Tree.of("alpha")
  for at in 1..trunk { tree.add(:child(at - 1), "alpha", is_fork: true) }
  for birth in births {
    size = tree.entries.size
    origin: Origin = if birth.parent is some(back) {
      :child(size - 1 - back % size)
    } else {
      :orphan
    }

    tree.add(origin, birth.program.name, birth.status, birth.is_fork)
  }

  tree
}
