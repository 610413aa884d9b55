// Builds recorded trees for tests.
import ./family { Status }
import ./record { Entry, Origin }

pub data Tree { entries: List<Entry> = [] }

pub fn Tree.of(command: Str, status: Status = :live) -> Tree {
  var tree = Tree {}
  tree.add(:command, command, status)
  tree
}

// Returns the origin to give this process's children. Pids count up from 100.
pub fn Tree.add(
  edit self,
  origin: Origin,
  program: Str,
  status: Status = :live,
  is_fork: Bool = false,
) -> ignorable Origin {
  generation = match origin {
    :command => 1
    :orphan => 2
    :child(parent) => {
      @entries[parent].launched += 1
      @entries[parent].generation + 1
    }
  }

  pid = 100 + @entries.size
  @entries.push(Entry { pid, origin, generation, program, status, is_fork, launched: 0 })
  :child(@entries.size - 1)
}

pub type Program = alpha | beta | gamma
pub data Birth { parent: u8?, program: Program, status: Status, is_fork: Bool }

// Makes a tree of any shape. A parent is counted back from the youngest, so that chains are common.
pub fn Tree.grown(births: [Birth]) -> Tree {
  var tree = Tree.of("alpha")
  for birth in births {
    size = tree.entries.size
    origin: Origin = if birth.parent is some(back) {
      :child(size - 1 - back % size)
    } else {
      :orphan
    }

    tree.add(origin, birth.program.name, birth.status, birth.is_fork)
  }

  tree
}
