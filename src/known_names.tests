import sim
import sockets
import ./budget { Allowance, Budgets }
import ./fake { FakeKernel, command }
import ./family { Family }
import ./fixtures { play }
import ./halt
import ./kernel { Kernel }
import ./record { Entry }
import ./sample_files { File, Language, Stem }
import ./time_limits { TimeLimits }

with Kernel = FakeKernel.new(), Signals = sockets.FakeSignals.new()

const roomy = Budgets {
  depth: 1000,
  live: 1000,
  uncollected: 1000,
  births_per_second: 1000,
  allowance: Allowance { factor: 2, time: 1s, births: 1000 },
}

// Watches while `script` plays the run, and then records what it left behind.
fn record_after(script: concurrent fn()) -> List<Entry> {
  sim.set_max_delay(0ms)
  var family = Family.new(command)
  play(
    edit family,
    () => {
      script()
      Kernel.exit(command)
    },
    roomy,
    TimeLimits { linger: 0s },
  )

  halt.halt(edit family).record.entries
}

type Program = file(File) | given(Language, Stem)

fn Program.name(self) -> Text {
  match self {
    :file(file) => file.name()
    :given(language, script) => "{language.name} {script.text}"
  }
}

fn Program.run_for(self, pid: Int, time: Duration) {
  match self {
    :file(file) => file.run_in(pid)
    :given(language, script) => Kernel.exec(pid, language.name, [script.text])
  }

  _ = tasks.sleep(time)
}

data Life { first: Program, first_ms: u8, last: Program, extra_ms: u8 }

test "a process that has finished has the name of what it ran for its last half second" (
  lives: [Life; 3],
) {
  Kernel.moves_stacks = each(true, false)
  entries = record_after(() => {
    var pid = Kernel.fork(command)
    for life in lives {
      life.first.run_for(pid, 2ms * life.first_ms)
      life.last.run_for(pid, 450ms + 1ms * life.extra_ms)
      child = Kernel.fork(pid)
      Kernel.exec(child, "sleep")
      _ = tasks.sleep(50ms)
      Kernel.exit(replace(edit pid, child))
    }
  })

  expect entries[1..4].map(entry => entry.program.text) == lives.map(life => life.last.name())
}

test "a process that's seen to start another script loses the name of the last" {
  entries = record_after(() => {
    Program.given(:sh, :short).run_for(command, 1s)
    Kernel.exec(Kernel.fork(command), "sleep")
    Kernel.spoil_memory(command, :unreadable)
    Program.given(:sh, :long).run_for(command, 50ms)
  })

  expect entries[0].program.text == "sh"
}

test "a name that hangs or can't be read doesn't cost a finished process its own" {
  entries = record_after(() => {
    other = Kernel.fork(command)
    Kernel.spoil_memory(other, each(:hangs, :unreadable))
    Program.given(:python, :short).run_for(other, 50ms * each(0..12))
    Program.given(:sh, :short).run_for(command, 500ms)
  })

  expect entries.map(entry => entry.program.text) == ["sh run", "python"]
}
