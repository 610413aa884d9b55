import system { FakeEnv }

with Env = FakeEnv.new()

fn budgets_for(line: Str) -> Budgets {
  Env.arguments = line.words().map(word => copy word)
  cli.given<Options>().budgets()
}

test "the defaults are README.md's, and the command's options don't change them" {
  expect budgets_for("make --max-live 1") == Budgets {
    depth: 16,
    live: 100,
    uncollected: 30,
    births_per_second: 100,
    allowance: Allowance { factor: 2, time: 1s, births: 1000 },
  }
}

test "each option sets its own budget" {
  limits = "--max-depth 1 --max-live 2 --max-uncollected 3 --max-rate 4"
  expect budgets_for("{limits} --burst-factor 5 --burst-time 6s --burst-births 7 make") == Budgets {
    depth: 1,
    live: 2,
    uncollected: 3,
    births_per_second: 4,
    allowance: Allowance { factor: 5, time: 6s, births: 7 },
  }
}

fn time_limits_for(line: Str) -> TimeLimits {
  Env.arguments = line.words().map(word => copy word)
  cli.given<Options>().time_limits()
}

test "the time limits are off unless they're given" {
  expect time_limits_for("make --max-time 1s") == TimeLimits { max_time: none, linger: none }
  expect time_limits_for("--max-time 1m --linger 0s make")
    == TimeLimits { max_time: 60s, linger: 0s }
}
