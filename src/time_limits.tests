const both = TimeLimits { max_time: 5s, linger: 1s }

test "a limit passes when exactly its time has gone by" {
  expect both.overrun(5s - 1us, none) is none
  expect both.overrun(5s, none) == :time(5s)
  expect both.overrun(3s - 1us, 2s) is none
  expect both.overrun(3s, 2s) == :linger(1s)
  expect TimeLimits { linger: 0s }.overrun(2s, 2s) == :linger(0s)
}

test "a limit that's off never passes, and nor does --linger while the command runs" {
  expect TimeLimits {}.overrun(100_000h, 0s) is none
  expect TimeLimits { linger: 0s }.overrun(100_000h, none) is none
}

test "of two limits that have passed, the earlier is named, or --max-time on a tie" {
  expect both.overrun(1m, 4s - 1us) == :linger(1s)
  expect both.overrun(1m, 4s) == :time(5s)
  expect both.overrun(1m, 1m - 1s) == :time(5s)
}
