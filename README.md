# forkwatch

forkwatch is for instructors who run their students' programs. A beginner's script may call itself
endlessly, launch jobs in a loop that never stops, or never wait for its finished children. forkwatch
runs the student's command and watches its processes against budgets that you choose. If the run
breaks one, forkwatch freezes it, records it, ends it, and explains which of those mistakes it saw.
It can also limit each run's time and note how it ended, so that you can grade a class unattended.

It needs Linux, with `/proc/PID/task/PID/children`, and no special privileges. It catches mistakes,
and it isn't a sandbox, so read [Limits](#limits) before you grade with it.

## Watching one command
From this folder, build the program, and then put `tmp/main` in front of the command:

```sh
stet build
tmp/main examples/recursion.sh
```

```
forkwatch: stopped the run after 0.71s.
It reached 33 generations. --max-depth is 16, and a burst may reach 32.

   1  recursion.sh, pid 13224
  31  └─ recursion.sh, nested through generations 2 to 32
   1     └─ sleep, pid 13287
  ──
  33  recorded: 33 live

Pattern: recursion
  recursion.sh starts itself, and was nested 32 levels deep.
  Look for a missing base case, or a script named after a command that it calls.

Every process of the run has ended.
```

The time and the pids vary from run to run, and the counts may too. Each row of the tree begins with
the number of processes that are folded into it. The report goes to standard error, and forkwatch
exits with 123. A run that keeps to its budgets gets no report, and keeps its own exit code.

The other examples are as safe to try, since each has a limit of its own:

```sh
tmp/main examples/loop.sh                           # a launching loop
tmp/main --record tmp/run.tsv examples/no_waits.py  # missing waits, with every process saved
tmp/main examples/burst.sh                          # a brief burst, which is left alone
tmp/main --max-live 20 examples/burst.sh            # the same burst, on a tighter budget
```

This page and the reports use a few words in a set way:
- The *run* is the command and every process that descends from it, and each of those is a *member*.
  A run is over when its last member is gone, so a command that leaves a server behind keeps
  forkwatch waiting, unless there's a time limit.
- The *watcher* is forkwatch's own process. It makes a *scan* of the tree many times a second, and a
  *sample* is what one scan counted.
- An *uncollected* child, or zombie, has finished, but nobody has waited for it.
- An *orphan* is a member whose parent has exited.

## Grading a class
This runs every submission in a folder, saves what each one printed, and then says how each one
ended. The examples stand in for the submissions.

```sh
for file in examples/*; do
  name=$(basename "$file")
  tmp/main --max-time 30s --linger 2s --summary tmp/class.jsonl \
    "$file" </dev/null >"tmp/$name.out" 2>"tmp/$name.err"
done

python3 -c '
import json
for run in map(json.loads, open("tmp/class.jsonl")):
    print(run["command"][-1], run["outcome"], run["command_exit"], run["pattern"])'
```

```
examples/burst.sh finished 0 None
examples/loop.sh live None launching loop
examples/no_waits.py uncollected None missing waits
examples/recursion.sh depth None recursion
```

If the submissions aren't executable or have no `#!` line, name their interpreter, as in `sh "$file"`.
Otherwise forkwatch refuses them, with exit code 126.

`--max-time` stops a submission that hangs, and `--linger` stops one that exits and leaves a server
behind. A time limit has no burst allowance, and acts at the first sample after it passes, unless the
run is over by then. The run is frozen, recorded, ended and reported as if it had broken a budget,
but with no pattern. A broken budget comes before either limit. If both limits have passed, the report
names the earlier, or `--max-time` on a tie.

`--summary` adds [one line of JSON](#the-summary) once the run is over or has been ended, and keeps
earlier lines. Many watchers may share the file at once. Go by its `outcome` and not by the exit code,
since a student's script can exit with 123 too.

**To stop a run yourself, press Ctrl-C or send forkwatch SIGTERM (a plain `kill`).** Either one ends
the whole run, which SIGKILL (`kill -9`) doesn't.

### Choosing budgets
Run a model solution several times, with budgets so high that it isn't stopped, and with the
`--max-rate` that you'll grade with. Then take the highest of each peak. Here the model is burst.sh:

```sh
for try in 1 2 3 4 5; do
  tmp/main --max-depth 1000 --max-live 10000 --max-uncollected 10000 --burst-births 1000000 \
    --summary tmp/model.jsonl examples/burst.sh
done

python3 -c '
import json
runs = [json.loads(line) for line in open("tmp/model.jsonl")]
for key in runs[0]["peaks"]:
    print(key, max(run["peaks"][key] for run in runs))
print("seconds", max(run["seconds"] for run in runs))'
```

With `--burst-factor 1`, the peaks are the least `--max-depth`, `--max-live`, `--max-uncollected` and
`--burst-births` that would have left those samples alone, except that none of these can be set
below 1. **Leave room to spare.** Samples vary from run to run and miss short-lived processes, and a
correct submission may need more than the model. Doubling each peak and adding 5 is a fair start, as
is several times the model's seconds for `--max-time`. So a model with a depth of 2, 121 live
processes, 5 uncollected children and 115 births ahead gives these budgets:

```sh
tmp/main --max-depth 9 --max-live 247 --max-uncollected 15 --burst-births 235 --max-time 5s \
  examples/burst.sh
```

## Limits
### Some runs can get away
- **A script that restarts itself can escape `--max-depth` while an older member lives,** as one does
  in a pipeline. So always grade with `--max-time`.
- A run that suspends the watcher goes on unwatched, and can be summarized as `finished`.
- A run that kills the watcher gets no report and no line in the summary. SIGKILL does that, and so do
  signals 16, 32 and 33 and the signals of a crash, such as SIGABRT. Only the command dies with the
  watcher, and the rest of the run goes on.
- A run can have another service start processes for it, and forkwatch doesn't see those.
- A child that `/proc` hides, such as another user's under `hidepid`, doesn't count toward the
  budgets, so a runaway that's made only of those breaks none.
- Only the births that a sample sees are counted. A loop that forks and waits for 900 instant
  children a second can pass the default rate of 100.
- A fast fork bomb can fill the user's process limit before it's frozen.

### Being watched has side effects
- The command starts in a session of its own. So it can't call `setpgrp` or `setsid` itself, though
  its children can. It can read a terminal on its standard input, but it can't open /dev/tty, as a
  password prompt would.
- An orphan's parent is the watcher, and not process 1. An exercise that waits for its parent to
  become 1 never finishes.
- A stopped run can leave the terminal without echo. Type `stty echo` to get it back.
- forkwatch signals the command's process group when it stops a run. If the command has gone, it first
  checks that the group is still the run's. The check and the signal are two steps, so there's a
  narrow gap in which a stranger could be hit. Rule 1 in [NOTES.md](NOTES.md) says what that takes.

### The explanation can be wrong
- It can name a wrapper such as `timeout` in place of the script that starts itself.
- It can blame a broken birth rate on an earlier, slower loop.
- It can blame missing waits for a broken `--max-live`, though finished children don't count as live.
- A recursion with 20 jobs at each level can be called a loop. A loop that launches many young
  recursions is called a loop too.
- A loop that detaches `sh -c` jobs is occasionally called recursion.
- A few forked workers that each fork many *live* jobs look like a young fork bomb, and are called
  recursion.
- With `--burst-births` below about 500, too few parents may be seen to tell a loop that detaches
  its jobs from a script that starts itself and exits.

### The tree and its names can mislead
- A "nested" row pools the children of all its levels, so a process may not be drawn below the one
  that started it. `--record` gives each process's own parent.
- Only the scripts of these interpreters are named: sh, bash, dash, ksh, zsh, fish, python, pypy,
  node, nodejs, perl, ruby, lua and php. Each may have a version, as `python3.11` does. So
  `awk -f job.awk` is named just `awk`.
- `python3 app/` loses its script's name, because of the final slash.
- A process that ran its last program for less than half a second may have only the name that Linux
  keeps. That's `sh` for `sh job.sh`, and at most 15 bytes, so it may be taken for another program.
  Half a second may not be enough in a tree of thousands, or while several names hang when they're
  read.
- A process that starts a program and exits between two samples keeps the name that it had before.

### The files aren't guarded
- `--record` follows links, even one that the run leaves at its path, and replaces the file that the
  link leads to.
- A pipe for `--record`, or a missing folder for either `--record` or `--summary`, is refused only
  after the run.

## Options and exit codes
Options go before the command, and whatever follows the command is passed to it.

| Option | Default | Meaning |
|-|-|-|
| `--max-depth N` | 16 | Generations, counting the command and any ancestors that have exited |
| `--max-live N` | 100 | Processes alive at once |
| `--max-uncollected N` | 30 | Finished children that nobody has waited for |
| `--max-rate N` | 100 | New processes a second |
| `--burst-factor N` | 2 | A burst may reach N times the first three budgets, |
| `--burst-time TIME` | 1s | and stay over them for this long |
| `--burst-births N` | 1000 | How many births a burst may run ahead of `--max-rate` |
| `--max-time TIME` | | Stop a run that isn't over this long after the command started. It has to be above zero |
| `--linger TIME` | | Stop a run that isn't over this long after the command was first seen to have exited. It may be `0s` |
| `--report-lines N` | | Keep the report to N lines by shortening its tree. N is a whole number from 16 up |
| `--record PATH` | | If the run is stopped, save every recorded process here, as tab-separated values |
| `--summary PATH` | | Add a line of JSON about the run to this file |

| Exit code | Meaning |
|-|-|
| The command's own | The run finished by itself |
| 123 | The run was stopped, and all of it has ended |
| 124 | The run was stopped, but some of it survived, or may have |
| 125 | An option was wrong, forkwatch failed, or the record or the summary wasn't saved. 124 comes first |
| 126, 127 | The command couldn't be run, or wasn't found |

## The summary
Each line that `--summary` adds has these keys:

| Key | Value |
|-|-|
| `command` | The command and its arguments, as a list. Bytes that aren't UTF-8 become U+FFFD |
| `outcome` | `finished`; the broken budget (`depth`, `live`, `uncollected` or `rate`); `time`; `linger`; `signal`, if forkwatch received one; or `unstarted`, if the command couldn't be run or wasn't found |
| `command_exit` | The command's own exit code if it ended by itself, even in a run that was stopped later. Otherwise null |
| `pattern` | The words after "Pattern: " in the report, or null |
| `seconds` | How long the run lasted until it finished or was stopped |
| `peaks` | The highest `depth`, `live` and `uncollected` that a sample was judged on, and `births_ahead`, the furthest that births ran ahead of `--max-rate`, rounded up |
| `survivors` | The pids of the report's survivors |
| `all_ended` | false if anything survived or may have |

An `unstarted` run's seconds and peaks are 0. Wrong options add no line.

`--record` replaces what's in its file, so giving it the summary's, by any spelling or link, is
refused as a wrong option. Both may go where nothing can be erased, such as /dev/null or a terminal.

## The report
### Patterns
A run that's stopped for uncollected children, and has any in its record, is explained as missing
waits, however many parents share them. It's recursion only if no parent has more than half of them,
and some program is nested in itself five or more levels deep, leaving them out.

An explanation of missing waits names the parent that has the most, the earliest in the record on a
tie, and then counts the rest:

```
Pattern: missing waits
  python3 pool.py (pid 9534) had 12 finished children that it hadn't waited for.
  2 other parents had 21 more.
  A finished child stays as a zombie until its parent calls wait, waitpid or join.
```

A run that's stopped for live processes is a launching loop, whatever is nested in it, if some
recorded process meets all three of these:
- It has 20 or more recorded children, leaving out uncollected ones.
- None of its children has more than 10 recorded descendants.
- More than half of the record's live processes descend from it.

The explanation names that process and counts those children.

Where neither of those two rules applies, the pattern is a judgment from the tree's shape. It's
"unclear" if the tree shows none of the three.

A launching loop that broke the birth rate is told to start fewer commands or raise `--max-rate`,
since it may already wait for every child. Any other is told to wait for some of its children.

### Names
A live process is named by the whole name of the script or compiled program that it runs, without
folders or arguments. A script that's given to an interpreter is named as in `python3 pool.py`. A
fork that has started nothing else has the name of the process that it was forked from.

A finished process keeps that name if it ran one script or program for its last half second. The
shorter name that Linux keeps is used for a process that has renamed itself or can't be read, and in
the list of survivors.

### Fitting the report on one screen
A loop that launches many differently named scripts hardly folds. `--report-lines N` keeps the report
to N lines, blank ones included, whatever the run was stopped for. A longer report loses as few rows
as will do from the bottom of its tree, and one row counts the processes that were in them:

```
   1  ├─ sh t6.sh, pid 4107
  59  (in 29 more rows)
  ──
  81  recorded: 81 live
```

Nothing else changes, so `--record` still saves every process. The command's own output doesn't count
toward N, and nor does a message that a file wasn't saved.

**Every survivor is still named,** on a line of its own. If those lines leave no room, the tree is
cut to one row and the report runs over N.

## What's proved, and what's only tested
A rule that's *proved* has been shown by Stet's prover to hold for every input. One that's *only
tested* has been tried on examples, generated cases or real runs.

In short, it's proved that forkwatch leaves a run alone unless it has a reason to stop it, that it
records the tree before it kills anything, that the drawn counts add up, and that it names every
survivor that it knows of. It's only tested that its scans find every process of the run, and that
its judgment of a pattern is a good one.

The proofs begin with the kernel's answers and end with what's asked of it. They don't show that
forkwatch finishes, or that it never crashes. Several rely on reading `/proc` and the options, which
is only tested, and that includes which file the record and the summary go to. If forkwatch is stopped
by a signal, the exit codes below are only tested too.

In this list, each statement is proved unless it's said to be only tested.

- **Tracing.** A process is traced only if the kernel named the watcher as its parent, or named a
  traced process that still had its pid afterwards. A signal to a single process can only be aimed
  at a traced one, by both its pid and its start time. The one exception is a signal to the
  watcher's own children in place of the command's group.
- **The command's group.** The command starts in a session of its own, and its process group is
  signaled too. Once the command has been collected, that's only done after a child of the watcher
  was sent the stop, or had finished, and was then seen in the group, which keeps its number from
  strangers. It's only tested that the child is still there for the signal, that the group holds no
  strangers, and that with no such child, just the watcher's own children get the signal.
- **Counting.** No scan counts more members as live or uncollected than were last seen to be so, or
  a generation that none of them has. A scan that read everything counts just those. Each new member
  but the command is one birth. A process that's seen to have several threads is never read as
  finished. It's only tested that scans find every process of the run, and otherwise give each the
  right status and generation.
- **Budgets.** Given samples in order of time, a breach is reported exactly when a count is over its
  burst's ceiling, a count has been over budget for longer than a burst may last, or some stretch of
  births is further ahead of the rate than a burst may be. The breach is of a budget that was
  broken. The watch judges what each scan found, after recounting any live or uncollected members
  that seem to be over budget. It stops at the first breach, and never calls the run over while a
  member is known to be alive. A recount never exceeds the members that were seen. It's only tested
  that a recount gives a number that the run really had, that it isn't so low that a runaway goes
  on, that the samples' times are right, and that a scan is cut short only above the ceiling.
- **Peaks.** A watch's peaks are the highest counts in the samples that it judged, and the furthest
  that their births ran ahead, rounded up. With `--burst-factor 1` and the same rate, budgets leave
  those samples alone exactly when none is below its peak, given samples in order of time.
- **Time limits.** Each sample that's judged and breaks no budget is held against the limits. The
  watch stops for one only if it has passed and somebody is then found to be left, and takes no
  further sample if that's so. The limit that it gives is the earlier, or `--max-time` on a tie. The
  times themselves, including when the command is seen to exit, are only tested. So are finding
  whether anybody is left, and the report's words.
- **Leaving a run alone.** No member is frozen or killed unless a budget was broken, a time limit
  had passed or forkwatch itself was sent a signal.
- **Freezing.** Each member that's live when the freeze begins or ends is sent the stop, except for
  a newcomer that's found already stopped. The freeze succeeds exactly when its last three scans
  each read everything, noted no change, and saw every live member stopped or blocked in the kernel.
  Otherwise the report says that the tree never held still. It's only tested that a scan notes every
  change. How long the freeze keeps trying is only tested too.
- **Ending.** Nothing is killed until the freeze has finished or given up, and the tree has been
  recorded in memory. Each member that's live then, or after the last scan, is sent the kill.
- **Recording.** The record has one entry for each member as the freeze left it, with its pid,
  parent, generation and status, and a name that begins with the one that Linux kept. For a name of
  15 bytes or more, that last part is only tested, as is completing it. `--record` writes a line for
  each entry, which begins with its pid. The other columns, and the script that follows an
  interpreter's name, are only tested.
- **Folding and drawing.** The branches' counts add up to the record, in all and for each program
  and status. Unless `--report-lines` shortens it, the printed report has exactly one row for each
  branch, which begins with its count. Either way, the rows' counts add up to the printed total,
  which is the record's. Where each process is drawn is only tested. So are the names and notes that
  follow the counts.
- **The report's length.** A report keeps to `--report-lines`, unless it names two or more survivors
  and its tree is down to one row. A report that fits loses no row. Any other keeps as many of its
  top rows as there's room for, and then has one whose count is that of the rest. The rules below
  hold with any limit. It's only tested that the other lines read exactly as they would without the
  option, that the words "(in 29 more rows)" are right, that no name can add a line break, and that
  the saved files are the same with the option and without it.
- **Missing waits.** A run that's stopped for uncollected children, and has any in its record, gets
  the pattern that the rule under "Patterns" gives, and the report has that pattern's heading. The
  rule goes by the recorded names, which may be incomplete, as "Limits" says. Under any budget,
  missing waits pick the parent that has the most, the earliest on a tie, and their counts of
  finished children add up to the record's uncollected children. The number of other parents, and
  the words below the heading, are only tested.
- **Plain loops.** A run that's stopped for live processes, and whose record meets the three
  conditions under "Patterns", is explained as a launching loop, with a process that meets them and
  its count of children. It's only tested that this rule calls no other run a loop. The words below
  the heading are only tested too.
- **Survivors.** Every member that's still known to be alive after the last scan, and every child
  that this scan found hidden, is listed as a survivor. Each survivor that's listed has a line with
  its pid in the printed report, and the exit code is then 124. If that scan couldn't read
  everything, or saw a change, the report calls it unsettled. The report closes with "Every process
  of the run has ended" exactly when the scan was settled and nobody is listed. That the scan finds
  them all is only tested, and it can't see below a process that `/proc` hides.
- **The summary.** With `--summary`, a watcher makes exactly one attempt to add its run's line,
  before any record or report, unless it left the watching to a copy of itself. If that fails, the
  exit code is 124 or 125. A stopped run's summary has the survivors, pattern and time that the
  report is made from, and `all_ended` is true exactly when the report says so. The other keys are
  only tested, including `outcome`, `command_exit`, and that `peaks` holds the watch's peaks. It's
  also only tested that the JSON is right, and that the line stays whole among many watchers or when
  it doesn't fit.
- **Keeping the summary's lines.** Before the command is started, and again before the record is
  saved, forkwatch asks whether the record would replace the summary, and goes on only if it
  wouldn't. Telling that from the two paths is only tested.

### What else is only tested
- Scanning, freezing and ending run against a simulated kernel, in which processes fork, exit, thaw,
  reuse pids, refuse signals, hang and hide between any two calls. A member that hides after it was
  traced is tested only there.
- Generated and real trees show that live programs whose names begin alike are told apart, and that
  finished processes keep their names. Only the simulated kernel shows that a run is still stopped
  when a name hangs or can't be read.
- Real runs show that a helper sees the command exit. The simulated kernel shows that a stranger who
  then gets the command's pid is spared.
- Naming the pattern where neither fixed rule applies is tested on made-up and real trees.
- The scripts in test/ run the built program on real runaways: with bystanders, with members that
  leave their session or fork from a thread, and with a tree of over 2,000 processes.
- test/time_limits.py runs real commands that hang, linger, relay or end just in time. test/summary.py
  has 40 watchers share a file, and tries a closed standard error, a late signal and a line that
  doesn't fit.
- Shortened reports are compared with a slow model that cuts the whole report's text, at every limit.
  test/report_lines.py shortens those of real runs.
- test/survivors.py leaves real survivors, by having the kernel refuse the watcher's signals, lose
  its kills, hold a member for a debugger, or deny it `/proc`. With the kills lost, it also sees that
  every member really was frozen. It needs seccomp, ptrace and Landlock, and says if it lacked one.

## Working on forkwatch
[NOTES.md](NOTES.md) has the rules that must always hold, and the finer ones that this page leaves
out. Start reading at src/main.stet, which watches a run (watch.stet), stops it (halt.stet) and
reports on it (report.stet). A change has to pass `stet prove --thorough`, and then
`stet test --thorough --scripts`.
