# forkwatch

Runs a student's command and watches its process tree. If the tree breaks a budget, forkwatch
freezes it, records it, ends it, and explains whether it saw recursion, a launching loop or missing
waits. It can also limit a run's time and add it to a summary, to grade a class unattended. It needs
Linux, with `/proc/PID/task/PID/children`, and no special privileges.

```sh
stet build
tmp/main examples/recursion.sh
```

```
forkwatch: stopped the run after 0.71s.
It reached 33 generations. --max-depth is 16, and a burst may reach 32.

   1  recursion.sh, pid 13224
  31  └─ recursion.sh, nested through generations 2 to 32
   1     └─ sleep, pid 13287
  ──
  33  recorded: 33 live

Pattern: recursion
  recursion.sh starts itself, and was nested 32 levels deep.
  Look for a missing base case, or a script named after a command that it calls.

Every process of the run has ended.
```

The report goes to standard error. The other examples are as safe to try, since each has a limit:

```sh
tmp/main examples/loop.sh                           # a launching loop
tmp/main --record tmp/run.tsv examples/no_waits.py  # missing waits, with every process saved
tmp/main examples/burst.sh                          # a brief burst, which is left alone
tmp/main --max-live 20 examples/burst.sh            # the same burst, on a tighter budget
```

## Fitting the report on one screen
A loop that launches many differently named scripts hardly folds. `--report-lines N` keeps the report
to N lines, blank ones included, whatever the run was stopped for. A longer report loses as few rows
as will do from the bottom of its tree, and one row counts the processes that were in them:

```
   1  ├─ sh t6.sh, pid 4107
  59  (in 29 more rows)
  ──
  81  recorded: 81 live
```

Nothing else changes, so `--record` still saves every process. The command's own output doesn't count
toward N, and nor does a message that a file wasn't saved.

**Every survivor is still named,** on a line of its own. If those lines leave no room, the tree is
cut to one row and the report runs over N.

## Grading a class
This runs every submission in a folder, and then says how each one ended:

```sh
for file in submissions/*.sh; do
  tmp/main --max-time 30s --linger 2s --summary class.jsonl \
    sh "$file" </dev/null >"$file.out" 2>"$file.err"
done

python3 -c '
import json
for run in map(json.loads, open("class.jsonl")):
    print(run["command"][-1], run["outcome"], run["command_exit"], run["pattern"])'
```

`--max-time` stops a submission that hangs, and `--linger` one that exits and leaves a server behind.
A limit has no burst allowance, and acts at the first sample after it passes, unless the run is over
by then. The run is frozen, recorded, ended and reported as for a breach, but with no pattern. A
broken budget comes before either limit. If both have passed, the earlier is named, or `--max-time`
on a tie.

`--summary` adds one line of JSON once the run is over or has been ended, and keeps earlier lines.
Many watchers may share the file at once. Go by `outcome` and not by the exit code, since a student's
script can exit with 123 too.

| Key | Value |
|-|-|
| `command` | The command and its arguments, as a list. Bytes that aren't UTF-8 become U+FFFD |
| `outcome` | `finished`; the broken budget (`depth`, `live`, `uncollected` or `rate`); `time`; `linger`; `signal`, if forkwatch received one; or `unstarted`, if the command couldn't be run or wasn't found |
| `command_exit` | The command's own exit code if it ended by itself, even in a run that was stopped later. Otherwise null |
| `pattern` | The words after "Pattern: " in the report, or null |
| `seconds` | How long the run lasted until it finished or was stopped |
| `peaks` | The highest `depth`, `live` and `uncollected` that a sample was judged on, and `births_ahead`, the furthest that births ran ahead of `--max-rate`, rounded up |
| `survivors` | The pids of the report's survivors |
| `all_ended` | false if anything survived or may have |

An `unstarted` run's seconds and peaks are 0. Wrong options add no line.

`--record` replaces what's in its file, so giving it the summary's, by any spelling or link, is
refused as a wrong option. Both may go where nothing can be erased, such as /dev/null or a terminal.

### Choosing budgets
Run a model solution several times, with budgets so high that it isn't stopped, and with the
`--max-rate` that you'll grade with. Then take the highest of each peak:

```sh
for try in 1 2 3 4 5; do
  tmp/main --max-depth 1000 --max-live 10000 --max-uncollected 10000 --burst-births 1000000 \
    --summary model.jsonl sh model.sh
done

python3 -c '
import json
runs = [json.loads(line) for line in open("model.jsonl")]
for key in runs[0]["peaks"]:
    print(key, max(run["peaks"][key] for run in runs))
print("seconds", max(run["seconds"] for run in runs))'
```

With `--burst-factor 1`, the peaks are the least `--max-depth`, `--max-live`, `--max-uncollected` and
`--burst-births` that would have left those samples alone, except that none of these can be set
below 1. **Leave room to spare.** Samples vary from run to run and miss short-lived processes, and a
correct submission may need more than the model. Doubling each peak and adding 5 is a fair start, as
is several times the model's seconds for `--max-time`. So for a depth of 3, 40 live, 0 uncollected
and 35 births ahead:

```sh
tmp/main --max-depth 11 --max-live 85 --max-uncollected 5 --burst-births 75 sh submission.sh
```

## Patterns
A run that's stopped for uncollected children, and has any in its record, is explained as missing
waits, however many parents share them. It's recursion only if no parent has more than half of them,
and some program is nested in itself five or more levels deep, leaving them out.

An explanation of missing waits names the parent that has the most, the earliest in the record on a
tie, and then counts the rest:

```
Pattern: missing waits
  python3 pool.py (pid 9534) had 12 finished children that it hadn't waited for.
  2 other parents had 21 more.
  A finished child stays as a zombie until its parent calls wait, waitpid or join.
```

A run that's stopped for live processes is a launching loop, whatever is nested in it, if some
recorded process meets all three of these:
- It has 20 or more recorded children, leaving out uncollected ones.
- None of its children has more than 10 recorded descendants.
- More than half of the record's live processes descend from it.

The explanation names that process and counts those children. The rule has a limit: a loop that
launches many young recursions is called a loop.

A launching loop that broke the birth rate is told to start fewer commands or raise `--max-rate`,
since it may already wait for every child. Any other is told to wait for some of its children.

Where neither rule applies, the pattern is a judgment from the tree's shape, and that has limits too:
- A few forked workers that each fork many *live* jobs look like a young fork bomb, and are called
  recursion.
- With `--burst-births` below about 500, too few parents may be seen to tell a loop that detaches
  its jobs from a script that starts itself and exits.

## Names
A live process is named by the whole name of the script or compiled program that it runs, without
folders or arguments. A script that's given to an interpreter is named as in `python3 pool.py`. A
fork that has started nothing else has the name of the process that it was forked from.

A finished process keeps that name if it ran one script or program for its last half second. **A
briefer one may have only the name that Linux keeps,** which is `sh` for `sh job.sh`, and at most 15
bytes. It may then be taken for another. One that starts a program and exits between two samples
keeps the name that it had before. Half a second may not be enough in a tree of thousands, or while
several names hang when they're read.

Linux's name also stands for a process that has renamed itself or can't be read, and in the list of
survivors.

## Options
Options go before the command, and whatever follows the command is passed to it.

| Option | Default | Meaning |
|-|-|-|
| `--max-depth N` | 16 | Generations, counting the command and any ancestors that have exited |
| `--max-live N` | 100 | Processes alive at once |
| `--max-uncollected N` | 30 | Finished children that nobody has waited for |
| `--max-rate N` | 100 | New processes a second |
| `--burst-factor N` | 2 | A burst may reach N times the first three budgets, |
| `--burst-time TIME` | 1s | and stay over them for this long |
| `--burst-births N` | 1000 | How many births a burst may run ahead of `--max-rate` |
| `--max-time TIME` | | Stop a run that isn't over this long after the command started. It has to be above zero |
| `--linger TIME` | | Stop a run that isn't over this long after the command was first seen to have exited. It may be `0s` |
| `--report-lines N` | | Keep the report to N lines by shortening its tree. N is a whole number from 16 up |
| `--record PATH` | | If the run is stopped, save every recorded process here, as tab-separated values |
| `--summary PATH` | | Add a line of JSON about the run to this file |

| Exit code | Meaning |
|-|-|
| The command's own | The run finished by itself |
| 123 | The run was stopped, and all of it has ended |
| 124 | The run was stopped, but some of it survived, or may have |
| 125 | An option was wrong, forkwatch failed, or the record or the summary wasn't saved. 124 comes first |
| 126, 127 | The command couldn't be run, or wasn't found |

forkwatch catches mistakes, and isn't a sandbox. A run can kill the watcher, or have another service
start processes for it. A fast fork bomb can fill the user's process limit before it's frozen.

**Stop forkwatch with SIGTERM (a plain `kill`) or Ctrl-C, and not with SIGKILL (`kill -9`).** SIGTERM
ends the whole run. SIGKILL ends only the command, and leaves the rest going with nobody watching.

## What's proved
A *member* is a process that forkwatch has traced to the run. A *scan* is one pass over the tree, and
a *sample* is what it counted. The proofs begin with the kernel's answers and end with what's asked
of it. They don't show that forkwatch finishes, or never crashes.

Several rules rely on reading `/proc` and the options, which is only tested. That includes which file
the record and the summary go to. If forkwatch is stopped by a signal, the exit codes below are only
tested too.

- **Tracing.** A process is traced only if the kernel named the watcher as its parent, or named a
  traced process that still had its pid afterwards. A signal to a single process can only be aimed
  at a traced one, by both its pid and its start time. The one exception is a signal to the
  watcher's own children in place of the command's group.
- **The command's group.** The command starts in a session of its own, and its process group is
  signaled too. Once the command has been collected, that's only done after a child of the watcher
  was sent the stop, or had finished, and was then seen in the group, which keeps its number from
  strangers. That the child is still there for the signal, and that the group holds no strangers, is
  only tested. So is that, with no such child, just the watcher's own children get the signal.
- **Counting.** No scan counts more members as live or uncollected than were last seen to be so, or
  a generation that none of them has. A scan that read everything counts just those. Each new member
  but the command is one birth. A process that's seen to have several threads is never read as
  finished. That scans find every process of the run, and otherwise give each the right status and
  generation, is only tested.
- **Budgets.** Given samples in order of time, a breach is reported exactly when a count is over its
  burst's ceiling, a count has been over budget for longer than a burst may last, or some stretch of
  births is further ahead of the rate than a burst may be. The breach is of a budget that was
  broken. The watch judges what each scan found, after recounting any live or uncollected members
  that seem to be over budget. It stops at the first breach, and never calls the run over while a
  member is known to be alive. A recount never exceeds the members that were seen. That it gives a
  number that the run really had, and isn't so low that a runaway goes on, is only tested. So are
  the samples' times, and that a scan is cut short only above the ceiling.
- **Peaks.** A watch's peaks are the highest counts in the samples that it judged, and the furthest
  that their births ran ahead, rounded up. With `--burst-factor 1` and the same rate, budgets leave
  those samples alone exactly when none is below its peak, given samples in order of time.
- **Time limits.** Each sample that's judged and breaks no budget is held against the limits. The
  watch stops for one only if it has passed and somebody is then found to be left, and takes no
  further sample if that's so. The limit that it gives is the earlier, or `--max-time` on a tie. The
  times themselves, including when the command is seen to exit, are only tested. So are finding
  whether anybody is left, and the report's words.
- **Leaving a run alone.** No member is frozen or killed unless a budget was broken, a time limit had
  passed or forkwatch itself was sent a signal.
- **Freezing.** Each member that's live when the freeze begins or ends is sent the stop, except for
  a newcomer that's found already stopped. The freeze succeeds exactly when its last three scans
  each read everything, noted no change, and saw every live member stopped or blocked in the kernel.
  Otherwise the report says that the tree never held still. That a scan notes every change is only
  tested, and so is how long the freeze keeps trying.
- **Ending.** Nothing is killed until the freeze has finished or given up, and the tree has been
  recorded in memory. Each member that's live then, or after the last scan, is sent the kill.
- **Recording.** The record has one entry for each member as the freeze left it, with its pid,
  parent, generation and status, and a name that begins with the one that Linux kept. For a name of
  15 bytes or more, that last part is only tested, as is completing it. `--record` writes a line for
  each entry, which begins with its pid. The other columns, and the script that follows an
  interpreter's name, are only tested.
- **Folding and drawing.** The branches' counts add up to the record, in all and for each program
  and status. Unless `--report-lines` shortens it, the printed report has exactly one row for each
  branch, which begins with its count. Either way, the rows' counts add up to the printed total,
  which is the record's. That each process is drawn below the right ancestors is only tested. So are
  the names and notes that follow the counts.
- **The report's length.** A report keeps to `--report-lines`, unless it names two or more survivors
  and its tree is down to one row. A report that fits loses no row. Any other keeps as many of its
  top rows as there's room for, and then has one whose count is that of the rest. The rules below
  hold with any limit. That the lines which stay read exactly as they would without the option is
  only tested. So are the words "(in 29 more rows)", that no name can add a line break, and that the
  saved files are the same with the option and without it.
- **Missing waits.** A run that's stopped for uncollected children, and has any in its record, gets
  the pattern that the rule under "Patterns" gives, and the report has that pattern's heading. The
  rule goes by the recorded names, within the limit under "Names". Under any budget, missing waits
  pick the parent that has the most, the earliest on a tie, and their counts of finished children add
  up to the record's uncollected children. The number of other parents, and the words below the
  heading, are only tested.
- **Plain loops.** A run that's stopped for live processes, and whose record meets the three
  conditions under "Patterns", is explained as a launching loop, with a process that meets them and
  its count of children. That other runs aren't called loops by this rule is only tested, and so are
  the words below the heading.
- **Survivors.** Every member that's still known to be alive after the last scan, and every child
  that this scan found hidden, is listed as a survivor. Each survivor that's listed has a line with
  its pid in the printed report, and the exit code is then 124. If that scan couldn't read
  everything, or saw a change, the report calls it unsettled. The report closes with "Every process
  of the run has ended" exactly when the scan was settled and nobody is listed. That the scan finds
  them all is only tested, and it can't see below a process that `/proc` hides.
- **The summary.** With `--summary`, a watcher makes exactly one attempt to add its run's line, before
  any record or report, unless it left the watching to a copy of itself. If that fails, the exit code
  is 124 or 125. A stopped run's summary has the survivors, pattern and time that the report is made
  from, and `all_ended` is true exactly when the report says so. The other keys are only tested,
  including `outcome`, `command_exit`, and that `peaks` holds the watch's peaks. So are the JSON
  itself, and that the line stays whole among many watchers or when it doesn't fit.
- **Keeping the summary's lines.** Before the command is started, and again before the record is
  saved, forkwatch asks whether the record would replace the summary, and goes on only if it
  wouldn't. Telling that from the two paths is only tested.

## What else is only tested
- Scanning, freezing and ending run against a simulated kernel, in which processes fork, exit, thaw,
  reuse pids, refuse signals, hang and hide between any two calls. A member that hides after it was
  traced is tested only there.
- That live programs whose names begin alike are told apart is tested on drawn and real trees. So is
  that finished processes keep their names. That a name which hangs or can't be read doesn't keep a
  run from being stopped is tested only on the simulated kernel.
- That a helper sees the command exit is tested on real runs, and that a stranger who then gets its
  pid is spared, on the simulated kernel.
- Naming the pattern where neither fixed rule applies is tested on made-up and real trees.
- The scripts in test/ run the built program on real runaways: with bystanders, with members that
  leave their session or fork from a thread, and with a tree of over 2,000 processes.
- test/time_limits.py runs real commands that hang, linger, relay or end just in time. test/summary.py
  has 40 watchers share a file, and tries a closed standard error, a late signal and a line that
  doesn't fit.
- Shortened reports are compared with a slow model that cuts the whole report's text, at every limit.
  test/report_lines.py shortens those of real runs.
- test/survivors.py leaves real survivors, by having the kernel refuse the watcher's signals, lose
  its kills, hold a member for a debugger, or deny it `/proc`. With the kills lost, it also sees that
  every member really was frozen. It needs seccomp, ptrace and Landlock, and says if it lacked one.
