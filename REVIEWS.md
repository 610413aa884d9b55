# Reviews

## 2027-01-08, at 42f008c
I found five bugs, all in how a run is explained or its processes are named. In each, the run was
stopped and ended as it should be. Options are the defaults unless they're given.

These showed no fault:
- `--report-lines` at 16, around a report's own length and at 2^63 - 1, with malformed numbers, and
  with names that hold line breaks, escapes or the words of the last row. The counts always added up.
- Fork bombs, recursion through Python, Node and make, launching from 400 threads, forkwatch inside
  forkwatch, and trees of 8,251 processes and of 3,002 generations, which each took under 6 seconds.
- A busy pool within its budget, and 300 clean runs under `--linger 0s`, which were all left alone.
- Arguments that look like options or aren't UTF-8, ignored and blocked signals, few file
  descriptors, and a full standard error that doesn't block.
- A summary that was cut short, replaced during the run, reached by a link, or shared by 60 watchers.

I didn't try a run that fills the user's process limit, or one with another user's processes.

### Bugs, worst first
**1. Different scripts that have exited are taken for one recursive program.** Run `tmp/main sh main.sh`:

```sh
echo 'for i in $(seq 110); do sh job.sh; done' >main.sh
echo 'sh server.sh; true' >job.sh
echo 'sleep 9 & sleep 0.01' >server.sh
```

- Right: a launching loop in main.sh, since no script starts itself. That's the answer if the same
  scripts have `#!` lines and are run as `./job.sh` and so on.
- Got, in 10 of 10 runs: "Pattern: recursion", "sh starts itself, and was nested 3 levels deep", and
  advice to look for a missing base case.
- It hides missing waits too. Five different `sh` scripts called one another, and exited once the last
  had started a pool of 3 workers with 12 uncollected children each. That was "sh starts itself" in
  3 of 3 runs.
- README.md warns that finished processes' names "may be taken for one another", but describes
  that as a matter of names cut to 15 bytes. These names are short, and don't begin alike.

**2. A plain loop whose jobs use subshells is called recursion.** Run `tmp/main bash loop.sh`:

```sh
get() { sleep 9; }
seq 300 | while read i; do echo "$(get | wc -c)" & sleep 0.02; done
```

- Right: a launching loop. Nothing calls itself, and the tree only gets wider. That's the answer
  with `for i in $(seq 300)` in place of `seq 300 | while read i`. Neither of the limits under
  "Patterns" in README.md fits, since one process launches every job.
- Got, in 10 of 10 runs: "bash loop.sh starts itself, and was nested 5 levels deep". The summary has
  `"pattern":"recursion"`.

**3. Recursion is blamed on a wrapper, and not on the student's script.** Run `tmp/main sh grade.sh`:

```sh
echo 'timeout 20 sh again.sh 1; true' >grade.sh
echo '[ $1 -ge 60 ] && exec sleep 5; timeout 20 sh again.sh $(($1 + 1)); true' >again.sh
```

- Right: "sh again.sh starts itself", since that's where a base case would go.
- Got, in 10 of 10 runs: "timeout starts itself". The explanation never names again.sh.

**4. A live fork gets the name of a script that it never ran.**

```sh
echo 'sleep 5; true' >next.sh
echo '(sleep 5; true) & exec sh next.sh' | tmp/main --max-time 300ms sh
```

- Right: the subshell is `sh`. NOTES.md says "A live fork keeps its name if its parent goes on to run
  another file."
- Got: `sh next.sh` below `sh next.sh`, as if next.sh had forked.

**5. A Python program that's run as a folder loses its name.** With `import time; time.sleep(4)` in
`app/__main__.py`, run `tmp/main --max-time 1s python3 app/`.

- Right: `python3 app`, as it's named without the slash.
- Got: a row such as `python3 , pid 19420`.

### For the owner to decide
README.md or NOTES.md allows each of these, but they could hurt a user. I saw each one happen.

1. **A script that restarts itself can go unstopped if it's in a pipeline.** With a `#!/bin/sh` line,
   let relay.sh be `n=${1:-1}; sleep 0.02; if [ $n -lt 300 ]; then ./relay.sh $((n + 1)) & fi`.
   Alone, it's stopped at 33 generations. As `sh -c './relay.sh | cat'`, all 300 ran, and the summary
   said `finished` with a peak depth of 4. An endless one would need `--max-time`. NOTES.md gives an
   orphan "the lowest generation that it could have", but README.md says that `--max-depth` counts
   ancestors that have exited, and has no warning of this.
2. **Giving `--record` and `--summary` the same file erases the class's results.** The first stopped
   run replaced every line, its own included, and exited with 123 and no message. README.md says to
   use another file. Should it be refused?
3. **`--record` follows a link that the run leaves at its path.** With `--record run.tsv`, a command
   that ran `ln -s victim run.tsv` and was then stopped had the file `victim` overwritten.
4. **The pattern can be wrong, and the report shows no doubt.**
   - A script that starts 20 `sleep`s and then calls itself was a "launching loop" in 10 of 10 runs,
     though its tree showed it nested a dozen deep. With 10 `sleep`s it's recursion. README.md calls the
     pattern a judgment, but doesn't list this limit.
   - As README.md warns, 4 forked workers with 60 live jobs each are recursion. So was a loop of
     `(/bin/true &)` under `--burst-births 20`, in 19 of 20 runs: "true starts itself".
5. **A run that wasn't really watched is summarized as `finished`, with no warning.** So it was for
   300 live processes that `/proc` hid, for 300 while the run had suspended the watcher, and for a C
   loop that forked and waited about 700 times a second, whose `births_ahead` was 3.
6. **A submission that runs `kill -9 $PPID` gets no line in the summary,** and its children run on.
7. **Two links can be taken for one program, despite rule 9.** week3_assignment_a and
   week3_assignment_b, both links to week3_assignment_all, shared one row under that name.
8. **Survivors take a report over `--report-lines`.** With 20 of them and a limit of 16, it had 28
   lines. This is the open question in NOTES.md.

## 2027-01-08, second review, at ec8782d
The code is still that of 42f008c. I looked where the first review didn't, and found five more bugs.
The first stops a correct submission, and the others are in the report. Options are the defaults
unless they're given.

These showed no fault:
- The command's limits, file descriptors and environment, lookups in odd PATHs, and a watcher that
  has to start a copy of itself, with arguments that aren't UTF-8.
- Times in many forms, from `1ns` to `9999999999h`, and the highest budgets.
- Loops under `strace -f`, `gdb`, `make -j`, `xargs -P0`, job control, Node's `exec` and each way that
  Python's `multiprocessing` starts workers. Eight runaways at once left a bystander alone.
- 5,000 threads, threads that come and go during a loop, a main thread that has exited, and 5,000
  `exec`s from a second thread.
- 60,000 orphans in one run, so that pids were reused. The watcher kept to 3 MB and 10 descriptors.
- `--record` and `--summary` to standard output, and a summary in the file that the command prints to.

I too didn't try a full process limit, or another user's processes.

### Bugs, worst first
**1. A script whose helper waits for it to exit never finishes.** Run `tmp/main sh spin.sh`:

```sh
echo '(while kill -0 $$ 2>/dev/null; do sleep 0.1; done) & sleep 0.3' >spin.sh
```

- Right: `finished` after 0.3 seconds, as it is without forkwatch, and as
  `tmp/main sh -c 'sh spin.sh; true'` is. This is the usual way to tie a spinner or a keep-alive to a
  script. It keeps to every budget, and by itself it leaves nothing running (rules 2 and 10).
- Got: the helper never sees the script go. The run went on until `--max-time 20s` stopped it. With
  README.md's `--max-time 30s --linger 2s`, 10 of 10 runs had the outcome `linger`, whose report tells
  the student "The command exited, but left processes running."
- `tail --pid=$$ -f log &` hangs in the same way.

**2. A broken birth rate is blamed on a slow loop that kept to it.** Run
`tmp/main --burst-births 75 sh main.sh`, which is the allowance in README.md's "Choosing budgets":

```sh
echo 'sh spinner.sh & sleep 10; sh fast.sh; wait' >main.sh
echo 'for i in $(seq 300); do sleep 0.05; done' >spinner.sh
echo 'for i in $(seq 500); do sleep 0.002; done' >fast.sh
```

- Right: fast.sh, which is stopped when it's run alone. spinner.sh starts 20 processes a second, of
  the 100 allowed, and alone it finishes with a `births_ahead` of 1.
- Got, in 10 of 10 runs: "sh spinner.sh (pid N) was seen to launch 210 processes", or about that
  many, and advice to start fewer commands in it. The explanation never names fast.sh.
- It happens with the default options too, if the spinner sleeps 0.02 seconds a turn and has 40
  seconds' start on a fast loop of 3,000.

**3. A launching loop becomes recursion when a grader runs it through a shell.** Run
`tmp/main python3 grade.py`:

```sh
echo 'import os; os.system("python3 student.py")' >grade.py
echo 'import os; os.system("sleep 9")' >job.py
cat >student.py <<'END'
import subprocess, time
for _ in range(80):
    subprocess.Popen("python3 job.py", shell=True)
    time.sleep(0.1)
END
```

- Right: a launching loop in student.py, as it is for `tmp/main python3 student.py`. Nothing calls
  itself, and one process launches every job.
- Got, in 6 of 10 runs: "Pattern: recursion", "sh -c starts itself, and was nested 3 levels deep",
  and advice to look for a missing base case. The other 4 were right.
- This isn't the first review's bug 1, since no process here has exited.

**4. The tree draws processes below the wrong parent, with no recursion in the run.** Run
`tmp/main --max-time 500ms python3 a.py`:

```sh
echo 'import os; os.system("python3 b.py")' >a.py
echo 'import os; os.system("python3 c.py")' >b.py
echo 'import os; os.system("sleep 9")' >c.py
```

- Right: one chain, with `sleep` somewhere below c.py, which started it. `--record` has it so.
- Got: c.py has no children, and `sleep` is its sibling.

  ```
  1     └─ python3 b.py, pid 22220
  2        └─ sh -c, nested through generations 4 to 6
  1           ├─ python3 c.py, pid 22222
  1           └─ sleep, pid 22224
  ```
- It can hide a runaway's source. With make, a grader's `os.system`, and a student.py that looped on
  `Popen("sleep 9", shell=True)`, the explanation said that student.py had launched 105 processes.
  The tree had one process below it, and drew the rest above it and beside it.

**5. A script that's named with a number gets its name twice.** Put `#!/bin/sh` and `sleep 5; true`
in `1.sh`, and run `tmp/main --max-time 200ms ./1.sh`.

- Right: `1.sh`, as `ex02.sh` is named `ex02.sh`.
- Got: `1.sh 1.sh`, in the tree and the record. A recursive one is explained as "1.sh 1.sh starts
  itself". `02.sh` does the same.

### For the owner to decide
I saw each of these happen. The docs allow them or don't say, but they could hurt a user.

1. **A correct submission can fail only under forkwatch.** `import os; os.setpgrp()`, the usual first
   step for a script that cleans up its own children, raises PermissionError, and the summary says
   `finished` with `command_exit` 1. It works from a script, with job control and under `timeout`.
   NOTES.md says that the command has its own session, but gives only /dev/tty as a consequence.
2. **An orphan's parent isn't process 1.** `getppid()` gave 1 without forkwatch, and the watcher's pid
   with it. So an exercise that waits for 1 would never finish. README.md doesn't warn of this.
3. **A script that restarts itself goes unstopped if any earlier helper is alive,** and not only in a
   pipeline, as the first review found. As `sh relay.sh`,
   `n=${1:-1}; sleep 5 & sleep 0.02; if [ $n -lt 95 ]; then sh relay.sh $((n+1)) & fi` ran all 95
   generations, and was `finished` with a peak depth of 5.
4. **A breach of `--max-live` can be explained as missing waits,** though finished children don't
   count toward it. Under `--max-live 10`, a parent with 28 of those, within their budget, then
   launched 20 `sleep`s. It was told only to wait for the finished ones, which wouldn't save the run.
5. **`--record` refuses a pipe, and says so only when the record is lost.** `--record >(cat >run.tsv)`
   ended with 125 after the run was killed, though `--summary >(cat)` works. A named pipe is refused
   for both. A summary's missing folder is also found only after the run.
6. **A stopped run can leave the terminal without echo,** as `--max-time 500ms bash -c 'read -s -t 3 x'`
   does. Should forkwatch put the terminal's settings back?
7. **Only some interpreters' scripts are named.** `java S.java` is `java`, and `awk -f s.awk` is `awk`.
   README.md's "Names" doesn't say which are known.
8. **Signals 16, 32 and 33 kill the watcher with no report and no summary line.** NOTES.md says that
   only of SIGKILL and a crash's signals. They're rare, so a word there may be enough.
