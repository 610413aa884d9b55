# Reviews

## 2027-01-08, at 42f008c
I found five bugs, all in how a run is explained or its processes are named. In each, the run was
stopped and ended as it should be. Options are the defaults unless they're given.

These showed no fault:
- `--report-lines` at 16, around a report's own length and at 2^63 - 1, with malformed numbers, and
  with names that hold line breaks, escapes or the words of the last row. The counts always added up.
- Fork bombs, recursion through Python, Node and make, launching from 400 threads, forkwatch inside
  forkwatch, and trees of 8,251 processes and of 3,002 generations, which each took under 6 seconds.
- A busy pool within its budget, and 300 clean runs under `--linger 0s`, which were all left alone.
- Arguments that look like options or aren't UTF-8, ignored and blocked signals, few file
  descriptors, and a full standard error that doesn't block.
- A summary that was cut short, replaced during the run, reached by a link, or shared by 60 watchers.

I didn't try a run that fills the user's process limit, or one with another user's processes.

### Bugs, worst first
**1. Different scripts that have exited are taken for one recursive program.** Run `tmp/main sh main.sh`:

```sh
echo 'for i in $(seq 110); do sh job.sh; done' >main.sh
echo 'sh server.sh; true' >job.sh
echo 'sleep 9 & sleep 0.01' >server.sh
```

- Right: a launching loop in main.sh, since no script starts itself. That's the answer if the same
  scripts have `#!` lines and are run as `./job.sh` and so on.
- Got, in 10 of 10 runs: "Pattern: recursion", "sh starts itself, and was nested 3 levels deep", and
  advice to look for a missing base case.
- It hides missing waits too. Five different `sh` scripts called one another, and exited once the last
  had started a pool of 3 workers with 12 uncollected children each. That was "sh starts itself" in
  3 of 3 runs.
- README.md warns that finished processes' names "may be taken for one another", but describes
  that as a matter of names cut to 15 bytes. These names are short, and don't begin alike.

**2. A plain loop whose jobs use subshells is called recursion.** Run `tmp/main bash loop.sh`:

```sh
get() { sleep 9; }
seq 300 | while read i; do echo "$(get | wc -c)" & sleep 0.02; done
```

- Right: a launching loop. Nothing calls itself, and the tree only gets wider. That's the answer
  with `for i in $(seq 300)` in place of `seq 300 | while read i`. Neither of the limits under
  "Patterns" in README.md fits, since one process launches every job.
- Got, in 10 of 10 runs: "bash loop.sh starts itself, and was nested 5 levels deep". The summary has
  `"pattern":"recursion"`.

**3. Recursion is blamed on a wrapper, and not on the student's script.** Run `tmp/main sh grade.sh`:

```sh
echo 'timeout 20 sh again.sh 1; true' >grade.sh
echo '[ $1 -ge 60 ] && exec sleep 5; timeout 20 sh again.sh $(($1 + 1)); true' >again.sh
```

- Right: "sh again.sh starts itself", since that's where a base case would go.
- Got, in 10 of 10 runs: "timeout starts itself". The explanation never names again.sh.

**4. A live fork gets the name of a script that it never ran.**

```sh
echo 'sleep 5; true' >next.sh
echo '(sleep 5; true) & exec sh next.sh' | tmp/main --max-time 300ms sh
```

- Right: the subshell is `sh`. NOTES.md says "A live fork keeps its name if its parent goes on to run
  another file."
- Got: `sh next.sh` below `sh next.sh`, as if next.sh had forked.

**5. A Python program that's run as a folder loses its name.** With `import time; time.sleep(4)` in
`app/__main__.py`, run `tmp/main --max-time 1s python3 app/`.

- Right: `python3 app`, as it's named without the slash.
- Got: a row such as `python3 , pid 19420`.

### For the owner to decide
README.md or NOTES.md allows each of these, but they could hurt a user. I saw each one happen.

1. **A script that restarts itself can go unstopped if it's in a pipeline.** With a `#!/bin/sh` line,
   let relay.sh be `n=${1:-1}; sleep 0.02; if [ $n -lt 300 ]; then ./relay.sh $((n + 1)) & fi`.
   Alone, it's stopped at 33 generations. As `sh -c './relay.sh | cat'`, all 300 ran, and the summary
   said `finished` with a peak depth of 4. An endless one would need `--max-time`. NOTES.md gives an
   orphan "the lowest generation that it could have", but README.md says that `--max-depth` counts
   ancestors that have exited, and has no warning of this.
2. **Giving `--record` and `--summary` the same file erases the class's results.** The first stopped
   run replaced every line, its own included, and exited with 123 and no message. README.md says to
   use another file. Should it be refused?
3. **`--record` follows a link that the run leaves at its path.** With `--record run.tsv`, a command
   that ran `ln -s victim run.tsv` and was then stopped had the file `victim` overwritten.
4. **The pattern can be wrong, and the report shows no doubt.**
   - A script that starts 20 `sleep`s and then calls itself was a "launching loop" in 10 of 10 runs,
     though its tree showed it nested a dozen deep. With 10 `sleep`s it's recursion. README.md calls the
     pattern a judgment, but doesn't list this limit.
   - As README.md warns, 4 forked workers with 60 live jobs each are recursion. So was a loop of
     `(/bin/true &)` under `--burst-births 20`, in 19 of 20 runs: "true starts itself".
5. **A run that wasn't really watched is summarized as `finished`, with no warning.** So it was for
   300 live processes that `/proc` hid, for 300 while the run had suspended the watcher, and for a C
   loop that forked and waited about 700 times a second, whose `births_ahead` was 3.
6. **A submission that runs `kill -9 $PPID` gets no line in the summary,** and its children run on.
7. **Two links can be taken for one program, despite rule 9.** week3_assignment_a and
   week3_assignment_b, both links to week3_assignment_all, shared one row under that name.
8. **Survivors take a report over `--report-lines`.** With 20 of them and a limit of 16, it had 28
   lines. This is the open question in NOTES.md.
