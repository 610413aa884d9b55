# Notes

## Rules that must always hold
1. Only processes traced to this run are frozen or killed, even if the command has gone and a
   stranger has its pid. Once the command has been collected, its group is signaled only just after
   a child of the watcher was stopped and seen in it. Those are two steps, so this rule relies on
   three things not all happening between them: that child leaves the session, a stranger gets the
   command's pid, and the stranger starts a group.
2. A run that keeps to its budgets, or bursts briefly within its allowance, is left alone until a
   time limit passes.
3. A run that is seen to outgrow its allowance is stopped.
4. The tree is frozen and recorded before any of it is killed.
5. The counts in the folded tree add up to the recorded tree.
6. Any process that survives is named in the report, on a line of its own.
7. A run that's stopped for uncollected children, and has any in its record, is explained as missing
   waits, however many parents share them. The one exception is recursion: no parent has more than
   half of them, and some program is nested in itself five or more levels deep without them.
8. The finished children that an explanation of missing waits counts add up to the uncollected
   children in the record.
9. Live processes that run differently named files, and haven't renamed themselves, are never taken
   for one program because their names begin alike. The exception is links: two long links to one
   file can share that file's name, if all three names have the same first 15 bytes.
10. A run is never stopped for a time limit that hasn't passed, and one that's seen to outlast a
    limit is stopped. `--linger` never stops a command that leaves nothing behind.
11. Each run adds exactly one whole line to a summary that can be saved, and that line agrees with
    the report. A run never loses a summary's lines by being given that file for its record too.
12. The peaks are the least that would do. With `--burst-factor 1` and the same `--max-rate`, budgets
    and `--burst-births` set to them would have left the same samples alone, and any lower wouldn't.
    Budgets and `--burst-births` start at 1, so a peak of 0 is given to them as 1.
13. `--report-lines` changes only the tree of a report that's longer than that, counting blank lines,
    whatever the run was stopped for. As few rows as will do go from the bottom of the tree, and one
    row that counts their processes takes their place. The report then fits, unless its survivors
    leave no room, in which case its tree is cut to one row and it runs over. Every other line, the
    saved record, the summary and the exit code are the same as without the option.
14. A run that's stopped for live processes is a launching loop, whatever is nested in it, if some
    recorded process has 20 or more children besides uncollected ones, has no child with more than
    10 descendants, and has more than half of the live processes among its own descendants. A
    child's 10 descendants include those that have exited or are uncollected.
15. A process whose name can't be read, or hangs when it's read, never keeps a runaway from being
    stopped.

## Other rules that a user would notice
- A time limit has passed once exactly its time has gone by. It stops a run only if some process is
  still alive after that, so finished children that the command never waited for don't count.
- Samples come every 1 ms while the tree is changing, and up to 20 ms apart while it isn't.
- A count of live or uncollected members that's over budget is checked by a second look, and only
  those that haven't changed are held against the run.
- A newcomer may have been born at any time since the last scan but one began, and gets the benefit
  of that doubt.
- Births count even if each child is waited for, so a long, fast loop of short commands can break
  the birth rate.
- An orphan whose parent was never seen gets the lowest generation that it could have.
- The watcher collects finished orphans itself, and they don't count as uncollected unless it can't.
  It collects the command within a sample or two as well, so a helper that waits for it sees it go.
- An uncollected child with no recorded parent, such as an orphan that a debugger holds, is no
  parent's, but counts toward the total that a parent needs over half of. Missing waits give it a
  line of its own, and name no parent if no parent has any.
- When the broken budget is uncollected children, the levels given for a recursion leave them out.
  Their descendants still count, and so do ancestors that have exited.
- The freeze is done when three scans in a row find no change and nobody running. Freezing and
  ending each give up after 3 seconds without progress, and the report then says so. The freeze
  gives up after just three scans if all who still run have refused the stop. A member that's
  blocked in the kernel doesn't count as running.
- A script's name is its interpreter's first argument that's neither an option nor an option's
  value. Only the common options are known, so a rare one's value may be taken for the script.
  A script with its own interpreter's very name, such as ./sh, is shown as `sh sh`.
- A long name is completed from the process's executable, or else its command line. So a script
  whose first 15 bytes are its interpreter's gets that interpreter's name, as a link does under
  rule 9. A process that renames itself after a path that it was given may get that path's whole name.
- A name is read when a process is seen to start a program, and every 200 ms after that. A read is
  given up after 20 ms, and then none is tried for 180 ms. Sampling comes first, for rule 15.
- Names are read again for the record. That may take 3 seconds in all, and for stopped members a
  second more, plus 1 ms a member. Any that are still unread keep the name that was read before, or
  else their first 15 bytes. Reading takes a thread, so none is read if the user's process limit
  fills before the watcher has one.
- A finished process whose name wasn't read gets the rest from a fork of its own, or from its
  parent if it's a fork. A live fork keeps its name if its parent goes on to run another file,
  unless its own looks incomplete. So a live fork of a bare `sh` can take the name of the script
  that its parent goes on to run.
- In judging recursion, unread names are guessed at. Finished ancestors whose cut names fit a script's
  count as its earlier copies, unless the tree suggests that they only launched it, so a recursion's
  levels may be out by a few. Unless the run was stopped for uncollected children, a finished
  interpreter whose script wasn't read is taken to run the last finished script before it in the
  record that has that interpreter. Neither guess affects the record or rule 7.
- A `--report-lines` above 2^63 - 1 is refused as out of range.
- Under `--report-lines`, even the command's own row may go. A tree of just one row keeps it, since
  replacing it would save nothing. The line `(parents that exited before they were seen)` is a row
  with no processes, and may be the last that stays.
- In a summary, the command ended by itself if it had ended before the watcher began to kill the run.
  One that refuses the kill and exits afterwards has no `command_exit`.
- A run is also `unstarted` if forkwatch itself failed before it could start the command.
- The peaks include the sample at which a run was stopped. A scan is cut short above the ceiling for
  live members, so a stopped run may have had more than its peaks say.
- The summary's line is saved before the record and the report. A watcher waits for as long as
  another holds the file's lock. A signal that comes then doesn't change the outcome, and limits the
  wait to 3 more seconds.
- If `--record` only comes to name the summary's file during the run, as by a new link, the record
  isn't saved. Standard output or error may take both, even if it goes to a file, but only if both
  options name it as /dev/stdout, /dev/stderr, /dev/fd/1 or /dev/fd/2.
- The command runs at 10 more niceness. It doesn't get the environment variables whose names begin
  with `STET_`.
- Any signal that would end the watcher, and that it can catch, ends the run as Ctrl-C does, with no
  pattern in the report. If nothing survived, and any record and summary were saved, the watcher
  then dies of that signal. Ctrl-Z is ignored, but SIGSTOP, SIGTTIN and SIGTTOU suspend the watcher.
- A child that /proc hides isn't traced, but it keeps the watch going, and is named as a survivor if
  the run is stopped. That lasts until it ends, if it's the command or an orphan, and otherwise until
  it's collected.
- A hidden process's descendants can't be found, and under `hidepid=2` a surviving parent's hidden
  child looks like one that has just left. The report names the ancestor that couldn't be inspected,
  or says that it may have missed some.
- A command that hides after it was traced counts as live until it ends. While any traced member
  can't be read, no scan counts as settled, and a report says so.
- A watcher that inherits children, or is process 1, starts a copy of itself to do the watching, so
  that they aren't taken for the run.
