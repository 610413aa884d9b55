#!/usr/bin/env python3
"""Real programs are known by their whole names, though Linux keeps only the first 15 bytes."""
import os
import shutil
from pathlib import Path

from harness import STOPPED, pool, read_record, run, script

CROWD = "for i in $(seq 12); do sleep 30 & done\nwait"


def shell_script(name, body):
    return script(name, f"#!/bin/sh\n{body}\ntrue\n")


def assignment(name, body):
    return shell_script(f"week3_assignment_{name}.sh", body)


def check(expected, *arguments):
    """Returns the names in the saved record."""
    report = run(STOPPED, "--record", "record.tsv", *arguments)[1]
    assert expected in report, (expected, report)
    return {row.program for row in read_record("record.tsv")}


# A loop of scripts that call one another isn't recursion.
task = assignment("task", "sleep 30")
worker = assignment("worker", assignment("helper", task))
main = assignment("main", f"for i in 1 2 3 4 5 6 7 8 9 10; do {worker} & done\nwait")
names = check("Pattern: launching loop", "--max-live", 30, main)
assert names == {"sleep", *map(str, Path().glob("week3_*"))}, names

# A real recursion is blamed on the right file, at the right depth.
helper = assignment("helper", 'if [ $1 -lt 6 ]; then "$0" $(($1 + 1)); else sleep 30; fi')
six_deep = "  week3_assignment_helper.sh starts itself, and was nested 6 levels deep."
check(six_deep, "--max-depth", 6, assignment("main", f"{helper} 1"))

# A chain of five scripts doesn't take the blame for missing waits.
command = "python3 " + pool([12] * 3, pause=0)
for step in [5, 4, 3, 2, 1]:
    command = assignment(step, command)
check("2 other parents had 24 more.", command)

# Nor does it once they've exited, whether they were given to a shell or have long names.
for start_step in [lambda step, body: "sh " + script(f"step{step}.sh", body), assignment]:
    command = "(sleep 1.5; exec python3 pool.py)"
    for step in [5, 4, 3, 2, 1]:
        command = start_step(step, f"{command} &\nsleep 0.8")
    assert len(check("2 other parents had 24 more.", *command.split())) == 6

# The script that left a server behind is named, and not the one that its process ran before.
script("server.sh", "sleep 30 &\nsleep 0.8")
script("setup.sh", "sleep 0.3\nexec sh server.sh")
names = check("  1  └─ sh server.sh, pid ", "--linger", "200ms",
              "sh", script("main.sh", "sh setup.sh\ntrue"))
assert names == {"sh main.sh", "sh server.sh", "sleep"}, names

# A compiled program has its whole name too.
timer = shutil.copy("/bin/sleep", "./countdown_timer_program")
check("8  └─ countdown_timer_program\n", "--max-live", 5,
      "sh", "-c", f"for i in 1 2 3 4 5 6 7 8; do {timer} 30 & done; wait")

# That holds if it's started under another's name or through a link, or its file has been removed.
os.symlink("/bin/sleep", "countdown_timer_link")
shutil.copy(timer, "countdown_timer_removed")
names = check("Pattern: launching loop", "--max-live", 5, "bash", "-c", f"""
    started() {{ until grep -q countdown /proc/$!/comm; do sleep 0.01; done; }}
    exec -a countdown_timer_other {timer} 30 & started
    ./countdown_timer_link 30 & started
    ./countdown_timer_removed 30 & started
    rm countdown_timer_removed
    {CROWD}
""")
timers = {f"countdown_timer_{ending}" for ending in ["program", "link", "removed"]}
assert names - {"bash -c", "sleep"} == timers, names

# Linux may cut a name in the middle of a letter.
check("  第3週の課題その1.sh (pid ", "--max-live", 5, shell_script("第3週の課題その1.sh", CROWD))

# A script's name has none of its arguments, its folders or its interpreter's options.
check("  countdown_timer (pid ", "--max-live", 5,
      shell_script("countdown_timer", CROWD), "countdown_timer_log.txt")
os.mkdir("hw")
check("  week3_assignment_a copy.sh (pid ", "--max-live", 5,
      script("hw/week3_assignment_a copy.sh", f"#!/bin/sh -e\n{CROWD}\n"), "notes.txt")

# A numbered script isn't taken for a version of its interpreter.
for name in ["1.sh", "02.sh"]:
    numbered = shell_script(name, '[ $1 -ge 40 ] && exec sleep 30\n"$0" $(($1 + 1))')
    assert check(f"\n  {name} starts itself", "--max-depth", 6, numbered, 1) - {"sleep"} == {name}
    check(f"  sh {name}, pid ", "--max-depth", 6, "sh", numbered, 1)

# A script that starts itself and exits is recursion.
again = assignment("again", 'if [ $1 -lt 7 ]; then "$0" $(($1 + 1)) & sleep 0.2; else sleep 30; fi')
starts_itself = "Pattern: recursion\n  week3_assignment_again.sh starts itself"
check(starts_itself, "--max-depth", 6, again, 1)

# So is one that exits at once, and leaves a job behind each time.
assignment("again", 'sleep 30 &\nif [ $1 -lt 12 ]; then "$0" $(($1 + 1)) & else wait; fi')
check("Pattern: recursion", "--max-live", 12, again, 1)

# A loop that exits before its workers do is still a loop.
assignment("worker", "sleep 30")
check("Pattern: launching loop", "--max-live", 30,
      assignment("main", f"for i in $(seq 20); do {worker} & done"))
