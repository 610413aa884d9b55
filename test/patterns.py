#!/usr/bin/env python3
"""Real runaways of each kind are ended and explained, and the drawn counts add up."""
import re

from harness import EXAMPLES, FAILED, STOPPED, pool, read_record, run, script


def check(pattern, *arguments):
    report = run(STOPPED, "--record", "record.tsv", *arguments)[1]
    assert f"\nPattern: {pattern}\n" in report, report
    assert report.endswith("\nEvery process of the run has ended.\n"), report
    assert "never held still" not in report, report
    tree = report.split("\n\n")[1]
    *counts, total = [int(n.replace(",", "")) for n in re.findall(r"^ +([\d,]+)  ", tree, re.M)]
    assert sum(counts) == total == len(read_record("record.tsv")), report
    return report


check("recursion", EXAMPLES / "recursion.sh")
check("launching loop", EXAMPLES / "loop.sh")
check("missing waits", EXAMPLES / "no_waits.py")

# Recursion through system(), with a shell between each two copies.
report = check("recursion", "--max-depth", 4, "python3", script("again.py", """
import os, sys, time
level = int(sys.argv[1])
os.system(f"python3 again.py {level + 1}; true") if level < 20 else time.sleep(30)
"""), 1)
assert "python3 again.py starts itself" in report, report

# The classic shell bomb, whose parents exit at once, cut off at 512 leaves.
check("recursion", "bash", script("bomb.sh", """
f() { [ $1 -lt 9 ] || exec sleep 30; f $(($1 + 1)) | f $(($1 + 1)) & }
f 0
"""))

# A fork bomb whose members each leave for a session of their own, cut off at 512 members.
check("recursion", "python3", script("bomb.py", """
import os, time
for _ in range(9):
    if os.fork() == 0:
        os.setsid()
time.sleep(30)
"""))

# One that only begins once the command is gone.
check("recursion", "python3", script("late_bomb.py", """
import os, time
command = os.getpid()
if os.fork() == 0:
    while os.path.exists(f"/proc/{command}"):
        time.sleep(0.01)
    for _ in range(9):
        os.fork()
    time.sleep(30)
"""))

# A relay that changes its pid and its session as fast as it can.
check("recursion", "python3", script("hop.py", """
import os, time
for _ in range(3000):
    if os.fork():
        os._exit(0)
    os.setsid()
time.sleep(30)
"""))

check("launching loop", "sh", "-c", "for i in $(seq 500); do (sleep 30 &); done; sleep 30")

# A loop that detaches its jobs isn't a relay, even if they're shells or it's stopped early.
check("launching loop", "sh", "-c", "for i in $(seq 500); do (sh -c 'sleep 30; :' &); done; sleep 30")
check("launching loop", "--max-rate", 1, "--burst-births", 20,
      "sh", "-c", "for i in $(seq 500); do (sleep 30 &); done; sleep 30")

# A loop is a loop whatever is nested in its jobs.
report = check("launching loop", "bash", script("loop.sh", """
get() { sleep 30; }
seq 300 | while read i; do echo "$(get | wc -c)" & sleep 0.02; done
"""))
assert "\n  bash loop.sh (pid " in report, report
report = check("launching loop", "--max-live", 215, "python3", script("jobs.py", """
import os, time
for _ in range(20):
    if os.fork() == 0:
        for _ in range(10):
            if os.fork():
                break
        time.sleep(30)
        os._exit(0)
time.sleep(30)
"""))
assert "was seen to launch 20 processes." in report, report

# A loop that only ever has one child breaks the birth rate.
report = check("launching loop", "--max-rate", 1, "--burst-births", 20,
               "sh", "-c", "for i in $(seq 1000); do sleep 0.01; done")
assert "--max-rate" in report, report

# Only a loop that makes a crowd is told to wait.
report = check("launching loop", "--max-rate", 1, "--burst-births", 20,
               "sh", script("steps.sh", "for i in $(seq 200); do sleep 0.03; done\n"))
assert "ends. If it does, start fewer commands in it, or raise --max-rate.\n" in report, report
report = check("launching loop", "--max-live", 10,
               "sh", script("crowd.sh", "for i in $(seq 60); do sleep 30 & done\nwait\n"))
assert "have it wait for some children before it launches more.\n" in report, report

# Forked workers that never wait for their jobs.
check("missing waits", "python3", pool([50] * 3))
check("missing waits", "python3", pool([30] * 8, job_seconds=0.15))
report = check("missing waits", "python3", pool([11, 12, 10]))
assert "\n  2 other parents had 21 more.\n" in report, report
report = check("missing waits", "python3", pool([15, 20]))
assert "\n  1 other parent had 15 more.\n" in report, report

# A chain that leaves two finished children at each level is recursion from five levels on.
chain = script("chain.py", """
import os, sys, time
levels = int(sys.argv[1])
for level in range(1, levels + 1):
    for _ in range(2):
        if os.fork() == 0:
            os._exit(0)
    if level == levels or os.fork() != 0:
        break
time.sleep(30)
""")
report = check("missing waits", "--max-uncollected", 6, "python3", chain, 4)
assert "\n  3 other parents had 6 more.\n" in report, report
check("recursion", "--max-uncollected", 6, "python3", chain, 5)

# A wide tree is folded into a few lines.
report = check("launching loop", "--max-live", 2000, "--burst-factor", 1, "--max-rate", 1000000,
               "sh", "-c", "for i in $(seq 2100); do sleep 30 & done; wait")
assert len(report.splitlines()) < 20, report

# If the record can't be saved, the run is still ended and reported.
report = run(FAILED, "--record", "missing/record.tsv", EXAMPLES / "loop.sh")[1]
assert "Pattern: launching loop" in report and "the record wasn't saved" in report, report
