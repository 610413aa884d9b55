#!/usr/bin/env python3
"""Real processes that outlive the kill are named, and the watcher doesn't wait for them."""
import json
import os
import re
import signal
import subprocess
import sys
from contextlib import contextmanager, suppress
from pathlib import Path

import restricted
from harness import (
    PROGRAM, STOPPED, SURVIVED, Unsupported, case, finish, read_record, script, start, state_of,
)

# The command, a child, and a child and grandchild in a session of their own each print their pid.
FAMILY = script("family.py", """
import ctypes, os, time
ctypes.CDLL(None).prctl(1, 0)  # Don't die with the watcher. Running sudo has this effect too.
def announce():
    os.write(1, b"%d\\n" % os.getpid())
announce()
if os.fork() == 0:
    announce()
elif os.fork() == 0:
    os.setsid()
    os.fork()
    announce()
time.sleep(60)
""")


def prefix_for(restriction):
    prefix = [sys.executable, restricted.__file__, restriction] if restriction else []
    if subprocess.run([*prefix, "true"]).returncode == restricted.UNSUPPORTED:
        raise Unsupported(restriction)
    return prefix


@contextmanager
def watched_family(
    restriction=None, command=(sys.executable, FAMILY), summary="runs.jsonl", options=(), members=4,
):
    """Yields the watcher and the members' pids, the command's first. It ends them afterwards."""
    prefix = prefix_for(restriction)
    with open("report.txt", "w") as report:  # The survivors would hold a pipe open.
        watcher = subprocess.Popen(
            [*prefix, PROGRAM, "--record", "record.tsv", "--summary", summary, *options, *command],
            stdout=subprocess.PIPE, stderr=report,
        )
    pids = [int(watcher.stdout.readline()) for _ in range(members)]
    handles = [os.pidfd_open(pid) for pid in pids]
    try:
        yield watcher, pids
    finally:
        watcher.kill()
        for handle in handles:
            with suppress(ProcessLookupError):
                signal.pidfd_send_signal(handle, signal.SIGKILL)


def stop(watcher):
    """Has the watcher stop its run. Returns the report, and what it says of each survivor."""
    watcher.terminate()
    code = watcher.wait(timeout=30)
    report = Path("report.txt").read_text()
    assert code == SURVIVED and "Every process of the run has ended" not in report, (code, report)
    named = re.findall(r"^SURVIVED: pid (\d+), .*which (.*)$", report, re.M)
    line = json.loads(Path("runs.jsonl").read_text().splitlines()[-1])
    assert line["survivors"] == [int(pid) for pid, _ in named], (line, report)
    assert (line["outcome"], line["command_exit"], line["all_ended"]) == ("signal", None, False), line
    return report, {int(pid): why for pid, why in named}


@case
def members_that_refuse_signals_run_on():
    with watched_family("refused-signals") as (watcher, pids):
        report, named = stop(watcher)
        assert named == dict.fromkeys(pids, "this user couldn't signal"), report
        assert "never held still" in report, report
        assert all(state_of(pid) == "S" for pid in pids)


@case
def members_that_run_on_are_recorded_by_their_whole_names():
    name = "week3_assignment_family.py"
    command = script(name, f"#!{sys.executable}\n{Path(FAMILY).read_text()}")
    with watched_family("refused-signals", [command]) as (watcher, _):
        stop(watcher)
        rows = read_record("record.tsv")
        assert [row.program for row in rows] == [name] * 4, rows


@case
def members_whose_kills_are_lost_were_frozen_and_recorded():
    with watched_family("lost-kills") as (watcher, pids):
        report, named = stop(watcher)
        assert named == dict.fromkeys(pids, "was killed but hasn't exited"), report
        assert "never held still" not in report, report
        assert all(state_of(pid) == "T" for pid in pids)
        rows = read_record("record.tsv")
        assert sorted(int(row.pid) for row in rows) == sorted(pids), rows


@case
def only_the_member_that_a_debugger_holds_is_named():
    seize, detach, stop_at_exit = 0x4206, 17, 0x40
    with watched_family() as (watcher, (command, *others)):
        try:
            restricted.call(restricted.libc.ptrace, seize, command, 0, stop_at_exit)
        except OSError:
            raise Unsupported("ptrace")
        report, named = stop(watcher)
        assert named == {command: "was killed but hasn't exited"}, report
        assert state_of(command) == "t"
        for pid in others:
            with suppress(FileNotFoundError, ProcessLookupError):
                assert state_of(pid) == "Z"
        restricted.call(restricted.libc.ptrace, detach, command, 0, 0)


@case
def a_hidden_member_outside_the_group_is_named():
    with watched_family("hidden-processes") as (watcher, (_, *others)):
        [leader] = [pid for pid in others if os.getsid(pid) == pid]
        report, named = stop(watcher)
        assert named.get(leader) == "couldn't be inspected, and so wasn't signaled by itself", report
        assert state_of(leader) == "S"
        assert list(named) == [leader], report


@case
def survivors_come_before_a_lost_summary():
    with watched_family("refused-signals", summary="no_folder/runs.jsonl") as (watcher, _):
        watcher.terminate()
        assert watcher.wait(timeout=30) == SURVIVED
        assert "the summary wasn't saved" in Path("report.txt").read_text()


@case
def survivors_come_before_the_limit_on_lines():
    crowd = ["sh", "-c", "echo $$; for i in $(seq 19); do sleep 30 & echo $!; done; wait"]
    limit = ["--report-lines", "16"]
    with watched_family("refused-signals", crowd, options=limit, members=20) as (watcher, pids):
        report, named = stop(watcher)
        assert sorted(named) == sorted(pids), report
        assert re.search(r"\n\n  20  \(in \d more rows\)\n  ──\n", report), report


@case
def a_hidden_run_is_over_once_it_has_finished():
    command = [PROGRAM, "sh", "-c", "(sleep 0.3; echo late > late.txt) & exit 7"]
    assert subprocess.run([*prefix_for("hidden-processes"), *command], timeout=15).returncode == 7
    assert Path("late.txt").exists()


@case
def a_hidden_run_is_ended_after_its_command_has_gone():
    command = ["--linger", "200ms", "sh", "-c", "(sleep 30; true) & exit 7"]
    finish(start(*command, prefix=prefix_for("hidden-processes")), STOPPED)
