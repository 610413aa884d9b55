#!/usr/bin/env python3
"""A run that outlasts a time limit is stopped, and one that doesn't is left alone."""
import os
import signal
import time
from textwrap import dedent

from harness import FAILED, STOPPED, case, finish, read_record, run, script, start, state_of

OUT_OF_TIME = "It ran out of time. --max-time is 500ms."
LINGERED = "The command exited, but left processes running. --linger is 200ms."
ROOMY = ["--max-depth", 1000000, "--max-rate", 1000000]


def stopped(second_line, *arguments):
    """Returns the run's output."""
    output, report = run(STOPPED, *arguments)
    assert report.splitlines()[1] == second_line and "Pattern" not in report, report
    return output


@case
def a_wrong_limit_is_refused():
    for wrong in ["--max-time=0s", "--max-time=-1s", "--linger=-1ms", "--linger=soon"]:
        assert wrong.partition("=")[0] in run(FAILED, wrong, "true")[1]


@case
def a_run_is_stopped_for_the_limit_that_it_outlasts():
    stuck = "echo started; sleep 30; echo never"
    output = stopped(OUT_OF_TIME, "--max-time", "500ms", "--record", "run.tsv", "sh", "-c", stuck)
    assert output == "started\n", output
    assert len(read_record("run.tsv")) == 2
    stopped(LINGERED, "--max-time", "20s", "--linger", "200ms", "sh", "-c", "sleep 30 & exit 3")
    stopped(OUT_OF_TIME, "--max-time", "500ms", "--linger", "20s", "sh", "-c", "sleep 30 & exit 3")


@case
def a_run_that_lingers_is_recorded_with_each_status():
    script("hold.py", """
        import os, time
        if os.fork() == 0:
            os._exit(0)
        time.sleep(30)
    """)
    main = script("main.sh", "python3 hold.py &\nsleep 1\n")
    report = run(STOPPED, "--linger", "500ms", "--record", "run.tsv", "sh", main)[1]
    assert "  3  recorded: 1 live, 1 uncollected, 1 exited" in report, report
    assert [(row.generation, row.status, row.program) for row in read_record("run.tsv")] == [
        ("1", "exited", "sh main.sh"),
        ("2", "live", "python3 hold.py"),
        ("3", "uncollected", "python3 hold.py"),
    ], report


@case
def linger_counts_from_the_commands_exit_and_not_from_its_start():
    late = "sleep 1.5; (sleep 0.3; echo saved) & exit 4"
    assert run(4, "--linger", "1s", "sh", "-c", late) == ("saved\n", "")


@case
def linger_never_stops_a_command_that_leaves_nothing_alive():
    """That holds whether or not the command waited for its children."""
    unwaited = dedent("""
        import os
        if (child := os.fork()) == 0:
            os._exit(0)
        os.waitid(os.P_PID, child, os.WEXITED | os.WNOWAIT)
        os._exit(0)
    """)
    for _ in range(30):
        for command in [["true"], ["sh", "-c", "sleep 0.01 | cat"], ["python3", "-c", unwaited]]:
            assert run(0, "--linger", "0s", *command) == ("", "")


@case
def a_helper_that_waits_for_the_command_sees_it_go():
    for helper in ["while kill -0 $$ 2>/dev/null; do sleep 0.1; done",
                   "tail -s 0.1 --pid=$$ -f spin.sh"]:
        spin = script("spin.sh", f"({helper} >/dev/null; echo gone) &\nsleep 0.3\nexit 7\n")
        assert run(7, "--max-time", "6s", "--linger", "2s", "sh", spin) == ("gone\n", "")
        assert run(7, "sh", spin) == ("gone\n", "")


@case
def a_run_that_ended_in_time_is_left_alone_though_the_watcher_looks_late():
    process = start("--max-time", "2s", "sh", "-c", "echo $$; read line; exit 5")
    command = int(process.stdout.readline())
    process.send_signal(signal.SIGSTOP)
    os.write(process.stdin.fileno(), b"\n")
    time.sleep(2)
    assert state_of(command) == "Z"
    process.send_signal(signal.SIGCONT)
    assert finish(process, 5) == ("", "")


@case
def a_run_is_stopped_however_busy_it_is():
    """Each of this relay's members is gone almost at once."""
    relay = script("relay.py", """
        import os, time
        deadline = time.monotonic() + 30
        while time.monotonic() < deadline and os.fork() == 0:
            pass
        os._exit(0)
    """)
    stopped(OUT_OF_TIME, *ROOMY, "--max-time", "500ms", "python3", relay)
    stopped(LINGERED, *ROOMY, "--linger", "200ms", "python3", relay)


@case
def an_orphan_whose_first_thread_has_exited_still_lingers():
    """It looks finished in /proc, but isn't."""
    stopped(LINGERED, "--linger", "200ms", "python3", "-c", dedent("""
        import ctypes, os, threading, time
        if os.fork() == 0:
            threading.Thread(target=time.sleep, args=[30]).start()
            ctypes.CDLL(None).pthread_exit(None)
    """))
