#!/usr/bin/env python3
"""The wrapper passes a healthy command through, and ends only what belongs to a runaway."""
import os
import signal
import subprocess
import time
from contextlib import suppress
from pathlib import Path
from textwrap import dedent

from harness import EXAMPLES, FAILED, STOPPED, case, finish, run, script, start, state_of

INHERITING = ["sh", "-c", """
    (sleep 0.1; sleep 30 & echo $! > orphan) >/dev/null 2>&1 &
    sleep 30 >/dev/null 2>&1 & echo $! > sibling
    exec "$@"
""", "sh"]
WITH_A_CHILD = ["sh", "-c", 'sleep 0.5 & exec "$@"', "sh"]

# A Stet program can't catch these.
BEYOND_HELP = "KILL STOP TTIN TTOU ABRT TRAP ILL BUS FPE SEGV SYS STKFLT".split()


@case
def arguments_streams_and_exit_codes_pass_through_unchanged():
    assert run(7, "sh", "-c", 'cat; echo "$1" >&2; exit 7', "sh", "--max-live", input="in") == (
        "in", "--max-live\n")
    assert run(128 + signal.SIGUSR1, "sh", "-c", "kill -USR1 0") == ("", "")
    assert run(0, "sh", "-c", "(sleep 0.3; echo late) &") == ("late\n", "")
    echo = script("echo.sh", 'cat\necho "$1 $2"\nexit 7\n')
    assert run(7, "sh", echo, "--max-live", 0, input="typed\n") == ("typed\n--max-live 0\n", "")


@case
def a_command_that_cant_be_run_is_explained():
    assert "wasn't found" in run(127, "./missing")[1]
    assert "#! line" in run(126, script("bare", "echo hello\n"))[1]
    Path("plain").write_text("#!/bin/sh\n")
    assert "permission denied" in run(126, "./plain")[1]
    assert "can't run ./plain/below" in run(126, "./plain/below")[1]


@case
def a_wrong_option_is_named():
    assert "--max-live" in run(FAILED, "--max-live", "0", "true")[1]
    assert "--burst-time" in run(FAILED, "--burst-time=-1s", "true")[1]


@case
def a_command_that_cant_be_run_has_the_exit_code_that_env_gives():
    os.symlink("circle", "circle")
    lost = script("lost", "#!/missing\n")
    with open(script("busy", "#!/bin/sh\n"), "a"):
        for command in ["./circle", "./busy", "./" + "x" * 300, "/", lost]:
            code = subprocess.run(["env", command], capture_output=True).returncode
            assert code == 0 or "can't run" in run(code, command)[1]


@case
def a_burst_is_left_alone_only_within_its_allowance():
    assert run(0, "--burst-time", "20s", EXAMPLES / "burst.sh") == ("all done\n", "")
    run(STOPPED, "--max-live", "10", "--burst-factor", "1", EXAMPLES / "burst.sh")


@case
def a_burst_may_reach_its_ceiling():
    burst = script("burst.sh", "for i in 1 2 3 4 5 6 7 8 9; do sleep 0.4 & done\nwait\necho done\n")
    assert run(0, "--max-live", 5, "--burst-time", "5s", "sh", burst) == ("done\n", "")


@case
def a_pool_within_its_budget_is_left_alone_however_fast_its_jobs_are_replaced():
    assert run(0, "--max-live", 21, "--burst-factor", 1, "--max-rate", 1000000,
               "xargs", "-n1", "-P20", "sleep", input="0.01\n" * 2000) == ("", "")


@case
def a_bystander_with_the_same_name_user_and_parent_is_spared():
    bystander = subprocess.Popen(["sleep", "30"])
    try:
        for example in ["recursion.sh", "loop.sh", "no_waits.py"]:
            run(STOPPED, EXAMPLES / example)
        assert state_of(bystander.pid) == "S"
    finally:
        bystander.kill()


@case
def leaving_the_group_the_session_and_the_parent_is_no_escape():
    run(STOPPED, "--max-live", "10",
        "sh", "-c", "for i in $(seq 100); do (setsid sleep 30 &); done")


@case
def a_relay_with_few_members_at_once_is_no_escape():
    relay = script("relay.sh", """\
        #!/bin/sh
        [ "$1" -lt 200 ] || exec sleep 30
        sleep 0.05
        "$0" $(($1 + 1)) &
    """)
    assert "--max-depth" in run(STOPPED, relay, 1)[1]


@case
def forking_from_a_second_thread_after_the_first_has_exited_is_no_escape():
    run(STOPPED, "--max-live", "10", "python3", "-c", dedent("""
        import ctypes, subprocess, threading, time
        def launch():
            time.sleep(0.2)
            children = [subprocess.Popen(["sleep", "30"], start_new_session=True)
                        for _ in range(100)]
            time.sleep(30)
        threading.Thread(target=launch).start()
        ctypes.CDLL(None).pthread_exit(None)
    """))


@case
def a_relay_of_threads_is_no_escape():
    """Each is gone by the time that it's looked at."""
    run(STOPPED, "--max-live", "10", "python3", "-c", dedent("""
        import _thread, ctypes, subprocess, time
        deadline = time.monotonic() + 2
        def hop():
            if time.monotonic() < deadline:
                return _thread.start_new_thread(hop, ())
            for child in [subprocess.Popen(["sleep", "10"]) for _ in range(50)]:
                child.wait()
        hop()
        ctypes.CDLL(None).pthread_exit(None)
    """))


@case
def an_inherited_child_and_the_orphan_that_it_leaves_are_spared():
    late_loop = 'until [ -s orphan ]; do sleep 0.05; done; sleep 0.1; exec "$0"'
    finish(start("sh", "-c", late_loop, EXAMPLES / "loop.sh", prefix=INHERITING), STOPPED)
    for name in ["sibling", "orphan"]:
        pid = int(Path(name).read_text())
        assert state_of(pid) == "S"
        os.kill(pid, signal.SIGKILL)


@case
def a_wrapper_that_inherits_a_child_still_passes_the_command_through():
    assert finish(start("sh", "-c", "cat; exit 7", prefix=WITH_A_CHILD), 7, "in") == ("in", "")


@case
def a_signal_ends_the_whole_run_and_ctrl_z_doesnt_suspend_the_watch():
    for sign, prefix in [
        (signal.SIGINT, []), (signal.SIGTERM, []), (signal.SIGXCPU, []),
        (signal.SIGTERM, WITH_A_CHILD),
    ]:
        stubborn = "trap '' INT TERM; setsid sleep 30 & echo ready; sleep 30"
        process = start("sh", "-c", stubborn, prefix=prefix)
        assert process.stdout.readline() == "ready\n"
        process.send_signal(signal.SIGTSTP)
        time.sleep(0.1)
        assert state_of(process.pid) != "T"
        process.send_signal(sign)
        assert f"received {sign.name}" in finish(process, -sign)[1]


@case
def no_signal_that_can_be_caught_ends_the_wrapper_and_leaves_the_run():
    signs = signal.valid_signals() - {getattr(signal, f"SIG{name}") for name in BEYOND_HELP}
    unreported = []
    for sign in sorted(signs):
        process = start("sh", "-c", "echo ready; exec cat")
        assert process.stdout.readline() == "ready\n"
        process.send_signal(sign)
        with suppress(subprocess.TimeoutExpired):  # A harmless signal leaves it watching.
            process.wait(timeout=0.5)
        report = process.communicate(timeout=25)[1]
        if process.returncode != 0 and "Every process of the run has ended." not in report:
            unreported.append(int(sign))
    assert not unreported, unreported
