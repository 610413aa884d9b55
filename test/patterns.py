#!/usr/bin/env python3
"""Real runaways of each kind are ended and explained, and the drawn counts add up."""
import os
import re

from harness import EXAMPLES, FAILED, STOPPED, case, pool, read_record, run, script


def check(pattern, *arguments):
    report = run(STOPPED, "--record", "record.tsv", *arguments)[1]
    assert f"\nPattern: {pattern}\n" in report, report
    assert report.endswith("\nEvery process of the run has ended.\n"), report
    assert "never held still" not in report, report
    tree = report.split("\n\n")[1]
    *counts, total = [int(n.replace(",", "")) for n in re.findall(r"^ +([\d,]+)  ", tree, re.M)]
    assert sum(counts) == total == len(read_record("record.tsv")), report
    return report


@case
def each_example_has_its_pattern():
    check("recursion", EXAMPLES / "recursion.sh")
    check("launching loop", EXAMPLES / "loop.sh")
    check("missing waits", EXAMPLES / "no_waits.py")


@case
def recursion_through_system_isnt_blamed_on_the_shell_in_between():
    report = check("recursion", "--max-depth", 4, "python3", script("again.py", """
        import os, sys, time
        level = int(sys.argv[1])
        os.system(f"python3 again.py {level + 1}; true") if level < 20 else time.sleep(30)
    """), 1)
    assert "python3 again.py starts itself" in report, report


@case
def a_scripts_levels_are_counted_whatever_options_each_is_run_with():
    os.mkdir("hw")
    script("hw/again.py", """
        import os, sys
        level = int(sys.argv[1])
        os.system(f"python3 -u hw/again.py {level + 1}; true" if level < 4 else "sleep 30; true")
    """)
    command = ["sh", "-c", "python3 -W ignore hw/again.py 1; true"]
    report = check("recursion", "--max-depth", 9, *command)
    assert "\n  python3 again.py starts itself, and was nested 4 levels deep." in report, report


@case
def a_script_that_restarts_itself_slowly_is_recursion():
    relay = script("relay.sh", "sleep 0.7\nif [ $1 -lt 10 ]; then sh relay.sh $(($1 + 1)) & fi\n")
    report = check("recursion", "--max-depth", 3, "sh", relay, 1)
    assert "Pattern: recursion\n  sh relay.sh starts itself" in report, report


@case
def a_chain_of_different_scripts_is_unclear():
    script("b.sh", "sleep 30\ntrue\n")
    check("unclear", "--max-depth", 2, "sh", script("a.sh", "sh b.sh\ntrue\n"))


@case
def the_classic_shell_bomb_is_recursion():
    """Its parents exit at once. It's cut off at 512 leaves."""
    check("recursion", "bash", script("bomb.sh", """
        f() { [ $1 -lt 9 ] || exec sleep 30; f $(($1 + 1)) | f $(($1 + 1)) & }
        f 0
    """))


@case
def a_bomb_whose_members_leave_their_sessions_is_recursion():
    """It's cut off at 512 members."""
    check("recursion", "python3", script("bomb.py", """
        import os, time
        for _ in range(9):
            if os.fork() == 0:
                os.setsid()
        time.sleep(30)
    """))


@case
def a_bomb_that_begins_once_the_command_is_gone_is_recursion():
    check("recursion", "python3", script("late_bomb.py", """
        import os, time
        command = os.getpid()
        if os.fork() == 0:
            while os.path.exists(f"/proc/{command}"):
                time.sleep(0.01)
            for _ in range(9):
                os.fork()
            time.sleep(30)
    """))


@case
def a_relay_that_keeps_changing_its_pid_and_session_is_recursion():
    check("recursion", "python3", script("hop.py", """
        import os, time
        for _ in range(3000):
            if os.fork():
                os._exit(0)
            os.setsid()
        time.sleep(30)
    """))


@case
def a_loop_that_detaches_its_jobs_is_a_loop():
    check("launching loop", "sh", "-c", "for i in $(seq 500); do (sleep 30 &); done; sleep 30")


@case
def a_loop_that_detaches_shells_is_a_loop():
    check("launching loop",
          "sh", "-c", "for i in $(seq 500); do (sh -c 'sleep 30; :' &); done; sleep 30")


@case
def a_detaching_loop_that_is_stopped_early_is_a_loop():
    check("launching loop", "--max-rate", 1, "--burst-births", 20,
          "sh", "-c", "for i in $(seq 500); do (sleep 30 &); done; sleep 30")


@case
def a_loop_is_a_loop_whatever_is_nested_in_its_jobs():
    report = check("launching loop", "bash", script("loop.sh", """
        get() { sleep 30; }
        seq 300 | while read i; do echo "$(get | wc -c)" & sleep 0.02; done
    """))
    assert "\n  bash loop.sh (pid " in report, report


def loop_of_chains(jobs):
    """Writes jobs.py, each of whose jobs is a chain of 11 forks."""
    return script("jobs.py", f"""
        import os, time
        for _ in range({jobs}):
            if os.fork() == 0:
                for _ in range(10):
                    if os.fork():
                        break
                time.sleep(30)
                os._exit(0)
        time.sleep(30)
    """)


@case
def it_takes_20_nested_jobs_to_make_a_plain_loop():
    report = check("launching loop", "--max-live", 215, "python3", loop_of_chains(20))
    assert "was seen to launch 20 processes." in report, report
    report = check("recursion", "--max-live", 209, "python3", loop_of_chains(19))
    assert "\n  python3 jobs.py starts itself, and was nested 12 levels deep." in report, report


@case
def a_loop_with_one_child_at_a_time_breaks_the_birth_rate():
    report = check("launching loop", "--max-rate", 1, "--burst-births", 20,
                   "sh", "-c", "for i in $(seq 1000); do sleep 0.01; done")
    assert "--max-rate" in report, report


@case
def only_a_loop_that_makes_a_crowd_is_told_to_wait():
    report = check("launching loop", "--max-rate", 1, "--burst-births", 20,
                   "sh", script("steps.sh", "for i in $(seq 200); do sleep 0.03; done\n"))
    assert "ends. If it does, start fewer commands in it, or raise --max-rate.\n" in report, report
    report = check("launching loop", "--max-live", 10,
                   "sh", script("crowd.sh", "for i in $(seq 60); do sleep 30 & done\nwait\n"))
    assert "have it wait for some children before it launches more.\n" in report, report


@case
def forked_workers_that_never_wait_are_missing_waits():
    check("missing waits", "python3", pool([50] * 3))
    check("missing waits", "python3", pool([30] * 8, job_seconds=0.15))
    report = check("missing waits", "python3", pool([11, 12, 10]))
    assert "\n  2 other parents had 21 more.\n" in report, report
    report = check("missing waits", "python3", pool([15, 20]))
    assert "\n  1 other parent had 15 more.\n" in report, report


@case
def a_chain_with_finished_children_at_each_level_is_recursion_from_five_levels():
    chain = script("chain.py", """
        import os, sys, time
        levels = int(sys.argv[1])
        for level in range(1, levels + 1):
            for _ in range(2):
                if os.fork() == 0:
                    os._exit(0)
            if level == levels or os.fork() != 0:
                break
        time.sleep(30)
    """)
    report = check("missing waits", "--max-uncollected", 6, "python3", chain, 4)
    assert "\n  3 other parents had 6 more.\n" in report, report
    check("recursion", "--max-uncollected", 6, "python3", chain, 5)


@case
def a_wide_tree_is_folded_into_a_few_lines():
    report = check("launching loop", "--max-live", 2000, "--burst-factor", 1, "--max-rate", 1000000,
                   "sh", "-c", "for i in $(seq 2100); do sleep 30 & done; wait")
    assert len(report.splitlines()) < 20, report


@case
def a_run_is_ended_and_reported_though_its_record_cant_be_saved():
    report = run(FAILED, "--record", "missing/record.tsv", EXAMPLES / "loop.sh")[1]
    assert "Pattern: launching loop" in report and "the record wasn't saved" in report, report
