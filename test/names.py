#!/usr/bin/env python3
"""Real programs are known by their whole names, though Linux keeps only the first 15 bytes."""
import os
import shutil

from harness import STOPPED, case, pool, read_record, run, script

CROWD = "for i in $(seq 12); do sleep 30 & done\nwait"


def shell_script(name, body):
    return script(name, f"#!/bin/sh\n{body}\ntrue\n")


def assignment(name, body):
    return shell_script(f"week3_assignment_{name}.sh", body)


def check(expected, *arguments):
    """Returns the names in the saved record."""
    report = run(STOPPED, "--record", "record.tsv", *arguments)[1]
    assert expected in report, (expected, report)
    return {row.program for row in read_record("record.tsv")}


@case
def a_loop_of_scripts_that_call_one_another_isnt_recursion():
    task = assignment("task", "sleep 30")
    worker = assignment("worker", assignment("helper", task))
    main = assignment("main", f"for i in 1 2 3 4 5 6 7 8 9 10; do {worker} & done\nwait")
    names = check("Pattern: launching loop", "--max-live", 30, main)
    scripts = {f"week3_assignment_{name}.sh" for name in ["main", "worker", "helper", "task"]}
    assert names == {"sleep", *scripts}, names


@case
def a_recursion_is_blamed_on_the_right_file_at_the_right_depth():
    helper = assignment("helper", 'if [ $1 -lt 6 ]; then "$0" $(($1 + 1)); else sleep 30; fi')
    six_deep = "  week3_assignment_helper.sh starts itself, and was nested 6 levels deep."
    check(six_deep, "--max-depth", 6, assignment("main", f"{helper} 1"))


@case
def a_chain_of_five_scripts_isnt_blamed_for_missing_waits():
    command = "python3 " + pool([12] * 3, pause=0)
    for step in [5, 4, 3, 2, 1]:
        command = assignment(step, command)
    check("2 other parents had 24 more.", command)


@case
def five_scripts_that_have_exited_arent_blamed_for_missing_waits():
    """They're given to a shell, or else have long names."""
    for start_step in [lambda step, body: "sh " + script(f"step{step}.sh", body), assignment]:
        command = f"(sleep 1.5; exec python3 {pool([12] * 3, pause=0)})"
        for step in [5, 4, 3, 2, 1]:
            command = start_step(step, f"{command} &\nsleep 0.8")
        assert len(check("2 other parents had 24 more.", *command.split())) == 6


@case
def the_script_that_left_a_server_is_named_and_not_the_one_before_it():
    script("server.sh", "sleep 30 &\nsleep 0.8")
    script("setup.sh", "sleep 0.3\nexec sh server.sh")
    names = check("  1  └─ sh server.sh, pid ", "--linger", "200ms",
                  "sh", script("main.sh", "sh setup.sh\ntrue"))
    assert names == {"sh main.sh", "sh server.sh", "sleep"}, names


@case
def a_compiled_program_has_its_whole_name():
    timer = shutil.copy("/bin/sleep", "./countdown_timer_program")
    check("8  └─ countdown_timer_program\n", "--max-live", 5,
          "sh", "-c", f"for i in 1 2 3 4 5 6 7 8; do {timer} 30 & done; wait")


@case
def a_program_that_is_misnamed_linked_or_removed_has_its_whole_name():
    timer = shutil.copy("/bin/sleep", "./countdown_timer_program")
    os.symlink("/bin/sleep", "countdown_timer_link")
    shutil.copy(timer, "countdown_timer_removed")
    names = check("Pattern: launching loop", "--max-live", 5, "bash", "-c", f"""
        started() {{ until grep -q countdown /proc/$!/comm; do sleep 0.01; done; }}
        exec -a countdown_timer_other {timer} 30 & started
        ./countdown_timer_link 30 & started
        ./countdown_timer_removed 30 & started
        rm countdown_timer_removed
        {CROWD}
    """)
    timers = {f"countdown_timer_{ending}" for ending in ["program", "link", "removed"]}
    assert names - {"bash -c", "sleep"} == timers, names


@case
def a_name_that_linux_cut_in_the_middle_of_a_letter_is_completed():
    check("  第3週の課題その1.sh (pid ", "--max-live", 5,
          shell_script("第3週の課題その1.sh", CROWD))


@case
def a_scripts_name_has_no_arguments_folders_or_options():
    check("  countdown_timer (pid ", "--max-live", 5,
          shell_script("countdown_timer", CROWD), "countdown_timer_log.txt")
    os.mkdir("hw")
    check("  week3_assignment_a copy.sh (pid ", "--max-live", 5,
          script("hw/week3_assignment_a copy.sh", f"#!/bin/sh -e\n{CROWD}\n"), "notes.txt")


@case
def a_numbered_script_isnt_taken_for_a_version_of_its_interpreter():
    for name in ["1.sh", "02.sh"]:
        numbered = shell_script(name, '[ $1 -ge 40 ] && exec sleep 30\n"$0" $(($1 + 1))')
        names = check(f"\n  {name} starts itself", "--max-depth", 6, numbered, 1)
        assert names - {"sleep"} == {name}, names
        check(f"  sh {name}, pid ", "--max-depth", 6, "sh", numbered, 1)


@case
def a_script_that_starts_itself_and_exits_is_recursion():
    again = assignment(
        "again", 'if [ $1 -lt 7 ]; then "$0" $(($1 + 1)) & sleep 0.2; else sleep 30; fi')
    starts_itself = "Pattern: recursion\n  week3_assignment_again.sh starts itself"
    check(starts_itself, "--max-depth", 6, again, 1)


@case
def a_script_that_restarts_at_once_and_leaves_jobs_is_recursion():
    again = assignment(
        "again", 'sleep 30 &\nif [ $1 -lt 12 ]; then "$0" $(($1 + 1)) & else wait; fi')
    check("Pattern: recursion", "--max-live", 12, again, 1)


@case
def a_loop_that_exits_before_its_workers_is_still_a_loop():
    worker = assignment("worker", "sleep 30")
    check("Pattern: launching loop", "--max-live", 30,
          assignment("main", f"for i in $(seq 20); do {worker} & done"))
