#!/usr/bin/env python3
"""Each run adds one whole line to the summary, which says how it ended."""
import fcntl
import itertools
import json
import os
import signal
import subprocess
import time
from pathlib import Path

from harness import FAILED, PROGRAM, STOPPED, case, finish, run, script, start

FILE = Path("class.jsonl")
SUMMARY = ["--summary", FILE]
EARLIER = '{"earlier": true}\n'
STOPPED_RUN = ["--linger", "0s", "sh", "-c", "echo started; sleep 30 &"]
NO_PEAKS = {"depth": 0, "live": 0, "uncollected": 0, "births_ahead": 0}


def take_lines():
    lines = [json.loads(line) for line in FILE.read_bytes().splitlines()]
    FILE.unlink()
    return lines


def take(*keys):
    """Returns these values from the summary's only line."""
    [line] = take_lines()
    return tuple(line[key] for key in keys)


@case
def a_class_is_graded():
    script("ok.sh", "for i in 1 2 3; do sleep 0.4 & done\nwait\necho done\nexit 123\n")
    script("stuck.sh", "echo started\nsleep 30\necho never\n")
    script("server.sh", "sleep 30 &\nsleep 0.3\nexit 3\n")
    script("crowd.sh", "for i in 1 2 3 4 5 6 7 8; do sleep 30 & done\nwait\n")
    assert run(123, "--max-time", "5s", "--linger", "0s", *SUMMARY, "sh", "ok.sh") == ("done\n", "")
    assert run(STOPPED, "--max-time", "500ms", *SUMMARY, "sh", "stuck.sh")[0] == "started\n"
    run(STOPPED, "--max-time", "5s", "--linger", "200ms", *SUMMARY, "sh", "server.sh")
    report = run(STOPPED, "--max-live", "5", "--max-time", "5s", *SUMMARY, "sh", "crowd.sh")[1]
    assert "wasn't found" in run(127, *SUMMARY, "./missing.sh")[1]

    lines = take_lines()
    assert [
        (*(line[key] for key in ["command", "outcome", "command_exit", "pattern"]),
         line["peaks"]["depth"], line["peaks"]["live"], line["survivors"], line["all_ended"])
        for line in lines
    ] == [
        (["sh", "ok.sh"], "finished", 123, None, 2, 4, [], True),
        (["sh", "stuck.sh"], "time", None, None, 2, 2, [], True),
        (["sh", "server.sh"], "linger", 3, None, 2, 3, [], True),
        (["sh", "crowd.sh"], "live", None, "launching loop", 2, 9, [], True),
        (["./missing.sh"], "unstarted", None, None, 0, 0, [], True),
    ], lines
    assert 0.3 < lines[0]["seconds"] < 5 and 0.5 <= lines[1]["seconds"] < 5, lines
    assert f"after {lines[3]['seconds']:.2f}s." in report and "Pattern: launching loop" in report


@case
def a_models_peaks_are_the_least_budgets_that_it_passes():
    model = ["sh", "-c", "for i in 1 2 3 4 5 6; do sleep 0.5 & done; wait"]
    run(0, *SUMMARY, "--max-rate", 1, *model)
    [peaks] = take("peaks")
    assert (peaks["depth"], peaks["live"]) == (2, 7) and 2 < peaks["births_ahead"] <= 6, peaks
    for depth, live, births, code, outcome in [
        (2, 7, 6, 0, "finished"),
        (1, 7, 6, STOPPED, "depth"),
        (2, 6, 6, STOPPED, "live"),
        (2, 7, 2, STOPPED, "rate"),
    ]:
        run(code, *SUMMARY, "--max-rate", 1, "--burst-factor", 1, "--max-depth", depth,
            "--max-live", live, "--burst-births", births, *model)
        assert take("outcome") == (outcome,)


@case
def only_the_commands_own_ending_is_its_exit_code():
    run(137, *SUMMARY, "sh", "-c", "kill -9 $$")
    assert take("outcome", "command_exit") == ("finished", 137)
    run(STOPPED, "--linger", "0s", *SUMMARY, "sh", "-c", "sleep 30 & kill -9 $$")
    assert take("outcome", "command_exit") == ("linger", 137)
    crowd = "(sleep 0.5; for i in 1 2 3 4 5 6 7 8; do sleep 30 & done) & exit 6"
    run(STOPPED, "--max-live", "3", *SUMMARY, "sh", "-c", crowd)
    assert take("outcome", "command_exit") == ("live", 6)


@case
def a_command_that_cant_be_run_has_a_line_and_wrong_options_dont():
    run(126, *SUMMARY, script("bare", "echo hello\n"))
    assert take("outcome", "seconds", "peaks") == ("unstarted", 0, NO_PEAKS)
    run(FAILED, *SUMMARY, "--max-time", "0s", "true")
    run(FAILED, *SUMMARY)
    assert not FILE.exists()


@case
def a_watcher_that_starts_a_copy_adds_one_line_with_the_same_words():
    words = [b"true", b"a\xffb", b"\xe2\x82", "é\uf7ff\U0010ffff".encode(), b'"\\\n\x01', b"", b"--x"]
    for prefix in [[], ["sh", "-c", 'sleep 0.5 & exec "$@"', "sh"]]:
        finish(start(*SUMMARY, *map(os.fsdecode, words), prefix=prefix), 0)
        assert take("command") == ([word.decode(errors="replace") for word in words],)


@case
def a_signal_is_an_outcome():
    for summary, code in [("no_folder/class.jsonl", FAILED), (FILE, -signal.SIGTERM)]:
        process = start("--summary", summary, "sh", "-c", "echo ready; sleep 30")
        assert process.stdout.readline() == "ready\n"
        process.terminate()
        assert "received SIGTERM" in finish(process, code)[1]
    assert take("outcome", "command_exit", "pattern", "all_ended") == ("signal", None, None, True)


@case
def a_line_that_cant_be_saved_is_a_failure():
    lost = ["--summary", "no_folder/class.jsonl"]
    for arguments, output, also in [
        ([*lost, "sh", "-c", "echo hello"], "hello\n", "no such file or folder"),
        (["--summary", ".", "true"], "", "folder"),
        ([*lost, "./missing.sh"], "", "wasn't found"),
        ([*lost, "--max-time", "1ms", "--record", "run.tsv", "sleep", "30"], "", "ran out of time"),
    ]:
        printed, errors = run(FAILED, *arguments)
        assert printed == output and "the summary wasn't saved" in errors and also in errors, errors
    assert Path("run.tsv").exists()


@case
def a_line_that_only_partly_fits_is_taken_back():
    FILE.write_text(EARLIER)
    process = start(*SUMMARY, "true", "x" * 5000, prefix=["sh", "-c", 'ulimit -f 1; exec "$@"', "sh"])
    assert "the summary wasn't saved" in finish(process, FAILED)[1]
    assert take_lines() == [{"earlier": True}]


@case
def the_summarys_file_is_refused_for_the_record():
    FILE.write_text(EARLIER)
    output, errors = run(FAILED, *SUMMARY, "--record", f"./{FILE}", *STOPPED_RUN)
    assert output == "" and "--record" in errors and "--summary" in errors, errors
    assert take_lines() == [{"earlier": True}]


@case
def no_two_names_for_one_file_lose_a_line():
    """Each name has the command that makes it lead to the file, before the run or during it."""
    names = {
        "class.jsonl": "true",
        f"{Path.cwd()}//class.jsonl": "true",
        "other/../class.jsonl": "mkdir other",
        "other/class.jsonl": "ln -s . other",
        "other": "ln -s class.jsonl other",
        "other/b": "mkdir other; ln -s ../class.jsonl other/a; ln -s a other/b",
        "./other": "touch class.jsonl; ln class.jsonl other",
    }
    for (name, making), earlier, is_made_by_run, is_records in itertools.product(
        names.items(), ["", EARLIER], [False, True], [False, True],
    ):
        subprocess.run(["rm", "-rf", "other", FILE], check=True)
        if earlier:
            FILE.write_text(earlier)
        if not is_made_by_run:
            subprocess.run(making, shell=True, check=True)
        existed = FILE.exists()
        summary, record = (FILE, name) if is_records else (name, FILE)
        output, errors = run(FAILED, "--summary", summary, "--record", record, *STOPPED_RUN[:-1],
                             f"{making}; {STOPPED_RUN[-1]}")
        text = FILE.read_text() if FILE.exists() else ""
        details = (summary, record, earlier, is_made_by_run, errors, text)
        if output == "":
            assert "--record" in errors and "--summary" in errors, details
            assert (text, FILE.exists()) == (earlier, existed), details
        else:
            assert is_made_by_run and text.startswith(earlier), details
            added = [json.loads(line)["outcome"] for line in text[len(earlier):].splitlines()]
            assert added == ([] if "the summary wasn't saved" in errors else ["linger"]), details
    FILE.unlink()


@case
def a_place_where_nothing_is_erased_may_have_both():
    for path in ["/dev/null", os.ttyname(os.openpty()[1])]:
        run(STOPPED, "--summary", path, "--record", path, *STOPPED_RUN)
    for record in ["/dev/stdout", "/dev/stderr"]:
        redirect = ["sh", "-c", 'exec "$@" >log.txt 2>&1', "sh"]
        both = ["--summary", "/dev/stdout", "--record", record]
        finish(start(*both, *STOPPED_RUN, prefix=redirect), STOPPED)
        _, line, columns, *_ = Path("log.txt").read_text().splitlines()
        assert json.loads(line)["outcome"] == "linger" and columns.startswith("pid\t")


@case
def a_closed_standard_error_loses_no_line():
    reader, writer = os.pipe()
    os.close(reader)
    stopped = ["--max-time", "1ms", "--record", "no_folder/run.tsv", "sleep", "30"]
    for closing in ["", "2>&-"]:
        for arguments, outcome in [(stopped, "time"), (["./missing.sh"], "unstarted")]:
            command = ["sh", "-c", f'exec "$@" {closing}', "sh", PROGRAM, *SUMMARY, *arguments]
            subprocess.run(command, stderr=writer, timeout=25)
            assert take("outcome") == (outcome,)


@case
def many_watchers_share_a_file():
    labels = [f"{number:02}" * 40_000 for number in range(40)]
    watchers = [start(*SUMMARY, "sh", "-c", "read line; true", label) for label in labels]
    for watcher in watchers:
        watcher.stdin.write("\n")
        watcher.stdin.flush()
    for watcher in watchers:
        assert finish(watcher, 0) == ("", "")
    assert sorted(line["command"][3] for line in take_lines()) == labels


def signal_while_it_waits_its_turn():
    """Returns the watcher, and the file whose lock it's waiting for."""
    holder = FILE.open("a")
    fcntl.flock(holder, fcntl.LOCK_EX)
    process = start(*SUMMARY, "sh", "-c", "echo $$; exit 7")
    command = Path(f"/proc/{int(process.stdout.readline())}")
    while command.exists():  # It's collected once the watch is over.
        time.sleep(0.01)
    process.terminate()
    return process, holder


@case
def a_late_signal_loses_no_line_unless_the_file_stays_locked():
    process, holder = signal_while_it_waits_its_turn()
    time.sleep(0.2)
    holder.close()
    finish(process, 7)
    assert take("outcome", "command_exit") == ("finished", 7)

    process, holder = signal_while_it_waits_its_turn()
    assert "the summary wasn't saved" in finish(process, FAILED)[1]
    assert take_lines() == []
