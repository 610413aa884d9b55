#!/usr/bin/env python3
"""--report-lines shortens the report's tree, and changes nothing else."""
import json
from pathlib import Path

from harness import FAILED, STOPPED, case, read_record, run, script

LOOP = """i=1
while [ $i -le 20 ]; do
  echo "sleep 30 & sleep 30 & sleep 30 & wait" > t$i.sh
  sh t$i.sh &
  i=$((i + 1))
done
wait
"""
ALL = ["sh", script("all.sh", LOOP)]
NOISY = ["sh", script("noisy.sh", f"echo started\nseq 1 40 >&2\n{LOOP}")]
OUT_OF_TIME = ["--max-time", "1s"]
TOO_MANY = ["--max-live", 60]


def report(*arguments, code=STOPPED, output=""):
    printed, errors = run(code, *arguments)
    assert printed == output, printed
    return errors.splitlines()


def check(lines, size, last_row):
    rule = lines.index("  ──")
    assert len(lines) == size, lines
    assert (lines[rule - 1], lines[rule + 1]) == (last_row, "  81  recorded: 81 live"), lines


@case
def only_whole_numbers_from_16_are_accepted():
    assert "--report-lines N" in run(0, "--help")[0]
    for wrong in [15, 0, -16, "16.5", "many", ""]:
        output, errors = run(FAILED, "--report-lines", wrong, "echo", "never")
        assert output == "" and "--report-lines" in errors, errors
    for limit in [16, 2**63 - 1]:
        assert run(7, "--report-lines", limit, "sh", "-c", "echo done; exit 7") == ("done\n", "")


@case
def as_few_rows_go_as_will_do():
    check(report(*OUT_OF_TIME, *ALL), 48, "   3     └─ sleep")
    check(report(*OUT_OF_TIME, "--report-lines", 48, *ALL), 48, "   3     └─ sleep")
    check(report(*OUT_OF_TIME, "--report-lines", 47, *ALL), 47, "   4  (in 2 more rows)")
    check(report(*OUT_OF_TIME, "--report-lines", 20, *ALL), 20, "  59  (in 29 more rows)")
    check(report(*TOO_MANY, "--report-lines", 20, *ALL), 20, "  67  (in 33 more rows)")


def saved_run(*options):
    """Returns the report, and the record and the summary without what varies from run to run."""
    lines = report(*TOO_MANY, *options, "--record", "run.tsv", "--summary", "runs.jsonl", *ALL)
    record = sorted((row.generation, row.status, row.program) for row in read_record("run.tsv"))
    summary = json.loads(Path("runs.jsonl").read_text().splitlines()[-1])
    del summary["seconds"], summary["peaks"]["births_ahead"]
    return lines, record, summary


@case
def the_explanation_the_record_and_the_summary_are_of_the_whole_tree():
    lines, record, summary = saved_run("--report-lines", 16)
    check(lines, 16, "  75  (in 37 more rows)")
    assert lines[-4].endswith("was seen to launch 20 processes."), lines
    assert len(record) == 81, record
    assert (record, summary) == saved_run()[1:], (record, summary)


@case
def the_commands_own_output_doesnt_count():
    lines = report(*OUT_OF_TIME, "--report-lines", 16, *NOISY, output="started\n")
    assert lines[:40] == [str(number) for number in range(1, 41)], lines
    check(lines[40:], 16, "  67  (in 33 more rows)")


@case
def messages_about_unsaved_files_dont_count():
    files = ["--record", "no_folder/run.tsv", "--summary", "no_folder/runs.jsonl"]
    lines = report(*OUT_OF_TIME, "--report-lines", 16, *files, *ALL, code=FAILED)
    assert all("wasn't saved" in line for line in lines[:2]), lines
    check(lines[2:], 16, "  67  (in 33 more rows)")
