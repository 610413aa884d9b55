"""Helpers for the scripts beside this file. Every runaway that they start is bounded."""
import os
import subprocess
from collections import namedtuple
from pathlib import Path
from textwrap import dedent

PROGRAM = os.environ["PROGRAM"]
EXAMPLES = Path(__file__).resolve().parent.parent / "examples"
STOPPED, SURVIVED, FAILED = 123, 124, 125

Row = namedtuple("Row", "pid parent generation status program")


class Unsupported(Exception):
    """Skips a case, and names what it needs that this kernel lacks."""


def case(function):
    """Runs a case where it's defined, so that none can be left out."""
    try:
        function()
    except Unsupported as what:
        with open(os.environ["SKIP_FILE"], "a") as reasons:
            print(f"this kernel can't test {what}", file=reasons)


def start(*arguments, prefix=()):
    return subprocess.Popen(
        [*prefix, PROGRAM, *map(str, arguments)],
        stdin=subprocess.PIPE, stdout=subprocess.PIPE, stderr=subprocess.PIPE, text=True,
    )


def finish(process, code, input=""):
    """Returns the output and the report.

    Every member of the run holds these pipes open, and the runaways sleep for 30 seconds, so this
    times out if one of them is left behind, whether it's running or frozen.
    """
    output, report = process.communicate(input, timeout=25)
    assert process.returncode == code, (process.args, process.returncode, output, report)
    return output, report


def run(code, *arguments, input=""):
    return finish(start(*arguments), code, input)


def script(name, text):
    Path(name).write_text(dedent(text))
    Path(name).chmod(0o755)
    return f"./{name}"


def pool(jobs, job_seconds=0, pause=0.02):
    """Writes pool.py, whose workers each fork one of these numbers of jobs and wait for none."""
    return script("pool.py", f"""
        import os, time
        counts = {jobs}
        for jobs in counts:
            if os.fork() == 0:
                for _ in range(jobs):
                    if os.fork() == 0:
                        time.sleep({job_seconds})
                        os._exit(0)
                    time.sleep({pause})
                time.sleep(30)
                os._exit(0)
        for _ in counts:
            os.wait()
    """)


def read_record(path):
    """Returns a Row for each process in a file that --record saved."""
    columns, *rows = [Row(*line.split("\t")) for line in Path(path).read_text().splitlines()]
    assert columns == Row._fields, columns
    return rows


def state_of(pid):
    return Path(f"/proc/{pid}/stat").read_text().rpartition(")")[2].split()[0]
