"""Helpers for the scripts beside this file. Every runaway that they start is bounded."""
import os
import subprocess
from pathlib import Path

PROGRAM = os.environ["PROGRAM"]
EXAMPLES = Path(__file__).resolve().parent.parent / "examples"
STOPPED, SURVIVED, FAILED = 123, 124, 125


def start(*arguments, prefix=()):
    return subprocess.Popen(
        [*prefix, PROGRAM, *map(str, arguments)],
        stdin=subprocess.PIPE, stdout=subprocess.PIPE, stderr=subprocess.PIPE, text=True,
    )


def finish(process, code, input=""):
    """Returns the output and the report.

    Every member of the run holds these pipes open, and the runaways sleep for 30 seconds, so this
    times out if one of them is left behind, whether it's running or frozen.
    """
    output, report = process.communicate(input, timeout=25)
    assert process.returncode == code, (process.args, process.returncode, output, report)
    return output, report


def run(code, *arguments, input=""):
    return finish(start(*arguments), code, input)


def script(name, text):
    Path(name).write_text(text)
    Path(name).chmod(0o755)
    return f"./{name}"


def state_of(pid):
    return Path(f"/proc/{pid}/stat").read_text().rpartition(")")[2].split()[0]
