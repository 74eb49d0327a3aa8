"""Makes scenarios for the scripts, and runs the built program on them."""
import csv
import io
import json
import math
import os
import re
import subprocess
import time
from dataclasses import dataclass
from pathlib import Path
from tempfile import NamedTemporaryFile, TemporaryFile

PROGRAM = os.environ["PROGRAM"]
DATA = Path(__file__).parent / "data"
EXAMPLE = json.loads(subprocess.check_output([PROGRAM, "example"]))
STRICT, SLOW = EXAMPLE["policies"][:2]
EXAMPLE_MONDAY = EXAMPLE["arrivals"][0]
FIRST_WEEK = ["--weeks", "1", "--warm-up", "0"]


def example_with(**changes):
    """The example, with SLOW as its only policy unless the changes give others."""
    return {**EXAMPLE, "policies": [SLOW], **changes}


def only_monday(hours):
    """A week's arrivals, in which nobody comes after these first hours of Monday."""
    return [hours + [0] * (24 - len(hours))] + [[0] * 24] * 6


def roles(*seats_and_popularity):
    return [{"name": f"role {number}", "per_team": seats, "popularity": popularity}
            for number, (seats, popularity) in enumerate(seats_and_popularity)]


@dataclass
class Result:
    exit_code: int
    stdout: str
    stderr: str
    cpu_seconds: float  # Other load changes this far less than it does the time on the clock.
    peak_bytes: int


def peak_bytes(pid):
    """The figure from wait4 won't do, since it can be this script's own size."""
    found = re.search(r"VmHWM:\s*(\d+) kB", Path(f"/proc/{pid}/status").read_text())
    return 1024 * int(found[1]) if found else 0


def attempt(command, scenario, *arguments, cores=None, most_seconds=math.inf, most_bytes=math.inf, watch=None):
    """Runs a command, and fails the script if it passes a limit. `watch` gets its pid every so often."""
    with NamedTemporaryFile("w", dir=".") as file, TemporaryFile("w+") as stdout, TemporaryFile("w+") as stderr:
        json.dump(scenario, file)
        file.flush()
        env = {**os.environ, "STET_CORES": str(cores)} if cores else None
        process = subprocess.Popen([PROGRAM, command, file.name, *arguments], stdout=stdout, stderr=stderr, env=env)
        start, peak = time.monotonic(), 0
        while True:
            ended, status, usage = os.wait4(process.pid, os.WNOHANG)
            if ended:
                break
            seconds, peak = time.monotonic() - start, max(peak, peak_bytes(process.pid))
            if seconds > most_seconds or peak > most_bytes:
                process.kill()
                raise SystemExit(f"{command} {arguments} took {seconds:.0f} seconds and {peak:,} bytes with {scenario}")
            if watch:
                watch(process.pid)
            time.sleep(0.01)

        process.returncode = os.waitstatus_to_exitcode(status)
        stdout.seek(0)
        stderr.seek(0)
        return Result(process.returncode, stdout.read(), stderr.read(), usage.ru_utime, peak)


def run(*arguments, **options):
    """Like `attempt`, for a command that has to succeed."""
    result = attempt(*arguments, **options)
    assert result.exit_code == 0, (arguments, result)
    return result


def table(*arguments, **options):
    """The rows of the CSV that a command prints."""
    return list(csv.DictReader(io.StringIO(run(*arguments, **options).stdout)))
