#!/usr/bin/env python3
"""Plays one policy with the most seeds, which have to be spread over the cores in little memory."""
import json
import os
import re
import subprocess
import time
from pathlib import Path

CORES = 4

# Waits vary widely at every hour, so keeping each seed's own results would take tens of megabytes.
SCENARIO = {
    **json.loads((Path(__file__).parent / "data" / "evenings.json").read_text()),
    "arrivals": [[4] * 24],
    "search_every_seconds": 59,
}


def watch(seeds):
    """The peak memory in bytes, and each thread's CPU time, which other load doesn't change."""
    command = [os.environ["PROGRAM"], "sweep", "many.json", "near", "10", "--seeds", str(seeds),
               "--weeks", "1", "--warm-up", "0"]
    process = subprocess.Popen(command, stdout=subprocess.DEVNULL, env={**os.environ, "STET_CORES": str(CORES)})
    peak, ticks, folder = 0, {}, Path(f"/proc/{process.pid}")
    while process.poll() is None:
        try:
            if found := re.search(r"VmHWM:\s*(\d+) kB", (folder / "status").read_text()):
                peak = 1024 * int(found[1])
            for thread in (folder / "task").iterdir():
                ticks[thread.name] = int((thread / "stat").read_text().rpartition(")")[2].split()[11])
        except (FileNotFoundError, ProcessLookupError):
            pass  # A thread ended while it was being read.
        time.sleep(0.01)

    assert process.returncode == 0
    return peak, list(ticks.values())


Path("many.json").write_text(json.dumps(SCENARIO))
few, _ = watch(100)
most, ticks = watch(1000)
assert most - few < 8_000_000, (few, most)
assert sum(spent > sum(ticks) / (4 * CORES) for spent in ticks) == CORES, ticks
