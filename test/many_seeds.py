#!/usr/bin/env python3
"""Plays one policy with the most seeds, which have to be spread over the cores in little memory."""
import json
from pathlib import Path

from program import DATA, FIRST_WEEK, run

CORES = 4

# Waits vary widely at every hour, so keeping each seed's own results would take tens of megabytes.
SCENARIO = {
    **json.loads((DATA / "evenings.json").read_text()),
    "arrivals": [[4] * 24],
    "search_every_seconds": 59,
}


def watch(seeds):
    """The peak memory in bytes, and each thread's CPU time, which other load doesn't change."""
    ticks = {}

    def read_ticks(pid):
        try:
            for thread in Path(f"/proc/{pid}/task").iterdir():
                ticks[thread.name] = int((thread / "stat").read_text().rpartition(")")[2].split()[11])
        except (FileNotFoundError, ProcessLookupError):
            pass  # A thread ended while it was being read.

    result = run("sweep", SCENARIO, "near", "10", "--seeds", str(seeds), *FIRST_WEEK, cores=CORES, watch=read_ticks)
    return result.peak_bytes, list(ticks.values())


few, _ = watch(100)
most, ticks = watch(1000)
assert most - few < 8_000_000, (few, most)
assert sum(spent > sum(ticks) / (4 * CORES) for spent in ticks) == CORES, ticks
