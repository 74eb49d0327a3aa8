"""Works out a report's figures from the rows of a log, by README.md's rules."""
import math
from collections import defaultdict

USUAL_TERMS = {"lopsided_percent": 75, "late_night_from": 2, "late_night_until": 7}


def grouped(rows, key):
    groups = defaultdict(list)
    for row in rows:
        groups[key(row)].append(row)
    return groups


def wait(row):
    return int(row["left_queue"]) - int(row["joined"])


def hour(row):
    return int(row["joined"]) // 3600 % 24


def day(row):
    return int(row["joined"]) // 86400


def figures(rows, terms, sample_of=day):
    favorite = terms["lopsided_percent"] / 100

    def is_fair(row):
        return bool(row["match"]) and 1 - favorite < float(row["win_chance"]) < favorite

    waits = sorted(map(wait, rows))
    games = [row for row in rows if row["match"]]
    share = sum(map(is_fair, rows)) / len(rows)
    samples = grouped(rows, sample_of).values()
    squares = sum((sum(map(is_fair, sample)) - share * len(sample)) ** 2 for sample in samples)
    has_margin = len(samples) > 1 and (sample_of is not day or max(map(len, samples)) / len(rows) <= 0.4)
    return {
        "searches": len(rows),
        "median_wait_seconds": waits[math.ceil(len(waits) / 2) - 1],
        "p90_wait_seconds": waits[math.ceil(9 * len(waits) / 10) - 1],
        "no_match_percent": 100 * (len(rows) - len(games)) / len(rows),
        "lopsided_percent": 100 * sum(not is_fair(row) for row in games) / len(games),
        "outmatched_percent": 100 * sum(float(row["win_chance"]) <= 1 - favorite for row in games) / len(games),
        "fair_percent": 100 * share,
        "fair_margin": 200 * math.sqrt(squares * len(samples) / (len(samples) - 1)) / len(rows) if has_margin else None,
    }


def groups_of(log, terms):
    late = [row for row in log if terms["late_night_from"] <= hour(row) < terms["late_night_until"]]
    return {
        "everyone": log,
        "newcomers": [row for row in log if row["newcomer"] == "true"],
        "top_players": [row for row in log if row["top"] == "true"],
        "late_night": late,
        "late_night_parties": [row for row in late if row["party_size"] != "1"],
    }


def check_figure(line, name, expected):
    if expected is None:
        assert line[name] == "", (line, name)
    else:
        # The report rounds to two places.
        assert abs(float(line[name]) - expected) < 0.00501, (line, name, expected)


def check_report(lines, log, terms, sample_of=day):
    """Returns each line with the rows of the log that it's about."""
    groups, by_hour = groups_of(log, terms), grouped(log, hour)
    assert len(lines) == len(groups) + 24
    covered = [(line, by_hour[int(line["hour"])] if line["hour"] else groups[line["group"]]) for line in lines]
    for line, rows in covered:
        for name, expected in figures(rows, terms, sample_of).items():
            check_figure(line, name, expected)
    return covered
