#!/usr/bin/env python3
"""Audits the built program's log against the rules, and recomputes the report from it."""
import itertools
from collections import Counter, defaultdict
from statistics import fmean

from logs import USUAL_TERMS, check_figure, check_report, grouped, wait
from program import EXAMPLE, table

ONE_WEEK = ["--weeks", "1", "--warm-up", "1", "--seed", "5"]
WEEK = 7 * 86400


def check_rules(log, scenario, policy, online=None):
    free_at = {}
    for row in log:
        assert free_at.get(row["player"], 0) <= int(row["joined"]) <= int(row["left_queue"]), row
        free_at[row["player"]] = int(row["match_ends"] or row["left_queue"])

    for party in grouped(log, lambda row: (row["party_leader"], row["joined"])).values():
        assert len(party) == int(party[0]["party_size"]), party
        assert len({(row["left_queue"], row["match"], row["team"]) for row in party}) == 1, party

    seats = {(team, role["name"]): role["per_team"]
             for role in scenario["roles"] for team in ("home", "away")}
    matches = grouped((row for row in log if row["match"]), lambda row: row["match"])
    assert matches
    for match in matches.values():
        assert Counter((row["team"], row["role"]) for row in match) == seats, match
        assert all(row["asked_role"] in ("", row["role"]) for row in match), match
        check_range(match, policy, online)


def check_range(match, policy, online):
    """Some party's range has to cover all the others."""
    parties = grouped(match, lambda row: row["party_leader"]).values()
    ratings = [sum(int(row["rating"]) for row in party) // len(party) for party in parties]
    is_quiet = "quiet" in policy and online[int(match[0]["left_queue"])] < policy["quiet"]["below_online"]
    rate = (policy["quiet"] if is_quiet else policy)["widen_per_minute"]
    ranges = [policy["start_range"] + rate * wait(party[0]) // 60 for party in parties]
    assert any(max(abs(other - rating) for other in ratings) <= min(reach, policy.get("max_range", reach))
               for rating, reach in zip(ratings, ranges)), match


def online_by_second(log, seconds):
    changes = Counter()
    for row in log:
        changes[int(row["joined"])] += 1
        changes[int(row["match_ends"] or row["left_queue"])] -= 1
    return list(itertools.accumulate(changes[second] for second in range(seconds)))


def follow_players(log, scenario):
    """Follows each player from their first game, and returns each match's skill gap. Everyone has
    the same talent here, so the log tells their skill."""
    games, latest, skills = Counter(), {}, defaultdict(list)
    handicap, learning = scenario["skill"]["newcomer_handicap"], scenario["skill"]["learning_games"]
    for row in log:
        player = row["player"]
        before = latest.get(player, {"rating": 1500, "outcome": ""})
        change = int(row["rating"]) - int(before["rating"])
        assert change == 0 or before["outcome"] == ("won" if change > 0 else "lost"), (before, row)
        assert (row["newcomer"] == "true") == (games[player] < scenario["terms"]["newcomer_games"]), row
        latest[player] = row
        if row["match"]:
            skills[row["match"]].append(-handicap * max(learning - games[player], 0) / learning)
            games[player] += 1
    return {match: max(players) - min(players) for match, players in skills.items()}


def audit_example(scenario):
    report = grouped(table("compare", scenario, "--csv", *ONE_WEEK), lambda line: line["policy"])
    for policy in scenario["policies"][:2]:  # One has a limit to its range, and one has none.
        log = table("log", scenario, policy["name"], *ONE_WEEK)
        check_rules(log, scenario, policy)
        check_report(report[policy["name"]], log, USUAL_TERMS)


def audit_from_the_start(example):
    """The report measures weeks 3 and 4, and the log has all four. So it also tells the number
    online, and how many games each player has had."""
    policy = {**example["policies"][3], "quiet": {"below_online": 40, "widen_per_minute": 90}}
    terms = {"lopsided_percent": 60, "newcomer_games": 5, "late_night_from": 0, "late_night_until": 3}
    scenario = {
        **example,
        "arrivals": [[20] * 12 + [60] * 12],
        "accounts": 300,
        "newcomer_percent": 10,
        "skill": {"spread": 0, "friend_spread": 0, "newcomer_handicap": 700, "learning_games": 12},
        "terms": terms,
        "policies": [example["policies"][0], policy],
    }

    log = table("log", scenario, policy["name"], "--weeks", "4", "--warm-up", "0")
    online = online_by_second(log, 4 * WEEK)
    check_rules(log, scenario, policy, online)
    skill_gaps = follow_players(log, scenario)

    report = table("compare", scenario, "--csv", "--weeks", "2", "--warm-up", "2")
    lines = [line for line in report if line["policy"] == policy["name"]]
    measured = [row for row in log if int(row["left_queue"]) >= 2 * WEEK]
    for line, rows in check_report(lines, measured, terms):
        check_figure(line, "skill_gap", fmean(skill_gaps[row["match"]] for row in rows if row["match"]))
        if line["hour"]:
            starts = range(2 * WEEK + 3600 * int(line["hour"]), 4 * WEEK, 86400)
            check_figure(line, "online", fmean(fmean(online[at:at + 3600]) for at in starts))


audit_example(EXAMPLE)
audit_from_the_start(EXAMPLE)
