#!/usr/bin/env python3
"""Checks that the matchmaker's short cuts change no figure, in runs that lean on them."""
from program import DATA, EXAMPLE_MONDAY, FIRST_WEEK, example_with, only_monday, roles, run


def check_monday(expected, hours, **changes):
    figures = run("compare", example_with(arrivals=only_monday(hours), **changes), "--csv", *FIRST_WEEK).stdout
    assert figures == (DATA / expected).read_text(), (expected, figures)


def check_evening(expected, players, **changes):
    check_monday(expected, [0] * 20 + [players], flexible_percent=0, **changes)


check_evening("few-tanks.csv", 15_000, accounts=60_000)
check_evening("eleven-positions.csv", 1000, roles=roles(*[(1, 1)] * 11), party_sizes=[1, 6])

busy = [5 * players for players in EXAMPLE_MONDAY]
five = roles((1, 20), (1, 15), (1, 30), (1, 25), (1, 10))
check_monday("five-roles.csv", busy, accounts=30_000, roles=five, flexible_percent=5)
check_monday("large-parties.csv", busy, accounts=30_000, party_sizes=[1, 1, 1, 1, 1])
