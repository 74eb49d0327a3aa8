#!/usr/bin/env python3
"""Runs the built program on a busy hour, the largest team and queues that are clogged."""
from program import FIRST_WEEK, SLOW, example_with, only_monday, roles, table


def one_hour(players, **changes):
    """The percentage of searches that find no match, if all of the players arrive in one hour."""
    scenario = example_with(arrivals=only_monday([players]), accounts=2 * players, **changes)
    figures = table("compare", scenario, "--csv", *FIRST_WEEK, most_seconds=60)[0]
    assert int(figures["searches"]) > 0.9 * players, figures
    return float(figures["no_match_percent"])


assert one_hour(200_000) < 1
assert one_hour(50_000, roles=roles((1000, 1))) < 20

# A search that's naive about these takes minutes. Few want to be the tank, or nearly all come in
# pairs, which can't make up a team of five.
assert one_hour(4000, roles=roles((1, 2), (2, 70), (2, 28)), flexible_percent=0) > 30
assert one_hour(4000, party_sizes=[1, 100]) > 80

# A search that tries each way to share out the roles takes minutes and gigabytes. These are eleven
# positions with most players in pairs, and 32 a side in eight classes.
assert one_hour(1000, roles=roles(*[(1, 1)] * 11), party_sizes=[1, 6]) < 20
assert one_hour(4000, roles=roles(*[(4, 1)] * 8)) < 20

# A launch's traffic with too few tanks, so that thousands wait and most of their searches fail.
assert one_hour(80_000, flexible_percent=0, policies=[{**SLOW, "mutual": True}]) > 5
