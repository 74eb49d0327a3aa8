# Reviews

## 2027-01-09, at 24f765d
I found one bug, in speed, and no wrong answer for a realistic scenario.

### What I tried
- I replayed the logs of 200 drawn scenarios (146,000 matches of up to four a side) with a checker of my own, mixing `top`, `quiet`, `mutual` and `max_range`. It checked ratings, each midnight's top players, ranges, roles, whole parties, that nobody is in two places and that teams are the most even. In queues of up to 12 parties, it also checked that no match was passed over. All held.
- Scenario files that are cut short, doubled, deeply nested or in other encodings, with a byte-order mark or a repeated field, 14 odd forms of `top`, and the extremes of most fields and of `--seed`. Each ran or was refused with a clear message, and none panicked.
- Policy names in Korean, and ones that look like formulas, options or terminal codes. Negative ratings in the log, and a full disk.
- About 20 kinds of game from 5 to 50 a side, many at 10 and 100 times the example's traffic.
- README.md's first sweep and its `top-100` decision, which print what it shows.

### Bug: with five roles, a scarce one makes a launch's Monday take minutes
This is an ordinary five-a-side game with a role for each seat, at the traffic that README.md times:

```python
import json
s = json.load(open("examples/launch.json"))
s["arrivals"] = [[100 * n for n in s["arrivals"][0]]] + [[0] * 24] * 6
s["roles"] = [{"name": name, "per_team": 1, "popularity": weight} for name, weight in
              [("top", 20), ("jungle", 15), ("mid", 30), ("carry", 25), ("support", 10)]]
s.update(accounts=600000, flexible_percent=5, policies=[s["policies"][1]])
json.dump(s, open("tmp/five.json", "w"))
```

    tmp/main compare tmp/five.json --weeks 1 --warm-up 0

**Right answer:** a report in about 20 seconds. README.md says "Time grows about in step with arrivals, and a scarce role makes it three times as long", and this takes 7.6 seconds when the five roles are equally popular.

**What it did:** it took 109 and 117 seconds in two runs, which is 14 times as long. At a tenth of the arrivals and accounts it takes 3.2 seconds, so ten times the traffic costs 34 times the time. That's one day of one policy, and a default run has 56 days.

On the same machine, README.md's own two Mondays took 5.2 and 15.2 seconds. Five roles with popularities of 22, 22, 22, 22 and 12 and no flexible players took 51.

### For the owner to decide
These follow README.md, NOTES.md or the ticket, but could hurt a user. Each is the example with just the changes that it names.

1. **A target for waits can be met by players giving up.** With `"patience": {"typical_seconds": 120}`, all five policies meet "top players' 90% wait at most 300", though 66% of their searches under `strict` find no match. With `"party_sizes": [0, 1]` as well, no match is possible, and `choose` still prints `Choose: slow.` for `slow` alone, with no warning. Should `choose` warn, or README.md advise a `no_match_percent` target beside each wait?
2. **Real kinds of game are refused as too hard,** and one refused policy loses the whole report. Eleven positions with no flexible players stop on the first Monday, under `strict`. With ten times the arrivals and accounts, so does `slow` with six roles of 2 and no flexible players. README.md names only six roles of 3. Is that limit acceptable for a launch?
3. **With many unused accounts, `top` goes to nearly everyone for weeks,** since they all tie at 1500. With 3,000,000 accounts, in week 5, everyone's 90% wait under `top-100` is 88 seconds, against 85 with 100/min for all and 127 under `slow`. With 6,000 accounts those are 194, 125 and 216. README.md mentions the tie only for the first day. Should accounts that have never played count?
4. **The two kinds of top player differ by over a quarter** (the open question in NOTES.md). In week 8 of `top-100` with no newcomers, 216 of the 300 best rated were among the report's 300 top players.
5. **Long patience with a scarce role is slow too.** With no flexible players and `"patience": {"typical_seconds": 86400, "spread": 1}`, to mean that nobody gives up, `slow` takes 84 seconds in place of 8.

Two other gaps that NOTES.md names did little harm. At 32 and 50 a side with one role, the worst teams in a week were 55 points apart, where an even division existed. With parties of up to 20, new accounts were opened when under a fifth of all were online, but only 20 of them.

With `"lopsided_percent": 100` and a skill spread of 1,000,000, a game can count as lopsided for its winners and fair for its losers (95% lopsided, but 45.6% outmatched). No real scenario comes near that.
