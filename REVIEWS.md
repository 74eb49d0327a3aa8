# Reviews

## 2027-01-09, at 24f765d
I found one bug, in speed, and no wrong answer for a realistic scenario.

### What I tried
- I replayed the logs of 200 drawn scenarios (146,000 matches of up to four a side) with a checker of my own, mixing `top`, `quiet`, `mutual` and `max_range`. It checked ratings, each midnight's top players, ranges, roles, whole parties, that nobody is in two places and that teams are the most even. In queues of up to 12 parties, it also checked that no match was passed over. All held.
- Scenario files that are cut short, doubled, deeply nested or in other encodings, with a byte-order mark or a repeated field, 14 odd forms of `top`, and the extremes of most fields and of `--seed`. Each ran or was refused with a clear message, and none panicked.
- Policy names in Korean, and ones that look like formulas, options or terminal codes. Negative ratings in the log, and a full disk.
- About 20 kinds of game from 5 to 50 a side, many at 10 and 100 times the example's traffic.
- README.md's first sweep and its `top-100` decision, which print what it shows.

### Bug: with five roles, a scarce one makes a launch's Monday take minutes
This is an ordinary five-a-side game with a role for each seat, at the traffic that README.md times:

```python
import json
s = json.load(open("examples/launch.json"))
s["arrivals"] = [[100 * n for n in s["arrivals"][0]]] + [[0] * 24] * 6
s["roles"] = [{"name": name, "per_team": 1, "popularity": weight} for name, weight in
              [("top", 20), ("jungle", 15), ("mid", 30), ("carry", 25), ("support", 10)]]
s.update(accounts=600000, flexible_percent=5, policies=[s["policies"][1]])
json.dump(s, open("tmp/five.json", "w"))
```

    tmp/main compare tmp/five.json --weeks 1 --warm-up 0

**Right answer:** a report in about 20 seconds. README.md says "Time grows about in step with arrivals, and a scarce role makes it three times as long", and this takes 7.6 seconds when the five roles are equally popular.

**What it did:** it took 109 and 117 seconds in two runs, which is 14 times as long. At a tenth of the arrivals and accounts it takes 3.2 seconds, so ten times the traffic costs 34 times the time. That's one day of one policy, and a default run has 56 days.

On the same machine, README.md's own two Mondays took 5.2 and 15.2 seconds. Five roles with popularities of 22, 22, 22, 22 and 12 and no flexible players took 51.

### For the owner to decide
These follow README.md, NOTES.md or the ticket, but could hurt a user. Each is the example with just the changes that it names.

1. **A target for waits can be met by players giving up.** With `"patience": {"typical_seconds": 120}`, all five policies meet "top players' 90% wait at most 300", though 66% of their searches under `strict` find no match. With `"party_sizes": [0, 1]` as well, no match is possible, and `choose` still prints `Choose: slow.` for `slow` alone, with no warning. Should `choose` warn, or README.md advise a `no_match_percent` target beside each wait?
2. **Real kinds of game are refused as too hard,** and one refused policy loses the whole report. Eleven positions with no flexible players stop on the first Monday, under `strict`. With ten times the arrivals and accounts, so does `slow` with six roles of 2 and no flexible players. README.md names only six roles of 3. Is that limit acceptable for a launch?
3. **With many unused accounts, `top` goes to nearly everyone for weeks,** since they all tie at 1500. With 3,000,000 accounts, in week 5, everyone's 90% wait under `top-100` is 88 seconds, against 85 with 100/min for all and 127 under `slow`. With 6,000 accounts those are 194, 125 and 216. README.md mentions the tie only for the first day. Should accounts that have never played count?
4. **The two kinds of top player differ by over a quarter** (the open question in NOTES.md). In week 8 of `top-100` with no newcomers, 216 of the 300 best rated were among the report's 300 top players.
5. **Long patience with a scarce role is slow too.** With no flexible players and `"patience": {"typical_seconds": 86400, "spread": 1}`, to mean that nobody gives up, `slow` takes 84 seconds in place of 8.

Two other gaps that NOTES.md names did little harm. At 32 and 50 a side with one role, the worst teams in a week were 55 points apart, where an even division existed. With parties of up to 20, new accounts were opened when under a fifth of all were online, but only 20 of them.

With `"lopsided_percent": 100` and a skill spread of 1,000,000, a game can count as lopsided for its winners and fair for its losers (95% lopsided, but 45.6% outmatched). No real scenario comes near that.

## 2027-01-09, at b5c0250
This looked where the review above didn't. I found three bugs: a false "clear winner", and two in speed. The code hasn't changed since that review, so its bug is still open.

### What I tried
- Whether margins and "too close to call" can be trusted, with two nearly equal policies over 40 seeds. Whole weeks never named a clear winner for everyone. One day did (bug 1).
- How soon a refusal is printed (bug 2).
- Speed at up to 100 times the example's traffic, varying party sizes (bug 3), `mutual`, `start_range`, how often the matchmaker looks, and ties in skill and ratings.
- The draws, from four logs of 700,000 searches: arrivals in each hour, party sizes, match lengths, playing again, and wins against their chances. All came in about the right shares.
- The most uneven teams at 8 to 24 a side, against an exact division of my own.
- 13 odd targets, 22 odd scenario fields and 12 odd command lines. A scenario through a link, `example` and `log` piped into `compare /dev/stdin`, and a closed output. Each ran or was refused with a clear message, and none panicked.

This writes the bugs' inputs:

```python
import json
example = json.load(open("examples/launch.json"))
slow, idle = example["policies"][1], [0] * 24

def save(name, **changes):
    json.dump({**example, **changes}, open(f"tmp/{name}.json", "w"))

save("evening", arrivals=[idle] * 5 + [[0] * 18 + [800] * 4 + [0] * 2] + [idle],
     policies=[{**slow, "name": "a"}, {**slow, "name": "b", "start_range": 51}])
save("eleven", flexible_percent=0,
     roles=[{"name": f"r{n}", "per_team": 1, "popularity": 10} for n in range(11)])
save("parties", arrivals=[[100 * n for n in example["arrivals"][0]]] + [idle] * 6,
     accounts=600000, party_sizes=[1, 1, 1, 1, 1], policies=[slow])
```

### Bug 1: one evening's report names a clear winner by luck
This is a playtest on a Saturday from 18:00 to 22:00. The two policies differ by one point of `start_range`.

    tmp/main compare tmp/evening.json --weeks 1 --warm-up 0

**Right answer:** "Too close to call", with no margin or one of about ±4. The report's key says that the margin is "how far luck may have moved that share". With `--seeds 400` the policies are level, at 48.5% and 48.4%, and single seeds vary by ±3.8. The same four hours from 10:00 rightly give no margin and "Too close to call", in all of 40 seeds.

**What it did** (some columns left out):

    policy  searches  fair game  margin
    a          8,238      47.5%    ±0.5
    b          8,434      51.3%    ±0.1
    Most fair games: b.

With `--seed 4` it's as sure of `a`. It names a clear winner in 30 of seeds 1 to 40, `a` 14 times and `b` 16. With the default warm-up that's 26 of 40, and with the example's Monday alone, 12 of 40.

This follows the letter of NOTES.md's "each day is a sample", as 73 of b's searches begin after midnight. README.md also advises more seeds before deciding. I still count it, since no owner would want ±0.1 on a figure that's 3 points out.

### Bug 2: a refusal that's known in 2 seconds is printed after 104
    tmp/main compare tmp/eleven.json

**Right answer:** the refusal, in a few seconds. It's of `strict`, which is the first policy, on the first Monday. README.md says that no report is then printed and the first such policy is named, so nothing that the others do can change the output. With `strict` alone, the same line takes 2 seconds.

**What it did:** it printed nothing for 104 seconds, in each of two runs, and then `policy strict: a search for teams was too hard in week 1, on Monday at 20:15:35`. The delay grows with the weeks that were asked for: 27 seconds with `--weeks 1 --warm-up 0`, and 173 with `--warm-up 12`. Someone who follows the message's advice waits again for each try that's refused.

### Bug 3: with many large parties, a launch's Monday takes minutes
This is README.md's timed Monday, with the example's own roles and 25% flexible players, and with each size of party equally common.

    tmp/main compare tmp/parties.json --weeks 1 --warm-up 0

**Right answer:** a report in 5 to 15 seconds, as in README.md's table. With the example's party sizes it takes 4.8. With these sizes and everyone flexible it takes 3.6, and the figures are nearly the same.

**What it did:** it took 107 seconds, which is 22 times as long, though only 0.3% of searches found no match. That's one day of one policy. With `"party_sizes": [10, 10, 10, 60, 10]` it took 210. Sizes of `[40, 25, 15, 10, 10]` and `[30, 30, 20, 0, 20]` took 5.

It looks like the earlier review's bug, but needs no change to the roles, so try a fix on both.

### For the owner to decide
1. **A sweep doesn't say when the rate that it varies never applied.** With ten times the example's arrivals and accounts, the quietest hour has about 470 online, and `night-aware`'s quiet rate needs fewer than 250. With README.md's late-night target and `--weeks 1 --warm-up 1`, all seven rates give the same figures, and `choose` prints `Choose: 0/min. Too close to call: …`. That rate would never widen a search on a night that really was quiet. Should it warn?
2. **Teams are needlessly uneven at smaller sizes than NOTES.md names** (32 and 50 a side), when there are roles. In a week of `slow` at twice the example's arrivals and accounts, matches that had an even division were left up to 95 points apart at 15 a side (roles of 2, 4 and 9), 100 at 20 (2, 5 and 13) and 137 at 24 (four of 6). It's rare: at most one match in about 200 was over 25 apart. Is that acceptable?
3. **Too few `accounts` are made up without a word.** With 300 accounts, no newcomers and the example's arrivals, four weeks were played by 1,935 accounts. NOTES.md has the rule, but the report doesn't show it, so a designer may think that they've seen a server of 300. Should the report give the number?

Another gap that NOTES.md names did little harm: under `strict`, whose `max_range` is 200, two parties were further apart than that in 2.3% of a week's matches, and at most 355 points apart.
