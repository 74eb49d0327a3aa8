# Matchmaking at Quiet Hours

This command helps a game's designers decide how quickly their matchmaker should widen its search when few players are online. If it widens too slowly, people give up waiting, and if it widens too quickly, their games are lopsided.

You describe your game and its players in a *scenario*, along with some *policies* for widening and the *targets* that they have to meet. The command plays simulated weeks of queuing, playing and gaining ratings under each policy, and chooses one.

It's proved that every match has the right players and roles, that no party is split and that nobody is in two places at once. That the matchmaker misses no match, and that the report's figures are right, is only tested. [The last section](#whats-proved-and-whats-tested) has the details.

## Choosing a policy
Run these from the project's top folder. They build the command, copy a scenario for you to edit, and choose among its five policies, which takes about half a minute on four cores.

    stet build -o tmp/quiet-hours
    cp examples/launch-with-targets.json tmp/launch.json
    tmp/quiet-hours choose tmp/launch.json --seeds 12

```
4 weeks after 4 of warm-up, with seeds 1 to 12. A game is lopsided from a 75% chance.

top_players p90_wait_seconds at most 300
policy       value  result  seeds met
strict         478  missed          0
slow           419  missed          0
fast           187     met         12
night-aware    409  missed          0
anyone          88     met         12

late_night_parties no_match_percent at most 12.5
policy       value  result  seeds met
strict       21.67  missed          0
slow         14.38  missed          0
fast          4.45     met         12
night-aware   7.25     met         12
anyone        4.46     met         12

Choose: fast.
Seeds won and lost against anyone: 12-0.
```

There's a table for each of the scenario's targets. They promise that nine in ten of top players' searches end within five minutes, and that late-night parties get a match seven times in eight:

```json
"targets": [
  { "group": "top_players", "figure": "p90_wait_seconds", "at_most": 300 },
  { "group": "late_night_parties", "figure": "no_match_percent", "at_most": 12.5 }
],
```

Of the policies that meet every target, `choose` picks the one with the largest share of *fair games*, which are searches that ended in a game that wasn't lopsided. A game is *lopsided* if its favorite, by hidden skill, had at least a 75% chance, whoever then won. Each *seed* is a separate run with other players, and `fast` did better than `anyone` in all 12.

For your own game, change the numbers in tmp/launch.json. [The scenario](#the-scenario) describes each field.

### Finding the best rate
`fast` widens by 200 rating points a minute, which may be more than the targets need. If you name a policy, `choose` *sweeps* it, which means trying it at several rates. `choose tmp/launch.json slow --seeds 12` tries seven from 0 to 320 and chooses 80/min, as 40/min keeps top players waiting too long. So look in between:

    tmp/quiet-hours choose tmp/launch.json slow 40 60 70 80 --seeds 12

```
Policy slow, widening at each rate at all hours.
4 weeks after 4 of warm-up, with seeds 1 to 12. A game is lopsided from a 75% chance.

top_players p90_wait_seconds at most 300
policy  value  result  seeds met
40/min    354  missed          0
60/min    312  missed          0
70/min    295     met          8
80/min    279     met         12

late_night_parties no_match_percent at most 12.5
policy  value  result  seeds met
40/min   8.67     met         12
60/min   6.71     met         12
70/min   5.96     met         12
80/min   5.59     met         12

Choose: 70/min.
Seeds won and lost against 80/min: 12-0.
```

70/min has the largest share of fair games for everyone, of those that meet every target, and it beat 80/min in every seed. But it met the first target in only 8 of the 12, so take 80/min if the promise needs room to spare. Only the value over all seeds decides the choice. For all the other figures, run `sweep` with the same options.

**Put a `no_match_percent` target beside each wait,** for the same group. A wait counts even if the player gave up, so impatient players can meet it without a single match. Here that would be `{ "group": "top_players", "figure": "no_match_percent", "at_most": 10 }`. `choose` ends with a warning for each `at_most` target on a wait, if the chosen policy's `no_match_percent` for that group is above 10 for `p90_wait_seconds`, or above 50 for `median_wait_seconds`:

    Warning: top_players p90_wait_seconds at most 300 is met, but 100.00% of those searches found no match.

A warning changes neither the choice nor the exit code, and `--csv` has none.

If it ends with `No policy meets every target.`, the exit code is still 0. `--csv` prints a row for each policy and target.

### A rate for top players
70/min speeds up everyone for the sake of one player in twenty. To try a `top` rate instead, copy tmp/launch.json to tmp/top.json, and replace its policies with these:

```json
"policies": [
  { "name": "slow", "start_range": 50, "widen_per_minute": 20 },
  { "name": "all-70", "start_range": 50, "widen_per_minute": 70 },
  { "name": "top-100", "start_range": 50, "widen_per_minute": 20,
    "top": { "percent": 5, "widen_per_minute": 100 } }
]
```

    tmp/quiet-hours choose tmp/top.json --seeds 12

```
4 weeks after 4 of warm-up, with seeds 1 to 12. A game is lopsided from a 75% chance.

top_players p90_wait_seconds at most 300
policy   value  result  seeds met
slow       419  missed          0
all-70     295     met          8
top-100    264     met         12

late_night_parties no_match_percent at most 12.5
policy   value  result  seeds met
slow     14.38  missed          0
all-70    5.96     met         12
top-100  11.53     met         11

Choose: top-100.
Seeds won and lost against all-70: 12-0.
```

**It keeps the five-minute promise in every seed, and adds about a fifth as many lopsided games as 70/min does.** `compare` with the same options shows the cost:

| | slow | all-70 | top-100 |
|-|-|-|-|
| Top players' 90% wait | 6:59 | 4:55 | 4:24 |
| Lopsided games, for everyone | 15.8% | 20.9% | 16.9% |
| Fair games, for everyone | 80.3% | 77.8% | 80.2% |
| No match, for late-night parties | 14.4% | 6.0% | 11.5% |

It does much less for late-night parties, though. Once ratings have settled, with `--warm-up 12`, top-100 still keeps the five minutes (4:52, where 70/min takes 5:24), but it misses the late-night target, at 13.34%.

### How many seeds
**Explore with one seed, and decide with 12.** If luck could explain the chosen policy's lead, `choose` says that it's too close to call. Play 30 or more if that happens with 12, or if the chosen policy meets a target in only about half of the seeds. Time grows in step with seeds, which are shared among all the cores, and each decision above takes under a minute on four. Each seed adds only about 2 KB of memory for each policy.

With several seeds, every figure covers all their searches together, and the *margin*, which is how far luck may have moved a share of fair games, comes from how much the seeds differ. Policies are also compared seed by seed, by their share of fair games. The best clearly beats another if wins − losses > 2√(wins + losses), or if each seed's own report would say so. The first takes a record of at least 5-0, 10-2 in 12 seeds, or 21-9 in 30. Four seeds or fewer can only show a large lead.

## What can mislead you
The program gives no warning of any of these.
- **A sweep of a quiet rate that never applied ties at every rate, and `choose` picks the first.** That happens if the number online is never below the policy's `below_online` while anyone waits. The first is 0/min by default, which would never widen a search on a night that really was quiet. The report's hourly table shows how many were online.
- **Accounts that have never played count toward a policy's `top`.** They all tie at 1500, so with very many of them nearly everyone gets the top rate, for weeks.
- **If there are too few `accounts`, more are made up.** When nearly everyone is online, new accounts are opened so that no arrival is turned away. So a run may have had many more players than you asked for.
- **Teams of about 15 or more are now and then needlessly uneven.** Teams of more than seven get the best division that a short search finds. From about 15 a side, that can leave their average ratings 100 points or more apart.

## Seeing every figure
`compare` and `sweep` play the same runs as `choose`, but they need no targets, and print a full report. `log` prints a CSV row for each player in each search, with times in seconds from the first Monday. `example` prints the scenario above without its targets.

    tmp/quiet-hours compare tmp/launch.json             # its policies, side by side
    tmp/quiet-hours sweep tmp/launch.json night-aware   # one policy at several rates
    tmp/quiet-hours sweep tmp/launch.json slow 15 30 60 --seed 2 --csv
    tmp/quiet-hours compare tmp/launch.json --seeds 12  # twelve runs of each, together
    tmp/quiet-hours log tmp/launch.json slow --weeks 1 > tmp/searches.csv

A report has a table each for everyone, newcomers, top players, late night and late-night parties, then one for the hours of the day, and a key. A late-night party has at least two players, so someone who queues alone counts only in late night as a whole. This is from the first sweep above:

```
Late-night parties (two or more, queuing from 02:00 to 07:00)
policy   searches  median wait  90% wait  no match  lopsided  outmatched  skill gap  fair game  margin
0/min      16,357         1:54      8:59     32.1%     16.2%        8.4%        560      56.9%    ±4.2
10/min     19,310         1:12      7:16     19.0%     16.4%        8.3%        577      67.8%    ±2.7
20/min     19,905         1:02      6:23     14.2%     19.8%       10.0%        590      68.8%    ±2.7
40/min     22,017         0:45      5:22      9.3%     22.9%       11.5%        630      69.9%    ±3.0
80/min     23,086         0:35      4:33      6.1%     27.5%       13.6%        675      68.1%    ±2.1
160/min    23,012         0:24      4:02      5.1%     28.9%       14.3%        722      67.5%    ±3.1
320/min    22,615         0:16      4:06      5.7%     31.9%       15.9%        746      64.2%    ±2.7
Most fair games: 40/min. Too close to call: 10/min, 20/min, 80/min, 160/min.
```

`fair game` is the share of searches that found a match in time and weren't lopsided, so it falls at both extremes. If it's too close to call, play more seeds. Do that before deciding even if it isn't: each has other players, and with a few hundred accounts that can change which policy is best.

**One seed needs at least three days of searches.** Its margin comes from how much the days differ, so a row has none if more than two fifths of its searches began on one day of the run, and a lead without both margins is too close to call. For one evening's playtest, play five seeds or more.

These apply to `choose` as well, and the defaults are in parentheses:
- `--weeks` (4) says how many weeks are measured, and `--warm-up` (4) how many are played first, so that ratings can move from their start. Top players' ratings take longer to settle, 12 weeks or more in the example, and until then their waits look too short.
- The same `--seed` (1) gives the same report. Every policy meets the same arrivals: parties of the same size and patience, at the same times. Who is in them can differ, since it depends on who is offline.
- `--seeds` (1) plays up to 1,000 consecutive seeds from `--seed`, each as it would run alone. `log` takes only one.
- `sweep` varies a policy's quiet rate, or its usual rate if it has no `quiet`. It keeps `top` as it is.
- The exit code is 2 for a bad option or scenario, or a search that's too hard, and 3 if output was lost.

## The scenario
A scenario is a JSON file like [examples/launch.json](examples/launch.json), whose numbers are invented. Fields with a default, in parentheses, can be left out. Skill and ratings are in Elo points: a team that's 400 ahead wins ten games for each loss.

| Field | Meaning |
|-|-|
| `arrivals` | Players who come online in each hour, not counting those who queue again. Seven lists of 24, from Monday, or one for every day |
| `accounts` | How many players there are to draw from |
| `newcomer_percent` (1) | The share of arriving players who are brand new |
| `party_sizes` | How common parties of one, two and so on are, as weights |
| `roles` | Each has a `name`, its seats `per_team`, and its `popularity`, as a weight. A match has two teams |
| `flexible_percent` (0) | The share of players who will take any role |
| `skill` | `spread` and `friend_spread` are the standard deviations of hidden skill among everyone and among friends. A `newcomer_handicap` (0) fades over `learning_games` (30). `carry_percent` (0) of a team's strength is its best player's, and the rest is its average |
| `patience` | Half of all parties give up by `typical_seconds`. Two thirds are within a factor of `spread` (1.5) of that |
| `match_minutes` | From `shortest` (15) to `longest` (30) |
| `play_again_percent` | The chance that a party queues again `after_win` (72), `after_loss` (64) or `after_lopsided_loss` (45). The last is for a losing team whose opponent's chance was at least `lopsided_from` (75) percent, which has to be above 50 and at most 100 |
| `ratings` | Everyone starts at 1500. A game moves a rating by up to `step` (40), or `placement_step` (120) in the first `placement_games` (10) |
| `search_every_seconds` (5) | How often the matchmaker looks at the queue |
| `terms` | What the report means by `lopsided_percent` (75), `newcomer_games` (20), `top_percent` (5), `late_night_from` (2) and `late_night_until` (7). None of them changes what happens in a run |
| `policies` | The ways of widening a search to compare, as described below |
| `targets` (none) | What `choose` needs a policy to meet, as described below. They never change a run |

A policy has a `name`. Under it, a party looks for others within `start_range` of its average rating, plus `widen_per_minute` for each minute that it has waited, up to `max_range` if there is one. With `"quiet": { "below_online": 250, "widen_per_minute": 60 }`, that rate applies instead while fewer than 250 players are online. With `"mutual": true`, a party can only be picked by one that's within its own range too.

With `"top": { "percent": 5, "widen_per_minute": 100 }`, top players have a rate of their own. Both fields are needed, and `percent` is from 0 to 100.
- Each midnight, the best `percent` of all accounts **by rating** become the policy's top players for the day. The count is rounded to the nearest, halves up, and all who tie with the last are included. A count of 0 means nobody, and an account opened since midnight isn't one. Everyone starts at 1500, so all tie on the first day.
- A party that has one of them when it joins the queue gets this rate for that whole search, except while its usual or quiet rate is higher.
- `start_range` and `max_range` apply as usual. Under `mutual`, a party's own range includes its top rate, and the others' ranges still have to reach it.
- The top players of reports, targets and the log are another group: the best `terms.top_percent` by hidden skill, which the matchmaker can't know. That way every policy is judged on nearly the same people.

The longest-waiting party looks first, and takes the nearest parties that complete two teams. They're then divided as evenly as their ratings allow, or for teams of more than seven, as evenly as a short search finds.

A target has a `group`, a `figure`, and exactly one of `at_most` and `at_least`, from 0 to 1,000,000. The groups are `everyone`, `newcomers`, `top_players`, `late_night` and `late_night_parties`. The figures are `median_wait_seconds`, `p90_wait_seconds`, `no_match_percent`, `lopsided_percent`, `outmatched_percent`, `skill_gap` and `fair_percent`. A figure is judged as the CSV prints it, and equal counts as met. One with nothing to measure is missed.

## How long it takes
One seed of the example takes about 4 seconds. With teams of up to six, time grows a little faster than arrivals do, and a scarce role or many large parties make it about twice as long. These are for one policy, `slow`, with 100 times the example's arrivals and accounts:

| | Monday | A week |
|-|-|-|
| The example's game | 6 seconds | 50 seconds |
| No flexible players, so that tanks are scarce | 9 seconds | 100 seconds |
| Five roles of one seat, one of them scarce, and 5% flexible players | 11 seconds | 90 seconds |
| Every size of party equally common | 10 seconds | 100 seconds |

These are still slow:
- **Larger teams with several roles,** above all if one is scarce or parties are large. Add one to each role's seats, and multiply: up to 64, a team is small. Any other needs a search, which can be [too hard](#when-a-search-is-too-hard). With seven roles of one seat, that Monday takes 16 seconds, or 4 minutes if one is scarce. With four roles of 2 and every size of party equally common, it takes over 5 minutes.
- **Long patience in a clogged queue,** since each look goes through everyone who's waiting. With no flexible players and a patience of a day, the example takes 70 seconds under `slow` alone, in place of 4.
- **`mutual` with a scarce role,** which doubles the time again. So do six roles with every size of party equally common.

A policy with `top` also ranks every account each midnight. With the most accounts, 10,000,000, that adds over a second for each day, and 700 MB.

### When a search is too hard
Fitting parties into teams with many roles can take more time and memory than a machine has. The matchmaker never skips a match to save time, so it stops the run instead:

    quiet-hours: policy slow: a search for teams was too hard in week 1, on Monday at 19:08:55. Try fewer roles or more flexible players

**The limit is 60,000,000 tries, divided by the number of roles, for any one search.** A try is looking at one party for a place in the match. That's a few seconds at most, and up to about 700 MB for each core that's playing a policy at the time. The limit isn't on a whole run, which can still be slow if many of its searches come close. Small teams, which include any of up to six, need no search and are never refused.

The same scenario and seed are always refused at the same point, and the week counts the warm-up. `compare`, `sweep` and `choose` print no report, and name the first such policy in their order, with its lowest such seed if there are several. They do so as soon as every policy and seed before that one has got through, and don't wait for the later ones. `log` keeps the rows that it has printed. With the example's traffic and no flexible players, four roles of 8 get through the default eight weeks, but six roles of 3 don't.

## What's proved, and what's tested
The proofs are about runs that don't stop with a panic. That no scenario causes one is only tested, and so is that the log and the report show what really happened.

These are proved, whatever the matchmaker proposes:
- Nobody is in the queue twice, in two matches, or in the queue and a match at once.
- Both teams of every match have exactly the players and roles that the scenario asks for, and whoever asked for a role has it.
- A party is never split: it joins the queue, gives up and goes onto one team whole. That it queues again whole is only tested.

The last two hold because each proposal is checked as its match starts, and a bad one would stop the program. The check of roles is proved to accept exactly the groups that can make a team. That the matchmaker never makes a bad proposal is only tested.

These are proved about ranges:
- In every match that starts, one party has all the others within its range, and under `mutual` it's within theirs. That a search finds a match whenever one is in range is only tested.
- A range widens as described above: at the quiet rate while too few players are online, and otherwise at the usual one. A party with the top rate gets that instead whenever it's higher.
- A range stays between its start and its limit, and doesn't shrink with waiting while the number online stays the same.
- `top` never narrows a range or takes it past `max_range`, and it doesn't change the range of a party with no top player.
- A policy's top players are the best-rated accounts at midnight, with all who tie, and stay the same all day. Working out how many from `percent` is only tested.
- A party joins the queue with the top rate exactly when it has one of those players.
- The policies of a sweep differ in nothing but their names and the one rate.

These are proved about ratings:
- Every account starts at 1500, and only recording a result changes a rating.
- A result moves just its own players' ratings, by a formula that's given only ratings, games played and who won. It never takes points for a win, gives them for a loss, or moves more than a step. That the formula is Elo's, and that each match's real winner is recorded once, are only tested.
- A party joins the queue with its players' ratings as they stand, and with roles that depend only on their favorites.

`choose` makes a shortlist of the policies that meet every target. These are proved, given each policy's results:
- A policy that was judged to miss a target is never chosen.
- Unless the shortlist is empty, a policy is chosen from it, and no other on it has a larger share of fair games for everyone.

It's only tested that each target is judged rightly, that no policy that meets them all is left off the shortlist, and that `choose` prints this choice and the right warnings.

These are proved about a report's rows:
- A row has as many waits, and as many outcomes, as it has searches.
- Adding a seed to a row adds exactly its searches, outcomes and waits.
- With one seed, a row has a margin just if it has several days and none holds over two fifths of its searches. Two policies' margins only make a lead clear if both have one.

That each search and each seed is counted once, in the right rows and with the right day, wait and outcome, is only tested. So are the figures that are worked out from them, the number online, and the rest of what's "too close to call".

The compiler keeps hidden skill from the matchmaker, which is given only the queue, the lineup, the policy, the time and the number online. package.stet forbids it to call the modules that hold hidden skill. That skill has no say in who arrives or in their favorite roles is only tested: changing everyone's skill changes no match while ratings and the chance of playing again are held fixed.

These are only tested:
- **The matchmaker** is checked against brute force: it finds a match whenever one is in range, serves the longest wait first, reaches no further than it must and makes the most even teams. In queues too long for that, it's compared with a version that takes no short cuts through the queue. Small teams, which are filled without a search, get the same parties and sides as the search gives in drawn games.
- **The limit on a search.** One that runs out of work fails, and never gives another answer. test/refusal.py checks what each command then does, and test/quick_refusal.py that it doesn't wait for later policies or seeds.
- **Speed.** test/formats.py and test/large.py run many kinds of game, and clogged queues, within time limits. test/shortage.py and test/mondays.py compare the time with a scarce role or large parties with the usual, and test/hard.py keeps games of up to 1,000 roles within two minutes and 1 GB.
- **A `top` of everybody or nobody** gives the same figures as the one rate would. test/many_accounts.py tries everybody with 10,000,000 accounts.
- **Whole runs.** src/replay.tests works out from a run's record, without the code that it checks, each rating, range, division of teams, win chance and skill gap, the number online, who is a newcomer or a top player, and, from each midnight's ratings, which parties get the top rate. Other tests show that top players rank where the report says, that every policy meets the same arrivals, that parties keep their patience, that `terms` changes nothing that happens and that a seed repeats.
- **Random draws.** Arrivals, talent, roles, newcomers, wins and playing again come in about the right shares.
- **The report.** test/audit.py recomputes every figure of the CSV from the built program's log, and src/report.tests checks that the text shows the same ones. The log has no skills, so the skill gap is recomputed in a scenario where only the handicap sets players apart.
- **Seeds and choices.** test/seeds.py recomputes several seeds' figures, records and verdicts from their single runs, and choices from `compare`'s CSV with drawn targets. It also compares the output on 1, 3 and 8 cores. test/many_seeds.py checks that 1,000 seeds of one policy share the cores and add little memory. src/main.tests checks that targets change no report or log. The tests in src/scenes check that the first policy wins a tie, and that the warnings follow from `compare`'s CSV for drawn targets and patience.
