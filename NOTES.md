# Notes

## Rules that must always hold
1. Every match has exactly the players and roles that it needs, and I play the role that I asked for.
2. My party is never split: we wait together, play on one team and leave together.
3. I'm never in two queues or matches at once.
4. The matchmaker knows my visible rating, and never my hidden skill. That goes for who gets a policy's `top` rate too.
5. A search never reaches further than the policy allows. `top` never narrows a party's range, and never takes it past `max_range`.
6. If I get a report, the matchmaker passed over no match that its policy allowed. A search that's too hard stops the run, by a limit on work and never by the clock.
7. The comparison is fair: every policy meets the same arrivals, and every search is counted once, even if it found no match.
8. The same scenario and seeds always give the same report or refusal, on any number of cores. A refusal names the first refused policy and its lowest refused seed.
9. Several seeds are exactly their single runs put together.
10. `terms` and `targets` only describe and judge a run. They never change who plays whom, when, or who wins.
11. The chosen policy meets every target, by the figures that `compare` or `sweep` prints with the same options. None that meets them all has a larger share of fair games.
12. No lead is called clear on the strength of a margin from mostly one day.

## Other rules
These are the ones that neither SPEC.md nor README.md gives.

### Scenarios and options
- A scenario with an unknown field is refused. To keep arithmetic and recursion in bounds, a team has at most 1,000 players, there are at most 10,000,000 accounts at first and 10,000 weeks each of warm-up and measuring, and arrivals, weights, points and times are at most 1,000,000.
- `"top": null` and a target's limit of `null` are refused, although `quiet` and `max_range` may be `null`.
- An empty list of `targets` is the same as none. A target may be repeated or contradict another.
- `--seeds` is refused if the last seed would be above 9,223,372,036,854,775,807, the largest that `--seed` takes.

### Players
- A party is drawn from a fixed circle of friends, and `accounts` is rounded up to whole circles.
- A newcomer replaces a player who is offline. Nobody else quits for good, however bad their games were.
- Each player has one favorite role, or is flexible. If friends have taken all of its seats, the player offers to play any. Skill is the same in every role.
- A party has one patience, which starts afresh with each search. It queues again as soon as its match ends, or leaves together. One that gives up goes offline.

### Matchmaking
- A range is measured from the party that's searching, so two others in its match can be up to twice that far apart.
- When the number online crosses a policy's `below_online`, the other rate applies to the whole of each wait, so a range can jump either way.
- A match that ends at 00:00:00 counts toward the next midnight's choice of a policy's top players.
- A policy's count of top players is rounded from `percent` as it's written, so 2.3% of 1,500 accounts is 35. The report's count is rounded from a product of floats, which makes that 34.
- The short search that divides teams of more than seven takes at most 10,000 steps.
- The limit on work also covers a search of a wider range than any party has, which the matchmaker makes after a failed one to rule out many others at once.

### Reports and decisions
- A search is reported if it ends after the warm-up, or is still waiting at the end, when it counts as having found no match. It belongs to the hour in which it began.
- The report's bar for a top player is set each midnight, from the skill that every account has then, with what's left of its handicap. All who tie at the bar are top players.
- The margin is two standard errors. With one seed, each day from midnight to midnight is a sample, so it includes the difference between weekdays and weekends. With several, each seed that has searches in the row is a sample, however many it has, and a row with fewer than two has no margin.
- Shares of fair games are compared exactly, and the first policy wins a tie.
- With one seed, the best clearly beats another if its lead is more than the root of the sum of their squared margins.
- With several seeds, a tie is neither won nor lost, and nor is a seed where either policy has no searches. Such a seed shows no clear lead of its own either, so then only the record can make the lead clear.
- A policy with no searches in a group is left out of that group's verdict and record. "No policy found a fair game" names no best, so no record follows it. `choose` still names the first that meets every target, even if none of them found a fair game.
- `choose`'s warnings go by `no_match_percent` as the CSV prints it, over all the seeds, so 10.00 has none. They come in the targets' order, and a repeated target is warned of each time.
- A CSV begins with a byte-order mark if a policy or role that it names isn't in ASCII, so that Excel shows the name correctly.
