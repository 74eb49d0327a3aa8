# Notes

## Open questions
None.

## Rules that must always hold
1. Every match has exactly the players and roles that it needs, and I play the role that I asked for.
2. My party is never split: we wait together, play on one team and leave together.
3. I'm never in two queues or matches at once.
4. The matchmaker knows my visible rating, and never my hidden skill. That goes for who gets a policy's `top` rate too.
5. A search never reaches further than the policy allows.
6. The comparison is fair: every policy meets the same arrivals, and every search is counted once, even if it found no match.
7. The same scenario and seeds always give the same report, on any number of cores.
8. Changing `terms` changes how the same searches and games are described, and never who plays whom, when, or who wins.
9. If I get a report, the matchmaker passed over no match that its policy allowed. A search that's too hard stops the run, by a limit on work and never by the clock.
10. Several seeds are exactly their single runs put together.
11. Targets never change a run.
12. The chosen policy meets every target, by the figures that `compare` or `sweep` prints with the same options. None that meets them all has a larger share of fair games.
13. `top` never narrows a party's range, and never takes it past `max_range`.
14. A policy without `top` has exactly the searches, matches and ratings that it did before there was one, as quickly.
15. No lead is called clear on the strength of a margin from mostly one day.
16. A refusal names the first refused policy and its lowest refused seed, on any number of cores.

## Other rules
- A game is lopsided if its favorite, by hidden skill, had at least the chance in `terms.lopsided_percent`. It's judged before the game, so an upset still counts.
- In a report, a target and the log's `top` column, a top player is one of the best `terms.top_percent` by hidden skill, and not by rating, so that every policy is judged on nearly the same people.
- A policy's own top players are the best `top.percent` of all accounts by rating, chosen each midnight for the whole day, however their ratings then move. A match that ends at 00:00:00 counts toward the next midnight. On a run's first day every account ties at 1500, so all are chosen unless the count is 0. Accounts that have never played count too, so with many of those nearly everyone can be chosen for weeks.
- Their count is rounded from `percent` as it's written, halves up, so 2.3% of 1,500 accounts is 35.
- A party's right to the top rate is settled each time that it joins the queue, and lasts for that search, even past midnight. The rate in force is the higher of that and the usual or quiet one.
- `"top": null` is refused, although `quiet` and `max_range` may be `null`.
- A late-night party has at least two players. Someone who queues alone counts only in late night as a whole.
- A wait counts even if the player gave up, or a policy would look quick by losing its slowest players.
- The best policy is the one under which the most searches end in a game that isn't lopsided. So a long wait only counts against a policy once it outlasts a player's patience. Shares are compared exactly, over all the seeds together, and the first policy wins a tie.
- With one seed, the best clearly beats another if its lead is more than the root of the sum of their squared margins, so never if either has no margin. With several, it does if that's so in every seed alone, or if wins − losses > 2√(wins + losses). Ties, and seeds where either has no searches, are neither won nor lost. A seed where either has no searches isn't skipped for "in every seed alone", so then only the record can make the lead clear.
- A policy with no searches in a group is left out of that group's verdict and record. "No policy found a fair game" names no best, so no record follows it. `choose` still names the first that meets every target, even if none of them found a fair game.
- A target is judged on the figure as the CSV prints it, over all the seeds. Equal counts as met, and a figure with nothing to measure is missed.
- `choose`'s warnings go by `no_match_percent` as the CSV prints it, over all the seeds, so 10.00 has none. They come in the targets' order, and a repeated target is warned of each time.
- An empty list of `targets` is the same as none. A target may be repeated or contradict another, and a limit of `null` is refused.
- By default a report measures weeks 5 to 8, although top players' ratings are still climbing then.
- A range is measured from the party that's searching, so two others in its match can be up to twice that far apart.
- When the number online crosses a policy's `below_online`, the other rate applies to the whole of each wait, so a range can jump either way.
- A sweep doesn't warn if the quiet rate that it varies never applied. Its rates then tie, and `choose` picks the first.
- Teams of up to seven are divided as evenly as possible. Larger ones get the best division found in 10,000 steps, which from about 15 a side now and then leaves their average ratings 100 points or more apart.
- The limit on work doesn't apply to small teams, which README.md defines. For others it also covers a search of a wider range than any party has, which the matchmaker makes after a failed one to rule out many others at once.
- A party is drawn from a fixed circle of friends, and `accounts` is rounded up to whole circles. If nearly everyone is online, new accounts are opened, so that no arrival is turned away, and the report doesn't say so.
- A newcomer replaces a player who is offline. Nobody else quits for good, however bad their games were.
- Each player has one favorite role, or is flexible. If friends have taken all of its seats, the player offers to play any. Skill is the same in every role.
- A party has one patience, which starts afresh with each search. It queues again as soon as its match ends, or leaves together. One that gives up goes offline.
- The report's bar for a top player is set each midnight, from the skill that every account has then, with what's left of its handicap. All who tie at the bar are top players.
- A search is reported if it ends after the warm-up, or is still waiting at the end, when it counts as having found no match. It belongs to the hour in which it began.
- The margin is two standard errors. With one seed, each day is a sample, so it includes the difference between weekdays and weekends, and leaves out the luck of which players a seed creates. A row has none if more than two fifths of its searches began on one day of the run, from midnight to midnight. With several, each seed that has searches in the row is a sample, however many it has, and a row with fewer than two has no margin.
- `--seeds` is refused if the last seed would be above 9,223,372,036,854,775,807, the largest that `--seed` takes.
- A CSV begins with a byte-order mark if a policy or role that it names isn't in ASCII, so that Excel shows the name correctly.
- A scenario with an unknown field is refused. To keep arithmetic and recursion in bounds, a team has at most 1,000 players, there are at most 10,000,000 accounts at first and 10,000 weeks each of warm-up and measuring, and arrivals, weights, points and times are at most 1,000,000.
