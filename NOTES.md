# Notes

## Open questions
SPEC.md is a short brief. These readings of it change the results, so the owner should confirm them.
- **What is a lopsided game?** One whose favorite, by hidden skill, had at least a 75% chance. It's judged before the game, so an upset still counts. A scenario can change the figure.
- **Who is a top player?** One of the best 5% by hidden skill, and not by rating, so that every policy is judged on the same people.
- **Is someone who queues alone a late-night party?** No, it takes two. Late night as a whole is reported too.
- **Does a wait count if the player gave up?** Yes. Otherwise a policy would look quick by losing its slowest players.

## Rules that must always hold
1. Every match has exactly the players and roles that it needs, and I play the role that I asked for.
2. My party is never split: we wait together, play on one team and leave together.
3. I'm never in two queues or matches at once.
4. The matchmaker knows my visible rating, and never my hidden skill.
5. A search never reaches further than the policy allows.
6. The comparison is fair: every policy meets the same arrivals, and every search is counted once, even if it found no match.
7. The same scenario and seed always give the same report.
