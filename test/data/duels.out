1 week after 0 of warm-up, with seed 1. A game is lopsided from a 75% chance.

Everyone
policy  searches  median wait  90% wait  no match  lopsided  outmatched  skill gap  fair game  margin
open         259         0:56      5:00     12.0%      0.0%        0.0%          0      88.0%    ±4.7

Newcomers (in their first 20 games)
policy  searches  median wait  90% wait  no match  lopsided  outmatched  skill gap  fair game  margin
open         259         0:56      5:00     12.0%      0.0%        0.0%          0      88.0%    ±4.7

Top players (the best 5% by hidden skill)
policy  searches  median wait  90% wait  no match  lopsided  outmatched  skill gap  fair game  margin
open         259         0:56      5:00     12.0%      0.0%        0.0%          0      88.0%    ±4.7

Late night (anyone queuing from 02:00 to 07:00)
policy  searches  median wait  90% wait  no match  lopsided  outmatched  skill gap  fair game  margin
open          42         3:25      5:00     38.1%      0.0%        0.0%          0      61.9%   ±15.8

Late-night parties (two or more, queuing from 02:00 to 07:00)
policy  searches  median wait  90% wait  no match  lopsided  outmatched  skill gap  fair game  margin
open           0            -         -         -         -           -          -          -       -

searches    one for each player, each time that they join the queue
wait        minutes and seconds in the queue, whether or not it ended in a match
no match    searches that were given up, or still waiting at the end
lopsided    games whose favorite had at least the chance given above, by hidden skill
outmatched  games that were lopsided against this player
skill gap   from a game's best player to its worst, in rating points, on average
fair game   searches that ended in a game that wasn't lopsided
margin      how far luck may have moved that share, judging by how much the days differed
