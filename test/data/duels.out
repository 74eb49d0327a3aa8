1 week after 0 of warm-up, with seed 1. A game is lopsided from a 75% chance.

Everyone
policy  searches  median wait  90% wait  no match  lopsided  outmatched  skill gap  fair game  margin
open         259         0:56      5:00     12.0%      0.0%        0.0%          0      88.0%    ±4.7

Newcomers (in their first 20 games)
policy  searches  median wait  90% wait  no match  lopsided  outmatched  skill gap  fair game  margin
open         259         0:56      5:00     12.0%      0.0%        0.0%          0      88.0%    ±4.7

Top players (the best 5% by hidden skill)
policy  searches  median wait  90% wait  no match  lopsided  outmatched  skill gap  fair game  margin
open         259         0:56      5:00     12.0%      0.0%        0.0%          0      88.0%    ±4.7

Late night (anyone queuing from 02:00 to 07:00)
policy  searches  median wait  90% wait  no match  lopsided  outmatched  skill gap  fair game  margin
open          42         3:25      5:00     38.1%      0.0%        0.0%          0      61.9%   ±15.8

Late-night parties (two or more, queuing from 02:00 to 07:00)
policy  searches  median wait  90% wait  no match  lopsided  outmatched  skill gap  fair game  margin
open           0            -         -         -         -           -          -          -       -

Hour by hour (the 90% wait, and the share of games that were lopsided)
hour   online       open
00:00       0     -    -
01:00       0     -    -
02:00       0     -    -
03:00       2  5:00   0%
04:00       0     -    -
05:00       0     -    -
06:00       0     -    -
07:00       0     -    -
08:00       0     -    -
09:00       0     -    -
10:00       0     -    -
11:00       0     -    -
12:00       9  4:31   0%
13:00       2     -    -
14:00       0     -    -
15:00       0     -    -
16:00       0     -    -
17:00       0     -    -
18:00       0     -    -
19:00       0     -    -
20:00       0     -    -
21:00       0     -    -
22:00       0     -    -
23:00       0     -    -

searches    one for each player, each time that they join the queue
wait        minutes and seconds in the queue, whether or not it ended in a match
no match    searches that were given up, or still waiting at the end
lopsided    games whose favorite had at least the chance given above, by hidden skill
outmatched  games that were lopsided against this player
skill gap   from a game's best player to its worst, in rating points, on average
fair game   searches that ended in a game that wasn't lopsided
margin      how far luck may have moved that share, judging by how much the days differed
            with these players. Another seed has other players, and can move it further
online      players in the queue or in a match, on average over the days and the policies
