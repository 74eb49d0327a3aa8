1 week after 0 of warm-up, with seed 1. A game is lopsided from a 75% chance.

Everyone
policy  searches  median wait  90% wait  no match  lopsided  outmatched  skill gap  fair game  margin
slow       1,244         5:04      8:59    100.0%         -           -          -       0.0%    ±0.0
fast       1,244         5:04      8:59    100.0%         -           -          -       0.0%    ±0.0
No policy found a fair game.

Newcomers (in their first 20 games)
policy  searches  median wait  90% wait  no match  lopsided  outmatched  skill gap  fair game  margin
slow       1,244         5:04      8:59    100.0%         -           -          -       0.0%    ±0.0
fast       1,244         5:04      8:59    100.0%         -           -          -       0.0%    ±0.0
No policy found a fair game.

Top players (the best 5% by hidden skill)
policy  searches  median wait  90% wait  no match  lopsided  outmatched  skill gap  fair game  margin
slow          52         5:25      9:22    100.0%         -           -          -       0.0%    ±0.0
fast          52         5:25      9:22    100.0%         -           -          -       0.0%    ±0.0
No policy found a fair game.

Late night (anyone queuing from 02:00 to 07:00)
policy  searches  median wait  90% wait  no match  lopsided  outmatched  skill gap  fair game  margin
slow          14         4:03      6:04    100.0%         -           -          -       0.0%    ±0.0
fast          14         4:03      6:04    100.0%         -           -          -       0.0%    ±0.0
No policy found a fair game.

Late-night parties (two or more, queuing from 02:00 to 07:00)
policy  searches  median wait  90% wait  no match  lopsided  outmatched  skill gap  fair game  margin
slow          14         4:03      6:04    100.0%         -           -          -       0.0%    ±0.0
fast          14         4:03      6:04    100.0%         -           -          -       0.0%    ±0.0
No policy found a fair game.

Hour by hour (the 90% wait, and the share of games that were lopsided)
hour   online        slow        fast
00:00       1  10:32    -  10:32    -
01:00       0  10:08    -  10:08    -
02:00       0   6:04    -   6:04    -
03:00       0   4:03    -   4:03    -
04:00       0      -    -      -    -
05:00       0      -    -      -    -
06:00       0      -    -      -    -
07:00       0      -    -      -    -
08:00       0      -    -      -    -
09:00       0      -    -      -    -
10:00       0      -    -      -    -
11:00       0      -    -      -    -
12:00       1   7:44    -   7:44    -
13:00       0      -    -      -    -
14:00       0      -    -      -    -
15:00       0      -    -      -    -
16:00       0      -    -      -    -
17:00       0      -    -      -    -
18:00       1   8:41    -   8:41    -
19:00       3   9:25    -   9:25    -
20:00       3   7:59    -   7:59    -
21:00       3   9:14    -   9:14    -
22:00       3   9:05    -   9:05    -
23:00       2   9:23    -   9:23    -

searches    one for each player, each time that they join the queue
wait        minutes and seconds in the queue, whether or not it ended in a match
no match    searches that were given up, or still waiting at the end
lopsided    games whose favorite had at least the chance given above, by hidden skill
outmatched  games that were lopsided against this player
skill gap   from a game's best player to its worst, in rating points, on average
fair game   searches that ended in a game that wasn't lopsided
margin      how far luck may have moved that share, judging by how much the days differed
            with these players. Another seed has other players, and can move it further
online      players in the queue or in a match, on average over the days and the policies
