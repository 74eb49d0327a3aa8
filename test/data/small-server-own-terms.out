1 week after 0 of warm-up, with seed 7. A game is lopsided from a 70% chance.

Everyone
policy  searches  median wait  90% wait  no match  lopsided  outmatched  skill gap  fair game  margin
still      1,948         3:04      6:59     44.6%     49.3%       24.6%        178      28.1%    ±3.2
slow       2,757         1:16      5:01     15.5%     45.2%       22.6%        160      46.3%    ±2.4
fast       3,102         0:28      2:46      5.2%     49.4%       24.7%        182      48.0%    ±3.6
Most fair games: fast. Too close to call: slow.

Newcomers (in their first 6 games)
policy  searches  median wait  90% wait  no match  lopsided  outmatched  skill gap  fair game  margin
still      1,628         2:58      6:55     43.4%     50.1%       25.5%        184      28.3%    ±3.5
slow       1,345         1:06      4:32     11.6%     49.5%       24.6%        182      44.6%    ±3.1
fast       1,311         0:25      2:33      4.6%     50.4%       26.7%        192      47.4%    ±4.1
Most fair games: fast. Too close to call: slow.

Top players (the best 12.5% by hidden skill)
policy  searches  median wait  90% wait  no match  lopsided  outmatched  skill gap  fair game  margin
still        235         3:53      8:02     54.9%     76.4%        1.9%        290      10.6%    ±6.3
slow         318         2:23      6:00     24.5%     75.4%        3.3%        252      18.6%    ±3.9
fast         378         0:38      3:35      8.5%     75.7%        3.2%        287      22.2%    ±6.0
Most fair games: fast. Too close to call: slow.

Late night (anyone queuing from 23:00 to 03:00)
policy  searches  median wait  90% wait  no match  lopsided  outmatched  skill gap  fair game  margin
still        485         3:35      7:31     53.8%     54.0%       26.8%        172      21.2%    ±6.4
slow         785         1:29      5:22     18.1%     43.9%       21.9%        152      46.0%    ±5.2
fast         960         0:28      3:17      7.7%     44.6%       22.3%        174      51.1%    ±6.3
Most fair games: fast. Too close to call: slow.

Late-night parties (two or more, queuing from 23:00 to 03:00)
policy  searches  median wait  90% wait  no match  lopsided  outmatched  skill gap  fair game  margin
still          0            -         -         -         -           -          -          -       -
slow           0            -         -         -         -           -          -          -       -
fast           0            -         -         -         -           -          -          -       -

Hour by hour (the 90% wait, and the share of games that were lopsided)
hour   online       still       slow        fast
00:00      11   7:24  55%  5:16  39%   3:01  45%
01:00       6   8:20  70%  6:00  56%   4:28  40%
02:00       3   9:21   0%  6:40  49%   6:09  40%
03:00       1  10:34   0%  7:44  43%   5:46  22%
04:00       0      -    -  5:09    -   5:38  50%
05:00       0      -    -     -    -      -    -
06:00       0      -    -     -    -      -    -
07:00       0      -    -     -    -      -    -
08:00       0      -    -     -    -      -    -
09:00       0      -    -     -    -      -    -
10:00       0      -    -     -    -      -    -
11:00       0      -    -     -    -      -    -
12:00       1   7:14  33%  7:03  55%   6:10  68%
13:00       0   6:52    -  7:14   0%   4:56  75%
14:00       0      -    -     -    -  10:15    -
15:00       0      -    -     -    -      -    -
16:00       0      -    -     -    -      -    -
17:00       0      -    -     -    -      -    -
18:00       5   6:58  70%  5:48  51%   4:06  55%
19:00      13   6:29  36%  4:51  49%   2:45  54%
20:00      20   6:28  53%  4:24  49%   2:09  52%
21:00      23   6:19  47%  4:03  43%   2:00  50%
22:00      22   7:29  48%  4:28  42%   2:12  49%
23:00      19   7:14  53%  4:22  42%   2:10  47%

searches    one for each player, each time that they join the queue
wait        minutes and seconds in the queue, whether or not it ended in a match
no match    searches that were given up, or still waiting at the end
lopsided    games whose favorite had at least the chance given above, by hidden skill
outmatched  games that were lopsided against this player
skill gap   from a game's best player to its worst, in rating points, on average
fair game   searches that ended in a game that wasn't lopsided
margin      how far luck may have moved that share, judging by how much the days differed
            with these players. Another seed has other players, and can move it further
online      players in the queue or in a match, on average over the days and the policies
