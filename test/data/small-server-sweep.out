Policy night, widening at each rate while fewer than 15 are online.
1 week after 0 of warm-up, with seeds -2 to 2. A game is lopsided from a 75% chance.

Everyone
policy   searches  median wait  90% wait  no match  lopsided  outmatched  skill gap  fair game  margin
120/min    12,847         1:10      5:03     18.5%     40.5%       20.3%        188      48.5%    ±1.9
0/min       9,954         2:48      6:30     40.7%     42.3%       21.2%        189      34.2%    ±1.9
30/min     12,376         1:39      5:19     21.4%     39.9%       20.0%        183      47.2%    ±1.2
Most fair games: 120/min. Too close to call: 30/min.
Seeds won and lost against 0/min: 5-0, 30/min: 4-1.

Newcomers (in their first 20 games)
policy   searches  median wait  90% wait  no match  lopsided  outmatched  skill gap  fair game  margin
120/min    12,626         1:10      5:03     18.4%     40.7%       20.4%        189      48.4%    ±1.8
0/min       9,946         2:48      6:30     40.7%     42.4%       21.2%        189      34.2%    ±1.9
30/min     12,205         1:39      5:19     21.4%     40.2%       20.1%        183      47.0%    ±1.3
Most fair games: 120/min. Too close to call: 30/min.
Seeds won and lost against 0/min: 5-0, 30/min: 4-1.

Top players (the best 5% by hidden skill)
policy   searches  median wait  90% wait  no match  lopsided  outmatched  skill gap  fair game  margin
120/min       748         1:47      5:51     24.5%     71.0%        0.0%        322      21.9%    ±7.0
0/min         539         3:29      6:35     49.7%     72.7%        0.0%        322      13.7%    ±5.6
30/min        653         2:41      5:58     32.5%     73.5%        0.0%        318      17.9%    ±2.5
Most fair games: 120/min. Too close to call: 30/min.
Seeds won and lost against 0/min: 5-0, 30/min: 4-1.

Late night (anyone queuing from 02:00 to 07:00)
policy   searches  median wait  90% wait  no match  lopsided  outmatched  skill gap  fair game  margin
120/min       384         1:36      6:16     32.6%     35.5%       17.8%        189      43.5%   ±11.6
0/min         106         4:37      8:09     94.3%     33.3%       16.7%        136       3.8%    ±4.5
30/min        289         3:15      7:15     50.5%     32.2%       16.1%        174      33.6%    ±7.7
Most fair games: 120/min. Too close to call: 30/min.
Seeds won and lost against 0/min: 5-0, 30/min: 3-2.

Late-night parties (two or more, queuing from 02:00 to 07:00)
policy   searches  median wait  90% wait  no match  lopsided  outmatched  skill gap  fair game  margin
120/min         0            -         -         -         -           -          -          -       -
0/min           0            -         -         -         -           -          -          -       -
30/min          0            -         -         -         -           -          -          -       -

Hour by hour (the 90% wait, and the share of games that were lopsided)
hour   online    120/min      0/min      30/min
00:00       9  4:15  49%  7:14  48%   4:58  43%
01:00       5  4:20  41%  8:26  33%   5:31  37%
02:00       2  6:12  38%  8:11  33%   6:50  35%
03:00       1  6:32  29%  8:09    -   7:58  17%
04:00       0  5:28  50%     -    -   4:13   0%
05:00       0  8:07    -     -    -      -    -
06:00       0     -    -     -    -      -    -
07:00       0     -    -     -    -      -    -
08:00       0     -    -     -    -      -    -
09:00       0     -    -     -    -      -    -
10:00       0     -    -     -    -      -    -
11:00       0     -    -     -    -      -    -
12:00       2  5:04  43%  7:43  46%   6:14  41%
13:00       1  7:24  33%  8:41    -   7:39  44%
14:00       0  9:39   0%     -    -  11:32   0%
15:00       0     -    -     -    -   7:31   0%
16:00       0     -    -     -    -      -    -
17:00       0     -    -     -    -      -    -
18:00       5  4:15  48%  7:11  54%   5:02  43%
19:00      12  4:31  43%  6:31  48%   5:02  43%
20:00      17  5:13  40%  6:04  44%   5:09  41%
21:00      19  5:15  39%  5:54  40%   5:26  37%
22:00      18  5:25  35%  5:58  37%   5:28  38%
23:00      14  5:00  38%  6:46  41%   5:05  39%

searches    one for each player, each time that they join the queue
wait        minutes and seconds in the queue, whether or not it ended in a match
no match    searches that were given up, or still waiting at the end
lopsided    games whose favorite had at least the chance given above, by hidden skill
outmatched  games that were lopsided against this player
skill gap   from a game's best player to its worst, in rating points, on average
fair game   searches that ended in a game that wasn't lopsided
margin      how far luck may have moved that share, judging by how much the seeds differed
online      players in the queue or in a match, on average over the days, seeds and policies
