policy,group,hour,online,searches,median_wait_seconds,p90_wait_seconds,no_match_percent,lopsided_percent,outmatched_percent,skill_gap,fair_percent,fair_margin
slow,everyone,,,36727,19,357,7.75,51.80,25.90,965.56,44.46,
slow,newcomers,,,36727,19,357,7.75,51.80,25.90,965.56,44.46,
slow,top_players,,,2300,19,354,6.43,65.75,3.95,1151.49,32.04,
slow,late_night,,,18,486,845,100.00,,,,0.00,
slow,late_night_parties,,,13,486,792,100.00,,,,0.00,
slow,everyone,0,25.40,328,74,517,6.71,39.22,18.95,954.84,56.71,
slow,everyone,1,7.83,104,98,580,20.19,32.53,16.87,783.15,53.85,
slow,everyone,2,0.71,18,486,845,100.00,,,,0.00,
slow,everyone,3,0.00,0,,,,,,,,
slow,everyone,4,0.00,0,,,,,,,,
slow,everyone,5,0.00,0,,,,,,,,
slow,everyone,6,0.00,0,,,,,,,,
slow,everyone,7,0.00,0,,,,,,,,
slow,everyone,8,0.00,0,,,,,,,,
slow,everyone,9,0.00,0,,,,,,,,
slow,everyone,10,0.00,0,,,,,,,,
slow,everyone,11,0.00,0,,,,,,,,
slow,everyone,12,0.00,0,,,,,,,,
slow,everyone,13,0.00,0,,,,,,,,
slow,everyone,14,0.00,0,,,,,,,,
slow,everyone,15,0.00,0,,,,,,,,
slow,everyone,16,0.00,0,,,,,,,,
slow,everyone,17,0.00,0,,,,,,,,
slow,everyone,18,0.00,0,,,,,,,,
slow,everyone,19,0.00,0,,,,,,,,
slow,everyone,20,812.49,20541,51,343,10.91,53.55,26.77,979.09,41.38,
slow,everyone,21,807.05,10708,8,379,3.48,50.96,25.51,963.11,47.33,
slow,everyone,22,265.99,3771,11,388,2.41,49.78,24.81,940.52,49.01,
slow,everyone,23,87.12,1257,20,473,6.36,42.91,21.67,870.67,53.46,
