policy,group,hour,online,searches,median_wait_seconds,p90_wait_seconds,no_match_percent,lopsided_percent,outmatched_percent,skill_gap,fair_percent,fair_margin
slow,everyone,,,2233,138,427,17.24,33.33,16.67,1322.47,55.17,
slow,newcomers,,,2233,138,427,17.24,33.33,16.67,1322.47,55.17,
slow,top_players,,,161,120,409,19.25,40.00,4.62,1486.55,48.45,
slow,late_night,,,0,,,,,,,,
slow,late_night_parties,,,0,,,,,,,,
slow,everyone,0,0.00,0,,,,,,,,
slow,everyone,1,0.00,0,,,,,,,,
slow,everyone,2,0.00,0,,,,,,,,
slow,everyone,3,0.00,0,,,,,,,,
slow,everyone,4,0.00,0,,,,,,,,
slow,everyone,5,0.00,0,,,,,,,,
slow,everyone,6,0.00,0,,,,,,,,
slow,everyone,7,0.00,0,,,,,,,,
slow,everyone,8,0.00,0,,,,,,,,
slow,everyone,9,0.00,0,,,,,,,,
slow,everyone,10,0.00,0,,,,,,,,
slow,everyone,11,0.00,0,,,,,,,,
slow,everyone,12,0.00,0,,,,,,,,
slow,everyone,13,0.00,0,,,,,,,,
slow,everyone,14,0.00,0,,,,,,,,
slow,everyone,15,0.00,0,,,,,,,,
slow,everyone,16,0.00,0,,,,,,,,
slow,everyone,17,0.00,0,,,,,,,,
slow,everyone,18,0.00,0,,,,,,,,
slow,everyone,19,0.00,0,,,,,,,,
slow,everyone,20,57.48,1410,141,365,13.05,27.73,14.03,1296.48,62.84,
slow,everyone,21,52.44,716,100,475,21.09,48.85,24.07,1368.48,40.36,
slow,everyone,22,8.32,93,205,798,38.71,0.00,0.00,1425.32,61.29,
slow,everyone,23,0.38,14,676,913,100.00,,,,0.00,
