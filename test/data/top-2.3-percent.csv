policy,group,hour,online,searches,median_wait_seconds,p90_wait_seconds,no_match_percent,lopsided_percent,outmatched_percent,skill_gap,fair_percent,fair_margin
p,everyone,,,5138,10,174,6.03,42.71,21.35,194.70,53.83,2.09
p,newcomers,,,5136,10,174,6.02,42.70,21.36,194.69,53.86,2.11
p,top_players,,,149,18,130,5.37,80.14,0.00,368.11,18.79,6.81
p,late_night,,,0,,,,,,,,
p,late_night_parties,,,0,,,,,,,,
p,everyone,0,0.00,0,,,,,,,,
p,everyone,1,0.00,0,,,,,,,,
p,everyone,2,0.00,0,,,,,,,,
p,everyone,3,0.00,0,,,,,,,,
p,everyone,4,0.00,0,,,,,,,,
p,everyone,5,0.00,0,,,,,,,,
p,everyone,6,0.00,0,,,,,,,,
p,everyone,7,0.00,0,,,,,,,,
p,everyone,8,0.00,0,,,,,,,,
p,everyone,9,0.00,0,,,,,,,,
p,everyone,10,0.00,0,,,,,,,,
p,everyone,11,0.00,0,,,,,,,,
p,everyone,12,0.00,0,,,,,,,,
p,everyone,13,0.00,0,,,,,,,,
p,everyone,14,0.00,0,,,,,,,,
p,everyone,15,0.00,0,,,,,,,,
p,everyone,16,0.00,0,,,,,,,,
p,everyone,17,0.00,0,,,,,,,,
p,everyone,18,0.00,0,,,,,,,,
p,everyone,19,59.72,1497,9,140,3.87,43.15,21.61,197.32,54.64,3.93
p,everyone,20,121.09,2350,9,106,3.23,43.45,21.64,199.07,54.72,2.07
p,everyone,21,72.62,1058,18,236,9.36,40.67,20.44,184.32,53.78,3.86
p,everyone,22,14.26,215,67,418,32.09,40.41,20.55,169.90,40.47,15.46
p,everyone,23,1.22,18,149,526,44.44,40.00,20.00,179.99,33.33,
