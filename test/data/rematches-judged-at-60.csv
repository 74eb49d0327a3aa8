policy,group,hour,online,searches,median_wait_seconds,p90_wait_seconds,no_match_percent,lopsided_percent,outmatched_percent,skill_gap,fair_percent,fair_margin
open,everyone,,,28,3,434,7.14,53.85,26.92,121.34,42.86,
open,newcomers,,,28,3,434,7.14,53.85,26.92,121.34,42.86,
open,top_players,,,0,,,,,,,,
open,late_night,,,28,3,434,7.14,53.85,26.92,121.34,42.86,
open,late_night_parties,,,0,,,,,,,,
open,everyone,0,0.00,0,,,,,,,,
open,everyone,1,0.00,0,,,,,,,,
open,everyone,2,0.00,0,,,,,,,,
open,everyone,3,0.56,15,4,434,6.67,28.57,14.29,103.23,66.67,
open,everyone,4,0.62,6,1,275,0.00,66.67,33.33,110.85,33.33,
open,everyone,5,0.29,6,0,3,0.00,100.00,50.00,174.09,0.00,
open,everyone,6,0.04,1,900,900,100.00,,,,0.00,
open,everyone,7,0.00,0,,,,,,,,
open,everyone,8,0.00,0,,,,,,,,
open,everyone,9,0.00,0,,,,,,,,
open,everyone,10,0.00,0,,,,,,,,
open,everyone,11,0.00,0,,,,,,,,
open,everyone,12,0.00,0,,,,,,,,
open,everyone,13,0.00,0,,,,,,,,
open,everyone,14,0.00,0,,,,,,,,
open,everyone,15,0.00,0,,,,,,,,
open,everyone,16,0.00,0,,,,,,,,
open,everyone,17,0.00,0,,,,,,,,
open,everyone,18,0.00,0,,,,,,,,
open,everyone,19,0.00,0,,,,,,,,
open,everyone,20,0.00,0,,,,,,,,
open,everyone,21,0.00,0,,,,,,,,
open,everyone,22,0.00,0,,,,,,,,
open,everyone,23,0.00,0,,,,,,,,
