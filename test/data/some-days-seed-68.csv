policy,group,hour,online,searches,median_wait_seconds,p90_wait_seconds,no_match_percent,lopsided_percent,outmatched_percent,skill_gap,fair_percent,fair_margin
open,everyone,,,100,18,565,8.00,32.61,16.30,152.43,62.00,17.55
open,newcomers,,,100,18,565,8.00,32.61,16.30,152.43,62.00,17.55
open,top_players,,,7,81,644,0.00,100.00,0.00,354.91,0.00,
open,late_night,,,20,168,733,20.00,12.50,6.25,106.97,70.00,23.30
open,late_night_parties,,,0,,,,,,,,
open,everyone,0,0.00,0,,,,,,,,
open,everyone,1,0.00,0,,,,,,,,
open,everyone,2,0.00,0,,,,,,,,
open,everyone,3,0.81,20,168,733,20.00,12.50,6.25,106.97,70.00,23.30
open,everyone,4,0.35,0,,,,,,,,
open,everyone,5,0.00,0,,,,,,,,
open,everyone,6,0.00,0,,,,,,,,
open,everyone,7,0.00,0,,,,,,,,
open,everyone,8,0.00,0,,,,,,,,
open,everyone,9,0.00,0,,,,,,,,
open,everyone,10,0.00,0,,,,,,,,
open,everyone,11,0.00,0,,,,,,,,
open,everyone,12,1.21,23,4,430,4.35,63.64,31.82,212.10,34.78,
open,everyone,13,0.14,0,,,,,,,,
open,everyone,14,0.00,0,,,,,,,,
open,everyone,15,0.00,0,,,,,,,,
open,everyone,16,0.00,0,,,,,,,,
open,everyone,17,0.00,0,,,,,,,,
open,everyone,18,0.00,0,,,,,,,,
open,everyone,19,0.00,0,,,,,,,,
open,everyone,20,2.53,57,9,429,5.26,25.93,12.96,141.59,70.18,13.54
open,everyone,21,0.76,0,,,,,,,,
open,everyone,22,0.00,0,,,,,,,,
open,everyone,23,0.00,0,,,,,,,,
