policy,group,hour,online,searches,median_wait_seconds,p90_wait_seconds,no_match_percent,lopsided_percent,outmatched_percent,skill_gap,fair_percent,fair_margin
near,everyone,,,825,214,501,31.88,33.10,16.55,149.46,45.58,11.67
near,newcomers,,,825,214,501,31.88,33.10,16.55,149.46,45.58,11.67
near,top_players,,,51,339,549,41.18,76.67,0.00,239.30,13.73,14.24
near,late_night,,,17,433,684,76.47,100.00,50.00,266.94,0.00,0.00
near,late_night_parties,,,0,,,,,,,,
near,everyone,0,0.00,0,,,,,,,,
near,everyone,1,0.00,0,,,,,,,,
near,everyone,2,0.00,0,,,,,,,,
near,everyone,3,0.16,16,371,684,75.00,100.00,50.00,266.94,0.00,0.00
near,everyone,4,0.02,1,444,444,100.00,,,,0.00,
near,everyone,5,0.00,0,,,,,,,,
near,everyone,6,0.00,0,,,,,,,,
near,everyone,7,0.00,0,,,,,,,,
near,everyone,8,0.00,0,,,,,,,,
near,everyone,9,0.00,0,,,,,,,,
near,everyone,10,0.00,0,,,,,,,,
near,everyone,11,0.00,0,,,,,,,,
near,everyone,12,0.00,0,,,,,,,,
near,everyone,13,0.00,0,,,,,,,,
near,everyone,14,0.00,0,,,,,,,,
near,everyone,15,0.00,0,,,,,,,,
near,everyone,16,0.00,0,,,,,,,,
near,everyone,17,0.00,0,,,,,,,,
near,everyone,18,0.00,0,,,,,,,,
near,everyone,19,0.00,0,,,,,,,,
near,everyone,20,4.18,353,182,453,26.35,35.38,18.08,151.51,47.59,7.27
near,everyone,21,5.99,354,213,475,28.53,31.23,15.42,147.97,49.15,11.75
near,everyone,22,2.13,97,310,671,55.67,25.58,11.63,139.05,32.99,24.29
near,everyone,23,0.08,4,319,859,50.00,0.00,0.00,61.26,50.00,50.00
far,everyone,,,1029,4,331,11.56,31.65,15.82,156.51,60.45,12.08
far,newcomers,,,1028,4,330,11.48,31.65,15.82,156.51,60.51,12.01
far,top_players,,,61,3,342,6.56,63.16,0.00,266.83,34.43,25.51
far,late_night,,,17,371,684,76.47,100.00,50.00,266.94,0.00,0.00
far,late_night_parties,,,0,,,,,,,,
far,everyone,0,0.15,6,3,668,33.33,0.00,0.00,66.10,66.67,
far,everyone,1,0.04,1,336,336,100.00,,,,0.00,
far,everyone,2,0.00,0,,,,,,,,
far,everyone,3,0.15,17,371,684,76.47,100.00,50.00,266.94,0.00,0.00
far,everyone,4,0.00,0,,,,,,,,
far,everyone,5,0.00,0,,,,,,,,
far,everyone,6,0.00,0,,,,,,,,
far,everyone,7,0.00,0,,,,,,,,
far,everyone,8,0.00,0,,,,,,,,
far,everyone,9,0.00,0,,,,,,,,
far,everyone,10,0.00,0,,,,,,,,
far,everyone,11,0.00,0,,,,,,,,
far,everyone,12,0.00,0,,,,,,,,
far,everyone,13,0.00,0,,,,,,,,
far,everyone,14,0.00,0,,,,,,,,
far,everyone,15,0.00,0,,,,,,,,
far,everyone,16,0.00,0,,,,,,,,
far,everyone,17,0.00,0,,,,,,,,
far,everyone,18,0.00,0,,,,,,,,
far,everyone,19,0.00,0,,,,,,,,
far,everyone,20,4.87,374,4,284,7.75,36.23,18.26,172.30,58.82,6.38
far,everyone,21,7.88,450,4,294,8.22,27.60,13.80,144.90,66.44,16.80
far,everyone,22,3.54,146,4,452,21.23,29.57,14.78,154.80,55.48,22.73
far,everyone,23,0.68,35,3,550,17.14,37.93,17.24,137.92,51.43,39.33
