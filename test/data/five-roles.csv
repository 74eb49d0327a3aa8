policy,group,hour,online,searches,median_wait_seconds,p90_wait_seconds,no_match_percent,lopsided_percent,outmatched_percent,skill_gap,fair_percent,fair_margin
slow,everyone,,,95326,9,355,5.78,50.99,25.50,958.67,46.18,
slow,newcomers,,,95283,9,355,5.78,50.99,25.50,958.66,46.18,
slow,top_players,,,6137,10,353,5.91,65.34,3.62,1144.00,32.61,
slow,late_night,,,4602,34,372,8.76,53.04,26.63,956.59,42.85,
slow,late_night_parties,,,2753,11,333,6.76,54.34,28.05,940.45,42.57,
slow,everyone,0,333.03,5578,12,325,4.03,48.07,23.97,938.72,49.84,
slow,everyone,1,217.04,3608,14,326,4.79,50.86,25.30,933.01,46.78,
slow,everyone,2,126.72,2067,24,356,7.55,53.43,26.79,927.40,43.06,
slow,everyone,3,64.96,1054,33,418,10.15,47.31,24.18,928.28,47.34,
slow,everyone,4,38.16,605,48,318,6.61,56.11,27.43,952.70,40.99,
slow,everyone,5,24.37,434,65,374,12.67,53.03,26.91,1052.76,41.01,
slow,everyone,6,22.36,442,65,417,10.18,60.45,30.23,1078.34,35.52,
slow,everyone,7,34.21,676,38,295,5.62,55.96,28.06,1003.13,41.57,
slow,everyone,8,47.72,959,31,301,6.47,55.74,27.98,970.95,41.40,
slow,everyone,9,65.31,1242,30,369,8.13,51.36,25.59,994.58,44.69,
slow,everyone,10,80.68,1618,24,381,9.33,57.19,28.83,1016.88,38.81,
slow,everyone,11,104.16,2038,14,381,7.85,56.28,28.12,978.88,40.28,
slow,everyone,12,146.81,2872,14,345,5.92,51.22,25.54,966.63,45.89,
slow,everyone,13,173.56,3309,12,341,5.47,51.98,25.96,973.77,45.39,
slow,everyone,14,181.50,3362,12,329,5.71,54.01,26.97,986.47,43.37,
slow,everyone,15,196.57,3782,11,323,5.13,52.56,26.14,976.97,45.00,
slow,everyone,16,241.65,4721,9,326,4.66,50.90,25.42,952.98,46.81,
slow,everyone,17,293.81,5705,7,338,4.36,48.04,24.19,948.96,49.69,
slow,everyone,18,339.14,6407,7,350,5.45,51.90,25.83,959.65,45.48,
slow,everyone,19,383.99,7434,8,386,7.57,53.46,26.87,981.73,43.02,
slow,everyone,20,473.29,9292,7,369,5.79,50.33,25.09,961.61,46.79,
slow,everyone,21,541.48,10223,6,377,5.80,51.00,25.42,954.69,46.16,
slow,everyone,22,531.22,9781,6,367,5.58,48.38,24.32,944.64,48.74,
slow,everyone,23,471.26,8117,7,350,4.90,49.13,24.58,937.21,48.38,
