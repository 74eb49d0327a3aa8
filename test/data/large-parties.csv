policy,group,hour,online,searches,median_wait_seconds,p90_wait_seconds,no_match_percent,lopsided_percent,outmatched_percent,skill_gap,fair_percent,fair_margin
slow,everyone,,,99781,13,179,1.76,55.87,27.93,789.86,43.35,
slow,newcomers,,,99728,13,179,1.76,55.88,27.94,789.86,43.35,
slow,top_players,,,6722,18,210,2.53,69.29,4.32,945.37,29.93,
slow,late_night,,,4555,40,331,7.49,54.89,27.31,829.97,41.73,
slow,late_night_parties,,,4200,45,343,7.74,55.25,27.87,825.75,41.29,
slow,everyone,0,353.58,5862,19,233,3.34,54.13,26.95,770.23,44.34,
slow,everyone,1,227.80,3713,34,310,6.38,57.51,29.00,826.88,39.78,
slow,everyone,2,131.42,2114,30,360,7.81,55.93,27.76,812.11,40.63,
slow,everyone,3,64.76,992,45,282,6.05,51.07,25.54,826.95,45.97,
slow,everyone,4,37.47,638,55,304,5.17,59.01,29.26,900.69,38.87,
slow,everyone,5,26.92,434,66,340,8.29,57.04,28.14,813.46,39.40,
slow,everyone,6,20.43,377,69,320,12.47,49.39,25.15,834.28,44.30,
slow,everyone,7,28.35,634,47,401,14.20,56.25,28.49,777.55,37.54,
slow,everyone,8,45.82,906,36,330,7.06,60.57,30.17,818.48,36.64,
slow,everyone,9,62.88,1126,24,243,2.22,64.94,31.88,816.45,34.28,
slow,everyone,10,82.90,1650,21,277,3.03,63.13,31.81,836.32,35.76,
slow,everyone,11,118.03,2231,21,273,3.77,60.88,30.18,837.15,37.65,
slow,everyone,12,157.46,3046,12,131,0.92,64.81,32.67,840.81,34.87,
slow,everyone,13,184.22,3424,14,196,1.90,59.12,29.59,817.22,40.10,
slow,everyone,14,189.24,3539,16,246,3.90,58.10,28.70,782.29,40.27,
slow,everyone,15,216.09,3985,17,258,1.63,55.87,28.16,797.80,43.41,
slow,everyone,16,246.78,4723,14,205,1.63,56.69,28.41,817.77,42.60,
slow,everyone,17,294.45,5476,12,146,0.49,54.27,27.23,776.36,45.51,
slow,everyone,18,370.54,6945,10,139,0.42,56.52,28.18,784.56,43.30,
slow,everyone,19,425.42,8127,9,133,0.47,57.09,28.59,819.80,42.71,
slow,everyone,20,530.69,9986,8,144,0.57,55.15,27.49,782.80,44.59,
slow,everyone,21,584.71,10725,9,127,0.42,53.67,26.95,774.37,46.14,
slow,everyone,22,592.01,10617,9,151,0.51,53.19,26.55,759.16,46.58,
slow,everyone,23,498.02,8511,10,139,0.60,52.97,26.48,747.03,46.75,
