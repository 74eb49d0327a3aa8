player,party_leader,party_size,rating,newcomer,top,asked_role,joined,left_queue,outcome,match,team,role,match_ends,win_chance
38,38,1,1500,true,false,,72191,72295,won,1,home,any,73602,0.932981
10,10,1,1500,true,false,any,72291,72295,lost,1,away,any,73602,0.067019
44,44,1,1500,true,false,any,72361,73060,gave_up,,,,,
9,9,1,1500,true,false,any,73585,73742,gave_up,,,,,
38,38,1,1560,true,false,,73785,73890,won,2,home,any,75238,0.663000
43,43,1,1500,true,false,any,73890,73890,lost,2,away,any,75238,0.337000
22,22,1,1500,true,false,any,74051,74075,won,3,home,any,75126,0.832646
35,35,1,1500,true,false,any,74074,74075,lost,3,away,any,75126,0.167354
52,52,1,1500,true,false,any,75100,75140,won,4,home,any,76418,0.821733
55,55,1,1500,true,false,,75136,75140,lost,4,away,any,76418,0.178267
35,35,1,1440,true,false,any,75126,75220,won,5,home,any,76830,0.079393
14,14,1,1500,true,false,any,75219,75220,lost,5,away,any,76830,0.920607
38,38,1,1610,true,false,,75238,75480,lost,6,home,any,77245,0.663000
43,43,1,1450,true,false,any,75238,75480,won,6,away,any,77245,0.337000
3,3,1,1500,true,true,any,75587,75861,gave_up,,,,,
52,52,1,1560,true,false,any,76418,76830,won,7,home,any,78308,0.923226
35,35,1,1510,true,false,any,76830,76830,lost,7,away,any,78308,0.076774
38,38,1,1524,true,false,,77245,77687,gave_up,,,,,
52,52,1,1611,true,false,any,78308,78878,gave_up,,,,,
