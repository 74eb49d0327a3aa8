player,party_leader,party_size,rating,newcomer,top,asked_role,joined,left_queue,outcome,match,team,role,match_ends,win_chance
31,31,1,1500,true,false,duelist,10821,11255,won,1,home,duelist,12562,0.854666
30,30,1,1500,true,false,duelist,11253,11255,lost,1,away,duelist,12562,0.145334
15,15,1,1500,true,false,duelist,11316,12216,gave_up,,,,,
34,34,1,1500,true,false,duelist,12237,12620,won,2,home,duelist,13968,0.443637
6,6,1,1500,true,false,duelist,12619,12620,lost,2,away,duelist,13968,0.556363
11,11,1,1500,true,false,duelist,12696,12865,won,3,home,duelist,13916,0.567807
27,27,1,1500,true,false,duelist,12861,12865,lost,3,away,duelist,13916,0.432193
38,38,1,1500,true,false,duelist,12938,13115,won,4,home,duelist,14272,0.733286
1,1,1,1500,true,false,duelist,13111,13115,lost,4,away,duelist,14272,0.266714
11,11,1,1560,true,false,duelist,13916,13920,won,5,home,duelist,15530,0.567807
27,27,1,1440,true,false,duelist,13916,13920,lost,5,away,duelist,15530,0.432193
34,34,1,1560,true,false,duelist,13968,13970,lost,6,home,duelist,15735,0.443637
6,6,1,1440,true,false,duelist,13968,13970,won,6,away,duelist,15735,0.556363
22,22,1,1500,true,false,duelist,14170,15070,gave_up,,,,,
27,27,1,1400,true,false,duelist,15530,15735,won,7,home,duelist,17327,0.268517
34,34,1,1480,true,false,duelist,15735,15735,lost,7,away,duelist,17327,0.731483
27,27,1,1474,true,false,duelist,17327,17330,won,8,home,duelist,18918,0.268517
34,34,1,1406,true,false,duelist,17327,17330,lost,8,away,duelist,18918,0.731483
27,27,1,1522,true,false,duelist,18918,18920,lost,9,home,duelist,19838,0.268517
34,34,1,1358,true,false,duelist,18918,18920,won,9,away,duelist,19838,0.731483
