player,party_leader,party_size,rating,newcomer,top,asked_role,joined,left_queue,outcome,match,team,role,match_ends,win_chance
31,31,1,1500,true,false,duelist,10821,11255,won,1,home,duelist,12562,0.854666
30,30,1,1500,true,false,duelist,11253,11255,lost,1,away,duelist,12562,0.145334
15,15,1,1500,true,false,duelist,11316,12216,gave_up,,,,,
34,34,1,1500,true,false,duelist,12237,12620,won,2,home,duelist,13968,0.443637
6,6,1,1500,true,false,duelist,12619,12620,lost,2,away,duelist,13968,0.556363
11,11,1,1500,true,false,duelist,12696,12865,won,3,home,duelist,13916,0.567807
27,27,1,1500,true,false,duelist,12861,12865,lost,3,away,duelist,13916,0.432193
38,38,1,1500,true,false,duelist,12938,13115,won,4,home,duelist,14272,0.733286
1,1,1,1500,true,false,duelist,13111,13115,lost,4,away,duelist,14272,0.266714
11,11,1,1560,true,false,duelist,13916,13920,won,5,home,duelist,15530,0.567807
27,27,1,1440,true,false,duelist,13916,13920,lost,5,away,duelist,15530,0.432193
34,34,1,1560,true,false,duelist,13968,13970,lost,6,home,duelist,15735,0.443637
6,6,1,1440,true,false,duelist,13968,13970,won,6,away,duelist,15735,0.556363
22,22,1,1500,true,false,duelist,14170,14275,lost,7,home,duelist,16006,0.593390
1,1,1,1440,true,false,duelist,14272,14275,won,7,away,duelist,16006,0.406610
11,11,1,1600,true,false,duelist,15530,15530,won,8,home,duelist,17122,0.567807
27,27,1,1400,true,false,duelist,15530,15530,lost,8,away,duelist,17122,0.432193
34,34,1,1480,true,false,duelist,15735,16010,lost,9,home,duelist,17179,0.345422
22,22,1,1430,true,false,duelist,16006,16010,won,9,away,duelist,17179,0.654578
27,27,1,1371,true,false,duelist,17122,17180,lost,10,home,duelist,18330,0.268517
34,34,1,1411,true,false,duelist,17179,17180,won,10,away,duelist,18330,0.731483
27,27,1,1318,true,false,duelist,18330,18330,won,11,home,duelist,19282,0.268517
34,34,1,1464,true,false,duelist,18330,18330,lost,11,away,duelist,19282,0.731483
27,27,1,1402,true,false,duelist,19282,19285,lost,12,home,duelist,20360,0.268517
34,34,1,1380,true,false,duelist,19282,19285,won,12,away,duelist,20360,0.731483
27,27,1,1338,true,false,duelist,20360,20360,lost,13,home,duelist,21646,0.268517
34,34,1,1444,true,false,duelist,20360,20360,won,13,away,duelist,21646,0.731483
27,27,1,1296,true,false,duelist,21646,22546,gave_up,,,,,
