player,party_leader,party_size,rating,newcomer,top,asked_role,joined,left_queue,outcome,match,team,role,match_ends,win_chance
31,31,1,1500,true,false,duelist,10821,11255,won,1,home,duelist,12562,0.854666
30,30,1,1500,true,false,duelist,11253,11255,lost,1,away,duelist,12562,0.145334
15,15,1,1500,true,false,duelist,11316,12216,gave_up,,,,,
34,34,1,1500,true,false,duelist,12237,12565,won,2,home,duelist,13913,0.586666
30,30,1,1440,true,false,duelist,12562,12565,lost,2,away,duelist,13913,0.413334
6,6,1,1500,true,false,duelist,12619,12700,won,3,home,duelist,13751,0.722253
11,11,1,1500,true,false,duelist,12696,12700,lost,3,away,duelist,13751,0.277747
27,27,1,1500,true,false,duelist,12861,12940,lost,4,home,duelist,14097,0.093236
38,38,1,1500,true,false,duelist,12938,12940,won,4,away,duelist,14097,0.906764
1,1,1,1500,true,false,duelist,13111,13755,won,5,home,duelist,15365,0.508702
6,6,1,1560,true,false,duelist,13751,13755,lost,5,away,duelist,15365,0.491298
11,11,1,1440,true,false,duelist,13751,13915,lost,6,home,duelist,15680,0.406356
30,30,1,1390,true,false,duelist,13913,13915,won,6,away,duelist,15680,0.593644
34,34,1,1550,true,false,duelist,13913,14100,won,7,home,duelist,15831,0.731483
27,27,1,1440,true,false,duelist,14097,14100,lost,7,away,duelist,15831,0.268517
22,22,1,1500,true,false,duelist,14170,15070,gave_up,,,,,
1,1,1,1570,true,false,duelist,15365,15365,won,8,home,duelist,16957,0.508702
6,6,1,1490,true,false,duelist,15365,15365,lost,8,away,duelist,16957,0.491298
11,11,1,1371,true,false,duelist,15680,15835,won,9,home,duelist,17004,0.567807
27,27,1,1398,true,false,duelist,15831,15835,lost,9,away,duelist,17004,0.432193
34,34,1,1592,true,false,duelist,15831,16731,gave_up,,,,,
6,6,1,1444,true,false,duelist,16957,17005,won,10,home,duelist,18155,0.722253
11,11,1,1436,true,false,duelist,17004,17005,lost,10,away,duelist,18155,0.277747
27,27,1,1333,true,false,duelist,17004,17904,gave_up,,,,,
11,11,1,1377,true,false,duelist,18155,19055,gave_up,,,,,
