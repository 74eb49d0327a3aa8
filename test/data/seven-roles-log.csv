player,party_leader,party_size,rating,newcomer,top,asked_role,joined,left_queue,outcome,match,team,role,match_ends,win_chance
47,47,2,1500,true,false,힐러,72064,72685,gave_up,,,,,
46,47,2,1500,true,false,,72064,72685,gave_up,,,,,
188,188,2,1500,true,false,g,72042,72720,won,1,home,g,74027,0.527774
189,188,2,1500,true,false,,72042,72720,won,1,home,f,74027,0.527774
216,216,2,1500,true,true,c,72420,72720,won,1,home,c,74027,0.527774
214,216,2,1500,true,false,e,72420,72720,won,1,home,e,74027,0.527774
111,111,1,1500,true,false,d,72455,72720,won,1,home,d,74027,0.527774
272,272,2,1500,true,false,,72697,72720,won,1,home,힐러,74027,0.527774
271,272,2,1500,true,false,탱커,72697,72720,won,1,home,탱커,74027,0.527774
219,219,1,1500,true,false,힐러,72080,72720,lost,1,away,힐러,74027,0.472226
194,194,3,1500,true,false,d,72396,72720,lost,1,away,d,74027,0.472226
195,194,3,1500,true,false,탱커,72396,72720,lost,1,away,탱커,74027,0.472226
193,194,3,1500,true,false,g,72396,72720,lost,1,away,g,74027,0.472226
173,173,1,1500,true,false,,72461,72720,lost,1,away,f,74027,0.472226
261,261,2,1500,true,false,,72688,72720,lost,1,away,c,74027,0.472226
260,261,2,1500,true,false,e,72688,72720,lost,1,away,e,74027,0.472226
42,42,1,1500,true,false,탱커,72352,72822,gave_up,,,,,
12,12,2,1500,true,false,d,72797,73617,gave_up,,,,,
10,12,2,1500,true,false,c,72797,73617,gave_up,,,,,
68,68,1,1500,true,false,,72715,74040,won,2,home,f,75318,0.486259
211,211,3,1500,true,false,g,73252,74040,won,2,home,g,75318,0.486259
213,211,3,1500,true,false,,73252,74040,won,2,home,e,75318,0.486259
212,211,3,1500,true,false,d,73252,74040,won,2,home,d,75318,0.486259
282,282,1,1500,true,false,힐러,73449,74040,won,2,home,힐러,75318,0.486259
36,36,2,1500,true,false,탱커,73706,74040,won,2,home,탱커,75318,0.486259
34,36,2,1500,true,false,c,73706,74040,won,2,home,c,75318,0.486259
50,50,2,1500,true,false,d,73289,74040,lost,2,away,d,75318,0.513741
51,50,2,1500,true,false,탱커,73289,74040,lost,2,away,탱커,75318,0.513741
113,113,2,1500,true,false,,73596,74040,lost,2,away,f,75318,0.513741
112,113,2,1500,true,false,g,73596,74040,lost,2,away,g,75318,0.513741
106,106,1,1500,true,false,,73719,74040,lost,2,away,e,75318,0.513741
63,63,2,1500,true,false,c,73975,74040,lost,2,away,c,75318,0.513741
62,63,2,1500,true,false,,73975,74040,lost,2,away,힐러,75318,0.513741
66,66,2,1500,true,true,c,72866,74160,won,3,home,c,75770,0.431953
64,66,2,1500,true,false,g,72866,74160,won,3,home,g,75770,0.431953
269,269,2,1500,true,false,f,74112,74160,won,3,home,f,75770,0.431953
268,269,2,1500,true,false,e,74112,74160,won,3,home,e,75770,0.431953
111,111,1,1560,true,false,d,74027,74160,won,3,home,d,75770,0.431953
272,272,2,1560,true,false,,74027,74160,won,3,home,힐러,75770,0.431953
271,272,2,1560,true,false,탱커,74027,74160,won,3,home,탱커,75770,0.431953
126,126,2,1500,true,false,g,73676,74160,lost,3,away,g,75770,0.568047
124,126,2,1500,true,false,탱커,73676,74160,lost,3,away,탱커,75770,0.568047
27,27,2,1500,true,false,d,73820,74160,lost,3,away,d,75770,0.568047
26,27,2,1500,true,false,c,73820,74160,lost,3,away,c,75770,0.568047
135,135,1,1500,true,false,f,74105,74160,lost,3,away,f,75770,0.568047
261,261,2,1440,true,false,,74027,74160,lost,3,away,힐러,75770,0.568047
260,261,2,1440,true,false,e,74027,74160,lost,3,away,e,75770,0.568047
103,103,1,1500,true,false,e,73928,74750,gave_up,,,,,
194,194,3,1440,true,false,d,74027,74880,won,4,home,d,76238,0.279843
195,194,3,1440,true,false,탱커,74027,74880,won,4,home,탱커,76238,0.279843
193,194,3,1440,true,false,g,74027,74880,won,4,home,g,76238,0.279843
145,145,2,1500,true,false,힐러,74503,74880,won,4,home,힐러,76238,0.279843
147,145,2,1500,true,false,e,74503,74880,won,4,home,e,76238,0.279843
7,7,2,1500,true,false,c,74832,74880,won,4,home,c,76238,0.279843
8,7,2,1500,true,false,,74832,74880,won,4,home,f,76238,0.279843
235,235,2,1500,true,false,e,74123,74880,lost,4,away,e,76238,0.720157
236,235,2,1500,true,false,탱커,74123,74880,lost,4,away,탱커,76238,0.720157
19,19,2,1500,true,false,g,74238,74880,lost,4,away,g,76238,0.720157
21,19,2,1500,true,true,,74238,74880,lost,4,away,f,76238,0.720157
23,23,2,1500,true,false,힐러,74658,74880,lost,4,away,힐러,76238,0.720157
22,23,2,1500,true,false,,74658,74880,lost,4,away,c,76238,0.720157
35,35,1,1500,true,false,d,74808,74880,lost,4,away,d,76238,0.720157
170,170,2,1500,true,false,탱커,74527,75120,lost,5,home,탱커,76885,0.495372
171,170,2,1500,true,false,f,74527,75120,lost,5,home,f,76885,0.495372
175,175,2,1500,true,false,g,74583,75120,lost,5,home,g,76885,0.495372
176,175,2,1500,true,false,c,74583,75120,lost,5,home,c,76885,0.495372
90,90,3,1500,true,true,,75081,75120,lost,5,home,e,76885,0.495372
89,90,3,1500,true,false,,75081,75120,lost,5,home,d,76885,0.495372
88,90,3,1500,true,false,,75081,75120,lost,5,home,힐러,76885,0.495372
39,39,3,1500,true,false,,74692,75120,won,5,away,f,76885,0.504628
38,39,3,1500,true,false,,74692,75120,won,5,away,d,76885,0.504628
37,39,3,1500,true,false,탱커,74692,75120,won,5,away,탱커,76885,0.504628
164,164,1,1500,true,false,e,74908,75120,won,5,away,e,76885,0.504628
150,150,3,1500,true,false,c,75093,75120,won,5,away,c,76885,0.504628
149,150,3,1500,true,false,,75093,75120,won,5,away,힐러,76885,0.504628
148,150,3,1500,true,false,g,75093,75120,won,5,away,g,76885,0.504628
184,184,2,1500,true,false,힐러,74675,75416,gave_up,,,,,
185,184,2,1500,true,false,탱커,74675,75416,gave_up,,,,,
146,146,1,1500,true,false,g,74697,75480,lost,6,home,g,77248,0.384968
65,65,1,1500,true,false,f,75183,75480,lost,6,home,f,77248,0.384968
73,73,3,1500,true,false,힐러,75264,75480,lost,6,home,힐러,77248,0.384968
75,73,3,1500,true,false,,75264,75480,lost,6,home,c,77248,0.384968
74,73,3,1500,true,false,,75264,75480,lost,6,home,탱커,77248,0.384968
59,59,2,1500,true,false,d,75451,75480,lost,6,home,d,77248,0.384968
60,59,2,1500,true,false,e,75451,75480,lost,6,home,e,77248,0.384968
25,25,1,1500,true,false,,75325,75480,won,6,away,g,77248,0.615032
105,105,3,1500,true,false,e,75382,75480,won,6,away,e,77248,0.615032
104,105,3,1500,true,false,d,75382,75480,won,6,away,d,77248,0.615032
103,105,3,1500,true,false,,75382,75480,won,6,away,f,77248,0.615032
15,15,1,1500,true,false,c,75440,75480,won,6,away,c,77248,0.615032
218,218,2,1500,true,false,,75019,75480,won,6,away,탱커,77248,0.615032
219,218,2,1440,true,false,힐러,75019,75480,won,6,away,힐러,77248,0.615032
255,255,2,1500,true,false,c,75495,76091,gave_up,,,,,
254,255,2,1500,true,false,,75495,76091,gave_up,,,,,
106,106,1,1440,true,false,,75318,76320,lost,7,home,e,77508,0.667042
19,19,2,1436,true,false,g,76238,76320,lost,7,home,g,77508,0.667042
21,19,2,1436,true,true,,76238,76320,lost,7,home,힐러,77508,0.667042
27,27,2,1447,true,false,d,75770,76320,lost,7,home,d,77508,0.667042
26,27,2,1447,true,false,c,75770,76320,lost,7,home,c,77508,0.667042
135,135,1,1447,true,false,f,75770,76320,lost,7,home,f,77508,0.667042
229,229,1,1500,true,false,,75472,76320,lost,7,home,탱커,77508,0.667042
23,23,2,1436,true,false,힐러,76238,76320,won,7,away,힐러,77508,0.332958
22,23,2,1436,true,false,,76238,76320,won,7,away,f,77508,0.332958
144,144,3,1500,true,false,e,75565,76320,won,7,away,e,77508,0.332958
142,144,3,1500,true,false,d,75565,76320,won,7,away,d,77508,0.332958
143,144,3,1500,true,false,,75565,76320,won,7,away,탱커,77508,0.332958
66,66,2,1553,true,true,c,75770,76320,won,7,away,c,77508,0.332958
64,66,2,1553,true,false,g,75770,76320,won,7,away,g,77508,0.332958
272,272,2,1613,true,false,,75770,76753,gave_up,,,,,
271,272,2,1613,true,false,탱커,75770,76753,gave_up,,,,,
111,111,1,1613,true,false,d,75770,76810,gave_up,,,,,
145,145,2,1564,true,false,힐러,76238,76914,gave_up,,,,,
147,145,2,1564,true,false,e,76238,76914,gave_up,,,,,
194,194,3,1504,true,false,d,76238,77280,won,8,home,d,78930,0.376196
195,194,3,1504,true,false,탱커,76238,77280,won,8,home,탱커,78930,0.376196
193,194,3,1504,true,false,g,76238,77280,won,8,home,g,78930,0.376196
218,218,2,1561,true,false,,77248,77280,won,8,home,f,78930,0.376196
219,218,2,1501,true,false,힐러,77248,77280,won,8,home,힐러,78930,0.376196
164,164,1,1560,true,false,e,76885,77280,won,8,home,e,78930,0.376196
25,25,1,1561,true,false,,77248,77280,won,8,home,c,78930,0.376196
105,105,3,1561,true,false,e,77248,77280,lost,8,away,e,78930,0.623804
104,105,3,1561,true,false,d,77248,77280,lost,8,away,d,78930,0.623804
103,105,3,1561,true,false,,77248,77280,lost,8,away,g,78930,0.623804
15,15,1,1561,true,false,c,77248,77280,lost,8,away,c,78930,0.623804
90,90,3,1440,true,true,,76885,77280,lost,8,away,f,78930,0.623804
89,90,3,1440,true,false,,76885,77280,lost,8,away,힐러,78930,0.623804
88,90,3,1440,true,false,,76885,77280,lost,8,away,탱커,78930,0.623804
23,23,2,1488,true,false,힐러,77508,78124,gave_up,,,,,
22,23,2,1488,true,false,,77508,78124,gave_up,,,,,
170,170,2,1440,true,false,탱커,76885,78289,gave_up,,,,,
171,170,2,1440,true,false,f,76885,78289,gave_up,,,,,
35,35,1,1436,true,false,d,76238,78309,gave_up,,,,,
135,135,1,1395,true,false,f,77508,78555,gave_up,,,,,
59,59,2,1439,true,false,d,77248,78689,gave_up,,,,,
60,59,2,1439,true,false,e,77248,78689,gave_up,,,,,
66,66,2,1605,true,true,c,77508,79503,gave_up,,,,,
64,66,2,1605,true,false,g,77508,79503,gave_up,,,,,
