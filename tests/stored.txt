grid
01428afcc1e17078c2e170380e87c3e10987c359f2d78a5f689e4cab9bd2ead60a
0,1,2 2,1,3 3,1,4 3,4,5 5,4,6 5,6,7 7,6,8 7,8,9 9,8,10 7,9,11 7,11,12 12,11,13 12,13,14 14,13,15
14,15,16 16,15,17 16,17,18 16,18,19 19,18,20 19,20,21 21,20,22 21,22,23 23,22,24 23,24,25 25,24,26
23,25,27 23,27,28 28,27,29 28,29,30 30,29,31 30,31,2 0,2,31 2,32,30 32,2,3 32,3,33 33,3,5 33,5,12
12,5,7 33,12,14 33,14,34 34,14,16 34,16,19 34,19,35 35,19,21 35,21,28 28,21,23 35,28,30 35,30,32
35,32,34 34,32,33

terrain
01428afcc1e1e0380e87e3701c8e83c3131cce929fc123954aabab5b
0,1,2 2,1,3 3,1,4 3,4,5 5,4,6 5,6,7 7,6,8 8,6,9 8,9,10 8,10,11 8,11,12 12,11,13 12,13,14 14,13,15
14,15,16 14,16,17 17,16,18 17,18,19 17,19,20 20,19,21 20,21,22 20,22,23 23,22,24 24,22,25 24,25,26
26,25,27 24,26,28 28,26,29 28,29,30 30,29,31 30,31,2 30,2,3 30,3,32 32,3,5 32,5,33 33,5,7 33,7,8
33,8,12 33,12,34 34,12,14 34,14,17 34,17,20 34,20,35 35,20,23 35,23,28 28,23,24 35,28,32 32,28,30
35,32,33 35,33,34

torus
019289fc0121444864c2a68da69bb4bd3d53b6ba55
0,1,2 2,1,3 3,1,4 4,1,5 5,1,6 6,1,0 6,0,7 7,0,8 8,0,9 9,0,2 9,2,10 10,2,11 11,2,12 12,2,3 12,3,13
13,3,14 14,3,4 14,4,15 15,4,16 16,4,17 17,4,5 17,5,18 18,5,6 18,6,19 19,6,20 20,6,7 20,7,21 21,7,16
16,7,8 16,8,15 15,8,9 15,9,22 22,9,23 23,9,10 23,10,21 21,10,20 20,10,11 20,11,19 19,11,12 19,12,18
18,12,13 18,13,24 24,13,23 23,13,14 23,14,22 22,14,15 24,23,21 24,21,16 24,16,17 24,17,18

shuffled
019289fc812021a409278d34b156879ae3baed6a6f05
0,1,2 2,1,3 3,1,4 4,1,5 5,1,0 5,0,6 6,0,7 7,0,8 8,0,9 9,0,2 9,2,10 10,2,3 10,3,11 11,3,12 12,3,13
13,3,4 13,4,14 14,4,15 15,4,16 16,4,5 16,5,17 17,5,6 17,6,12 12,6,11 11,6,7 11,7,18 18,7,19 19,7,8
19,8,20 20,8,9 20,9,15 15,9,21 21,9,10 21,10,18 18,10,11 21,18,22 22,18,23 23,18,19 23,19,20
23,20,16 16,20,15 23,16,17 23,17,22 22,17,24 24,17,12 24,12,13 24,13,22 22,13,14 22,14,21 21,14,15

holes
01420afcc1e1e0380e87e3701c8e83e3b8c37196fd0cde53a95657
0,1,2 2,1,3 3,1,4 3,4,5 5,4,6 5,6,7 7,6,8 8,6,9 8,9,10 8,10,11 8,11,12 12,11,13 12,13,14 14,13,15
14,15,16 14,16,17 17,16,18 17,18,19 17,19,20 20,19,21 20,21,22 20,22,23 23,22,24 24,22,25 24,25,26
24,26,27 24,27,23 23,27,28 28,27,29 29,27,30 30,27,31 30,31,32 30,32,2 30,2,3 30,3,29 29,3,5 29,5,33
33,5,7 33,7,8 33,8,12 33,12,34 34,12,14 34,14,17 34,17,20 34,20,28 28,20,23 34,28,33 33,28,29

mixed_winding
01428afcc11338bce1095f163cb95f087ea2de1d076fce933f218727ff419e38eebf90fc40f113e993f9cb1534577f78a1fc
20193afe521f35f48b454cbe253cf0c901
0,1,2 2,1,3 3,1,4 2,3,5 5,3,6 6,3,7 6,7,8 8,7,9 5,6,10 2,5,11 12,5,11 5,12,10 10,12,13 10,14,13
10,15,6 6,15,8 8,15,16 8,16,17 8,17,18 18,17,19 19,17,20 8,18,9 9,18,21 21,18,22 9,21,7 15,10,23
23,10,14 23,14,24 23,24,25 25,24,26 23,25,15 15,16,25 25,16,27 25,27,28 25,28,26 28,29,27 27,30,29
27,31,16 31,27,30 31,30,32 20,32,31 20,31,17 17,31,16 14,24,33 33,14,13 33,13,34 7,4,3 4,21,7
35,18,22 18,35,19

doubled
010209f9c1e1380e9ee0f0447dea5bbf2f92333cddc44d3787cd41abab7babdb9301
0,1,2 2,1,3 3,1,4 3,4,5 5,4,6 5,6,7 5,7,8 5,8,9 9,8,10 10,8,11 9,10,12 12,10,13 12,13,14 14,13,15
12,14,2 12,2,3 12,3,5 12,5,9 4,5,3 4,3,1 1,3,2 2,3,12 12,3,5 12,5,9 9,5,8 8,5,7 7,5,6 6,5,4 9,8,10
10,8,11 9,10,12 12,10,13 12,13,14 14,13,15 12,14,2 1,2,0

soup
016329f2c7c7c7c7c7c7c7c7c7c7c7c7c7c7c7c7c7c7c7c7c7c7c7c7c7c7c7c7c7c7c7c7c7c7c7c7c7c7c7c7c7c7c7c7c7c7
c7c7c707
0,1,2 3,4,5 6,7,8 9,10,11 12,13,14 15,16,17 18,19,20 21,22,23 24,25,26 27,28,29 30,31,32 33,34,35
36,37,38 39,40,41 42,43,44 45,46,47 48,49,50 51,52,53 54,55,56 57,58,59 60,61,62 63,64,65 66,67,68
69,70,71 72,73,74 75,76,77 78,79,80 81,82,83 84,85,86 87,88,89 90,91,92 93,94,95 96,97,98 99,100,101
102,103,104 105,106,107 108,109,110 111,112,113 114,115,116 117,118,119 120,121,122 123,124,125
126,127,128 129,130,131 132,133,134 135,136,137 138,139,140 141,142,143 144,145,146 147,148,149

fan
01428bfc711cc7711cc7711cc7711cc7711cc7711cc7711cc7711cc7711cc7711cc7711cc7711cc77100
0,1,2 0,2,3 0,3,4 0,4,5 0,5,6 0,6,7 0,7,8 0,8,9 0,9,10 0,10,11 0,11,12 0,12,13 0,13,14 0,14,15
0,15,16 0,16,17 0,17,18 0,18,19 0,19,20 0,20,21 0,21,22 0,22,23 0,23,24 0,24,25 0,25,26 0,26,27
0,27,28 0,28,29 0,29,30 0,30,31 0,31,32 0,32,33 0,33,34 0,34,35 0,35,36 0,36,37 0,37,38 0,38,39
0,39,40 0,40,41 0,41,42 0,42,43 0,43,44 0,44,45 0,45,46 0,46,47 0,47,48 0,48,49 0,49,50 0,50,51

book
01428bfcf184df249ef09bc4137e9378c26f124ff84de209bf493ce1378927fc26f184df249ef09bc4137e9378c26f124ff8
4de209bf493ce1378927fc26f184df249ef09bc4137e9378c26f124ff84de209bf493ce1378927fc26f104
0,1,2 1,0,3 0,1,4 1,0,5 0,1,6 1,0,7 0,1,8 1,0,9 0,1,10 1,0,11 0,1,12 1,0,13 0,1,14 1,0,15 0,1,16
1,0,17 0,1,18 1,0,19 0,1,20 1,0,21 0,1,22 1,0,23 0,1,24 1,0,25 0,1,26 1,0,27 0,1,28 1,0,29 0,1,30
1,0,31 0,1,32 1,0,33 0,1,34 1,0,35 0,1,36 1,0,37 0,1,38 1,0,39 0,1,40 1,0,41 0,1,42 1,0,43 0,1,44
1,0,45 0,1,46 1,0,47 0,1,48 1,0,49 0,1,50 1,0,51

repeated
01b0c81f3f29829f14c14f8ae02745f09322f84911fca4087e52043f29829f14c14f8ae02745f09322f84911fca4087e5204
3f29829f14c14f8ae02745f09322f84911fca4087e52043f29829f14c14f8ae02745f09322f84911fca4087e52043f29829f
14c14f8ae02745f09322f84911fca4087e52043f29829f14c14f8ae02745f09322f84911fca4087e52043f2902
0,1,2 0,1,2 0,1,2 0,1,2 0,1,2 0,1,2 0,1,2 0,1,2 0,1,2 0,1,2 0,1,2 0,1,2 0,1,2 0,1,2 0,1,2 0,1,2
0,1,2 0,1,2 0,1,2 0,1,2 0,1,2 0,1,2 0,1,2 0,1,2 0,1,2 0,1,2 0,1,2 0,1,2 0,1,2 0,1,2 0,1,2 0,1,2
0,1,2 0,1,2 0,1,2 0,1,2 0,1,2 0,1,2 0,1,2 0,1,2 0,1,2 0,1,2 0,1,2 0,1,2 0,1,2 0,1,2 0,1,2 0,1,2
0,1,2 0,1,2

noise
01228bfcf1253ec997f8a2e493fc5ef2257e61a9bec25faec497f84b98f8095f72d457387ea1fe053f58aaf45bcee493fc64
09fd6459fd40f6973d71cc727fc592fec392e21f7f54f28f5ba6e807cb7bf05fbec48f8e5fe02ff197fee0e03f47896f20f9
9de22783873f71d03f7238f84b97743f490efcc7b7fed22d7bff93c30efacb26f847154f14
0,1,2 3,0,4 5,6,3 7,5,8 9,6,7 10,11,9 2,12,10 13,2,14 2,15,4 16,15,17 5,16,18 19,5,20 3,19,21
3,22,23 24,3,0 25,3,26 25,26,27 26,28,20 28,29,30 30,19,0 31,11,30 32,33,31 32,15,34 32,10,35
35,36,31 1,35,37 1,37,38 38,37,9 39,38,17 20,39,38 30,27,20 16,6,39 39,15,21 5,39,40 15,7,31
41,15,42 11,17,42 6,11,43 44,44,6 17,45,44 17,18,25 18,17,19 14,12,19 4,14,44 4,4,8 0,18,46 31,1,17
31,34,36 22,47,36 33,47,6
