processes 	012
sample
00 main;solve
1-9 main;setup
10-11 helper;idle
sample
0,02,4 main;solve
1,3,5-9 main;solve;smooth
010-11 helper;idle
