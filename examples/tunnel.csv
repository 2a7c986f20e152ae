duration,kbps
15,7200
20,6400
10,7800
5,4100
5,1200
32,260
5,1500
18,4800
20,7100
20,6600
4,900
36,0
6,2100
44,5900
120,6800
