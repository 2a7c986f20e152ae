duration,kbps
9,6500
12,1400
12,1400
15,1400
6,3100
15,1400
9,1400
15,4400
15,2200
15,1400
12,2200
6,6500
12,600
12,4400
15,3100
6,3100
12,4400
12,4400
6,600
9,600
6,2200
12,600
9,2200
9,3100
12,3100
9,4400
15,6500
12,600
12,600
9,3100
6,2200
6,6500
6,2200
6,4400
