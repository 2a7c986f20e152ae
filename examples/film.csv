duration,240p,480p,720p,1080p
4,179415,518959,1112237,2332171
4,172807,497567,1077731,2244992
4,147762,420488,994397,1853398
4,152215,431829,946616,1859336
4,198836,593302,1274364,2510885
4,171051,494737,1055148,2197682
4,193250,540877,1169935,2339091
4,177063,474831,1066831,2192670
4,176993,511298,1151275,2199852
4,194809,554426,1242365,2377489
4,226030,640974,1506555,2835342
4,209977,615514,1412152,2771600
4,237601,678806,1527471,3050561
4,229302,636966,1382427,2817538
4,181495,496454,1166774,2295482
4,167578,474026,1008882,2110813
4,149211,407851,995713,1867520
4,151233,436094,915548,1901546
4,182431,498589,1138066,2147531
4,176118,510136,1167612,2155063
4,156959,431698,1006497,2033993
4,149964,430402,973287,1985447
4,214939,580931,1333759,2682970
4,177699,483054,1107947,2199524
4,172156,459301,1101556,2078756
4,145375,397868,920881,1787955
4,125331,342883,800556,1546229
4,190005,498465,1145053,2312446
4,174992,517539,1192611,2265402
4,180039,495950,1155385,2292486
4,211584,573525,1430470,2745219
4,183918,479782,1147763,2398626
4,223238,587708,1350149,2645657
4,233880,658971,1432185,2833300
4,256663,696919,1576786,3157322
4,239341,677874,1515697,2930944
4,185686,509579,1209562,2481781
4,197993,547143,1239589,2339187
4,166775,457210,1039937,2169824
4,222215,589761,1363671,2766740
4,178544,503037,1129268,2251471
4,177771,519713,1128748,2365016
4,225563,620648,1488264,2913277
4,183263,505236,1237937,2452473
4,171329,478171,1053257,2042874
4,176670,479955,1200487,2327319
4,200524,525025,1245843,2480735
4,167924,463739,1048311,2171075
4,162739,434540,1067467,2020860
4,176552,500974,1085648,2280094
4,185777,510464,1101718,2300990
4,157538,469481,1002063,2066525
4,198587,533598,1236466,2482089
4,212511,612037,1347882,2703625
4,234696,648900,1503832,3052368
4,218601,594796,1352702,2754196
4,206574,564952,1343621,2624887
4,243988,627107,1469043,3050170
4,238416,654590,1537261,2960236
4,198821,580819,1334902,2699164
