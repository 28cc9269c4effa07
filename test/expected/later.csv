valuation,raise,outcome,price,team votes,all votes,all shares,Ana,Ben,Accelerator,Granted options,Friends,Angel,Employee pool,New investors,Series B,Series C,Friends priced by,Angel priced by,Series B price,Series C price
1000000,1000000,impossible,,,,,,,,,,,,,,,,,,
7000000,1000000,lost_later,0.5671,8000000,16544661,19426125,4500000,3500000,600000,900000,330626,1102088,1981464,1763340,1834689,2913918,discount,discount,5.4505,10.2954
13000000,1000000,in_control,1.0948,8000000,14914135,17610395,4500000,3500000,600000,900000,171270,924660,1796260,913442,1663204,2641559,discount,ceiling,6.0125,11.3569
19000000,1000000,in_control,1.6135,8000000,14428062,17069111,4500000,3500000,600000,900000,116204,919654,1741049,619756,1612082,2560366,discount,ceiling,6.2032,11.7171
25000000,1000000,in_control,2.1323,8000000,14178506,16791209,4500000,3500000,600000,900000,87932,917084,1712703,468973,1585836,2518681,discount,ceiling,6.3058,11.9110
31000000,1000000,in_control,2.6511,8000000,14026620,16622071,4500000,3500000,600000,900000,70725,915520,1695451,377203,1569862,2493310,discount,ceiling,6.3700,12.0322
1000000,5000000,impossible,,,,,,,,,,,,,,,,,,
7000000,5000000,control_lost,0.5250,8000000,27365600,31476169,4500000,3500000,600000,900000,357142,1190476,3210569,9523808,2972749,4721425,discount,discount,3.3639,6.3540
13000000,5000000,lost_later,1.0563,8000000,20172128,23465621,4500000,3500000,600000,900000,177501,925227,2393493,4733360,2216197,3519843,discount,ceiling,4.5122,8.5231
19000000,5000000,lost_later,1.5751,8000000,17942426,20982657,4500000,3500000,600000,900000,119039,919912,2140231,3174382,1981695,3147398,discount,ceiling,5.0462,9.5317
25000000,5000000,lost_later,2.0939,8000000,16817579,19730043,4500000,3500000,600000,900000,89546,917231,2012464,2387903,1863393,2959506,discount,ceiling,5.3666,10.1368
31000000,5000000,lost_later,2.6127,8000000,16139437,18974874,4500000,3500000,600000,900000,71765,915615,1935437,1913755,1792071,2846231,discount,ceiling,5.5801,10.5403
