valuation,raise,outcome,price,team votes,all votes,all shares,Ana,Ben,Accelerator,Granted options,Friends,Angel,Employee pool,New investors,Series B,Series C,Friends priced by,Angel priced by,Series B price,Series C price
9000000,5000000,control_lost,0.7105,8000000,23467569,27135377,4500000,3500000,600000,900000,263905,933082,2767808,7037491,2562785,4070306,discount,ceiling,3.9020,7.3705
10000000,5000000,control_lost,0.7969,8000000,22375558,25919329,4500000,3500000,600000,900000,235273,930479,2643771,6273971,2447936,3887899,discount,ceiling,4.0851,7.7162
11000000,5000000,lost_later,0.8834,8000000,21497309,24941324,4500000,3500000,600000,900000,212246,928386,2544015,5659910,2355569,3741198,discount,ceiling,4.2453,8.0188
12000000,5000000,lost_later,0.9699,8000000,20775648,24137692,4500000,3500000,600000,900000,193325,926665,2462044,5155334,2279671,3620653,discount,ceiling,4.3866,8.2858
13000000,5000000,lost_later,1.0563,8000000,20172128,23465621,4500000,3500000,600000,900000,177501,925227,2393493,4733360,2216197,3519843,discount,ceiling,4.5122,8.5231
14000000,5000000,in_control,1.1428,8000000,19659929,22895243,4500000,3500000,600000,900000,164071,924006,2335314,4375238,2162328,3434286,discount,ceiling,4.6246,8.7354
15000000,5000000,in_control,1.2293,8000000,19219787,22405108,4500000,3500000,600000,900000,152531,922957,2285321,4067495,2116038,3360766,discount,ceiling,4.7258,8.9265
