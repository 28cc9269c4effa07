Scenarios solved: 12. Control takes more than 50% of the votes, then 45% from Series B, then 40% from Series C.

  #  8  the team keeps control
  +  1  the team loses control in a later round
  .  1  the team loses control
  x  2  impossible: the terms promise the whole company or more

Control by amount raised (up) and pre-money valuation (across)

  $5M  x.+###
  $1M  x#####
       ^$1M

Ownership after raising $1M, through Series C

  Valuation               $1M      $7M     $13M     $19M     $25M     $31M
  Ana              impossible   23.16%   25.55%   26.36%   26.80%   27.07%
  Ben                       -   18.02%   19.87%   20.50%   20.84%   21.06%
  Accelerator               -    3.09%    3.41%    3.52%    3.57%    3.61%
  Granted options           -    4.63%    5.11%    5.27%    5.36%    5.41%
  Friends                   -    1.70%    0.97%    0.68%    0.52%    0.43%
  Angel                     -    5.67%    5.25%    5.39%    5.46%    5.51%
  Employee pool             -   10.20%   10.20%   10.20%   10.20%   10.20%
  New investors             -    9.08%    5.19%    3.63%    2.79%    2.27%
  Series B                  -    9.44%    9.44%    9.44%    9.44%    9.44%
  Series C                  -   15.00%   15.00%   15.00%   15.00%   15.00%
  Share price               -  $0.5671  $1.0948  $1.6135  $2.1323  $2.6511
  Team's votes              -   48.35%   53.64%   55.45%   56.42%   57.03%
  Control                   -     kept     kept     kept     kept     kept

Ownership after raising $5M, through Series C

  Valuation               $1M      $7M        $13M     $19M     $25M     $31M
  Ana              impossible   14.30%      19.18%   21.45%   22.81%   23.72%
  Ben                       -   11.12%      14.92%   16.68%   17.74%   18.45%
  Accelerator               -    1.91%       2.56%    2.86%    3.04%    3.16%
  Granted options           -    2.86%       3.84%    4.29%    4.56%    4.74%
  Friends                   -    1.13%       0.76%    0.57%    0.45%    0.38%
  Angel                     -    3.78%       3.94%    4.38%    4.65%    4.83%
  Employee pool             -   10.20%      10.20%   10.20%   10.20%   10.20%
  New investors             -   30.26%      20.17%   15.13%   12.10%   10.09%
  Series B                  -    9.44%       9.44%    9.44%    9.44%    9.44%
  Series C                  -   15.00%      15.00%   15.00%   15.00%   15.00%
  Share price               -  $0.5250     $1.0563  $1.5751  $2.0939  $2.6127
  Team's votes              -   29.23%      39.66%   44.59%   47.57%   49.57%
  Control                   -     lost  lost later     kept     kept     kept

The valuation from which each ceiling matters, and the team keeps control

  Amount raised                     $1M          $5M
  Angel, $6M ceiling         $8,072,917   $8,517,361
  Team keeps control         $3,599,287  $10,056,409
  Keeps it through Series B  $3,819,375  $10,967,275
  Keeps it through Series C  $4,364,013  $13,318,735
