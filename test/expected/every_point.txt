Scenarios solved: 4. Control takes more than 50% of the votes, then 90% from Series B.

  +  2  the team loses control in a later round
  .  1  the team loses control
  x  1  impossible: the terms promise the whole company or more

Control by amount raised (up) and pre-money valuation (across)

  $1M  x.++
       ^$2M

Ownership after raising $1M, through Series B

  Valuation             $2M      $6M        $10M        $12M
  Ana            impossible   38.06%      50.11%      53.35%
  Lender                  -   22.86%      14.55%      12.31%
  Friend                  -    0.69%       0.73%       0.74%
  Angel                   -    6.86%       7.27%       7.38%
  Dreamer                 -    0.11%       0.07%       0.06%
  Employee pool           -    0.00%       0.00%       0.00%
  New investors           -   11.43%       7.27%       6.15%
  Series B                -   20.00%      20.00%      20.00%
  Share price             -  $0.3700     $0.7656     $0.9633
  Team's votes            -   38.06%      50.11%      53.35%
  Control                 -     lost  lost later  lost later

The valuation from which each ceiling matters, and the team keeps control

  Amount raised                     $1M
  Friend, $100k ceiling          always
  Angel, $4M ceiling         $5,000,001
  Dreamer, $900B ceiling          never
  Team keeps control         $6,435,897
  Keeps it through Series B       never
