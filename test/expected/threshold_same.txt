Scenarios solved: 3. Control takes more than 50% of the votes, then 50% from Series B.

  #  1  the team keeps control
  +  1  the team loses control in a later round
  .  1  the team loses control

Control by amount raised (up) and pre-money valuation (across)

  $3M  .+#
       ^$2M

Ownership after raising $3M, through Series B

  Valuation          $2M         $5M      $8M
  Ana             32.00%      50.00%   58.18%
  Employee pool    0.00%       0.00%    0.00%
  New investors   48.00%      30.00%   21.82%
  Series B        20.00%      20.00%   20.00%
  Share price    $0.2500     $0.6250  $1.0000
  Team's votes    32.00%      50.00%   58.18%
  Control           lost  lost later     kept

The valuation from which each ceiling matters, and the team keeps control

  Amount raised                     $3M
  Team keeps control         $3,000,001
  Keeps it through Series B  $5,000,001
