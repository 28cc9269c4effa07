Scenarios solved: 8. Control takes more than 50% of the votes.

  #  2  the team keeps control
  .  4  the team loses control
  x  2  impossible: the terms promise the whole company or more

Control by amount raised (up) and pre-money valuation (across)

    $5M  x...
  $2.5M  x.##
         ^$2M

Ownership after raising $2.5M

  Valuation             $2M      $6M     $10M     $14M
  Ana            impossible   31.13%   40.00%   44.30%
  Uncle                   -    3.74%    4.80%    5.32%
  Options                 -    2.49%    3.20%    3.54%
  Angel                   -    5.88%    4.00%    3.03%
  Fund                    -    7.35%    8.00%    8.66%
  Employee pool           -   20.00%   20.00%   20.00%
  New investors           -   29.41%   20.00%   15.15%
  Share price             -  $0.5292  $1.0000  $1.4619
  Team's votes            -   40.16%   52.08%   57.94%
  Control                 -     lost     kept     kept

Ownership after raising $5M

  Valuation             $2M      $6M     $10M     $14M
  Ana            impossible   20.27%   30.93%   36.57%
  Uncle                   -    2.43%    3.71%    4.39%
  Options                 -    1.62%    2.47%    2.93%
  Angel                   -    4.55%    3.33%    2.63%
  Fund                    -    5.68%    6.22%    7.17%
  Employee pool           -   20.00%   20.00%   20.00%
  New investors           -   45.45%   33.33%   26.32%
  Share price             -  $0.4458  $0.9278  $1.3897
  Team's votes            -   25.86%   39.89%   47.45%
  Control                 -     lost     lost     lost

The valuation from which each ceiling matters, and the team keeps control

  Amount raised            $2.5M          $5M
  Fund, $4M ceiling   $6,502,404   $7,127,404
  Team keeps control  $9,002,056  $15,864,189
