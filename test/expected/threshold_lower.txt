Raising $5M at $12M pre-money

Holder               Shares     Owns  Price
Ana               4,500,000   25.67%
Ben               3,500,000   19.97%
Accelerator         600,000    3.42%
Granted options     900,000    5.13%
Friends             193,325    1.10%  $0.7759 (discount)
Angel               926,665    5.29%  $0.5396 (ceiling)
Employee pool     1,752,813   10.00%
New investors     5,155,334   29.41%  $0.9699
Total            17,528,137  100.00%

The team keeps control, with 53.78% of the votes. It needs more than 50%.

Series B: raising $10M at $80M pre-money

Holder               Shares     Owns  Price
Ana               4,500,000   21.93%
Ben               3,500,000   17.06%
Accelerator         600,000    2.92%
Granted options     900,000    4.39%
Friends             193,325    0.94%  $0.7759 (discount)
Angel               926,665    4.52%  $0.5396 (ceiling)
Employee pool     2,462,044   12.00%
New investors     5,155,334   25.13%  $0.9699
Series B          2,279,671   11.11%  $4.3866
Total            20,517,039  100.00%

The team keeps control, with 46.63% of the votes. It needs more than 45%.
