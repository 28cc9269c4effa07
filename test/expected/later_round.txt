Raising $3M at $15M pre-money

Holder               Shares     Owns  Price
Ana               4,500,000   31.21%
Ben               3,500,000   24.28%
Accelerator         600,000    4.16%
Granted options     900,000    6.24%
Friends             150,183    1.04%  $0.9988 (discount)
Angel               922,743    6.40%  $0.5419 (ceiling)
Employee pool     1,441,762   10.00%
New investors     2,402,937   16.67%  $1.2485
Total            14,417,625  100.00%

The team keeps control, with 66.25% of the votes. It needs more than 50%.

Series B: raising $10M at $80M pre-money

Holder               Shares     Owns  Price
Ana               4,500,000   26.66%
Ben               3,500,000   20.74%
Accelerator         600,000    3.56%
Granted options     900,000    5.33%
Friends             150,183    0.89%  $0.9988 (discount)
Angel               922,743    5.47%  $0.5419 (ceiling)
Employee pool     2,025,134   12.00%
New investors     2,402,937   14.24%  $1.2485
Series B          1,875,124   11.11%  $5.3330
Total            16,876,121  100.00%

The team keeps control, with 57.34% of the votes. It needs more than 50%.

Series C: raising $30M at $170M pre-money

Holder               Shares     Owns  Price
Ana               4,500,000   22.67%
Ben               3,500,000   17.63%
Accelerator         600,000    3.02%
Granted options     900,000    4.53%
Friends             150,183    0.76%  $0.9988 (discount)
Angel               922,743    4.65%  $0.5419 (ceiling)
Employee pool     2,025,134   10.20%
New investors     2,402,937   12.10%  $1.2485
Series B          1,875,124    9.44%  $5.3330
Series C          2,978,139   15.00%  $10.0734
Total            19,854,260  100.00%

The team loses control, with 47.26% of the votes. It needs more than 50%.
