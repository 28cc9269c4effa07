Raising $2M at $20M pre-money

Holder               Shares     Owns  Price
Ana               4,500,000   34.58%
Ben               3,500,000   26.89%
Accelerator         600,000    4.61%
Granted options     900,000    6.92%
Friends             110,920    0.85%  $1.3523 (discount)
Angel               919,174    7.06%  $0.5440 (ceiling)
Employee pool     1,301,472   10.00%
New investors     1,183,156    9.09%  $1.6904
Total            13,014,722  100.00%

The team keeps control, with 73.98% of the votes. It needs more than 50%.

Series B: raising $10M at $80M pre-money

Holder               Shares     Owns  Price
Ana               4,500,000   29.54%
Ben               3,500,000   22.97%
Accelerator         600,000    3.94%
Granted options     900,000    5.91%
Friends             110,920    0.73%  $1.3523 (discount)
Angel               919,174    6.03%  $0.5440 (ceiling)
Employee pool     1,828,079   12.00%
New investors     1,183,156    7.77%  $1.6904
Series B          1,692,666   11.11%  $5.9078
Total            15,233,995  100.00%

The team loses control, with 63.97% of the votes. It needs more than 66.67%.

Series C: raising $10M at $190M pre-money

Holder               Shares     Owns  Price
Ana               4,500,000   28.06%
Ben               3,500,000   21.83%
Accelerator         600,000    3.74%
Granted options     900,000    5.61%
Friends             110,920    0.69%  $1.3523 (discount)
Angel               919,174    5.73%  $0.5440 (ceiling)
Employee pool     1,828,079   11.40%
New investors     1,183,156    7.38%  $1.6904
Series B          1,692,666   10.56%  $5.9078
Series C            801,789    5.00%  $12.4721
Total            16,035,784  100.00%

The team loses control, with 60.12% of the votes. It needs more than 66.67%.
