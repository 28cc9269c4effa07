Raising $1M at $5M pre-money

Holder            Shares     Owns  Price
Ana            6,000,000   83.33%
Employee pool          0    0.00%
New investors  1,200,000   16.67%  $0.8333
Total          7,200,000  100.00%

The team keeps control, with 83.33% of the votes. It needs more than 60%.

Extension: raising $1M at $9M pre-money

Holder            Shares     Owns  Price
Ana            6,000,000   75.00%
Employee pool          0    0.00%
New investors  1,200,000   15.00%  $0.8333
Extension        800,000   10.00%  $1.2500
Total          8,000,000  100.00%

The team keeps control, with 75.00% of the votes. It needs more than 60%.

Series B: raising $12M at $12M pre-money

Holder             Shares     Owns  Price
Ana             6,000,000   37.50%
Employee pool           0    0.00%
New investors   1,200,000    7.50%  $0.8333
Extension         800,000    5.00%  $1.2500
Series B        8,000,000   50.00%  $1.5000
Total          16,000,000  100.00%

The team loses control, with 37.50% of the votes. It needs more than 37.5%.
