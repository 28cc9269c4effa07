# Who holds shares today.
team Ana: 4,500,000
team Ben: 3,500,000
investor Accelerator: 600,000
nonvoting Granted options: 900,000
pool: 500,000

# Early investors, who have paid for shares that the round will price.
agreement Friends: $150k discount 20%
agreement Angel: $500k discount 20% ceiling $6M
agreement Seed fund: $1.5M discount 15% ceiling $12M
agreement Bridge: $400k pre-money-ceiling $18M

# The rounds to try.
valuation: $2M to $30M step $500k
raise: $1M to $12M step $250k
pool-target: 12%
