team Ana: 4,000,000
team Ben: 3,000,000
pool: 500,000
agreement Angel: $1M discount 20% ceiling $8M
pool-target: 10%
valuation: $1M to $16M step $3M
raise: $2M to $5M step $3M
