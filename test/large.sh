#!/bin/sh
# Runs large sweeps through the built program, $PROGRAM, and so through real vector instructions.
set -eu

# Checks that the CSV has this many rows, that each adds up, and that the report counts the same.
check() {
  "$PROGRAM" csv terms > rows
  awk -F, -v expected="$1" '
    NR == 1 { for (i = 1; i <= NF; i++) if ($i == "New investors") last = i; next }
    { sum = 0; for (i = 8; i <= last; i++) sum += $i; count[$3]++ }
    sum != $7 + 0 { print "this row does not add up: " $0 > "/dev/stderr"; exit 1 }
    END {
      if (NR - 1 != expected) { print "there are " NR - 1 " rows" > "/dev/stderr"; exit 1 }
      split("in_control control_lost wiped_out impossible", outcomes, " ")
      for (i = 1; i <= 4; i++) if (count[outcomes[i]]) print count[outcomes[i]]
    }' rows > counted

  "$PROGRAM" sweep terms > report
  awk '/^  [#.0x]  / { gsub(",", "", $2); print $2 }' report | diff counted -
}

cat > terms <<'END'
team Ana: 8,000,000
pool: 500,000
agreement Friends: $150k discount 20%
agreement Angel: $500k discount 20% ceiling $6M
agreement Bridge: $400k pre-money-ceiling $18M
pool-target: 12%
valuation: $100k to $50M step $100k
raise: $50k to $20M step $50k
END
check 200000

# These are the largest numbers that a file may have.
cat > terms <<'END'
team Ana: 99,999,999,999
pool: 1
agreement Dust: $1,234,567 discount 99.99%
agreement Giant: $111,111,111,111 discount 0.01% ceiling $700,000,000,001
agreement Bridge: $7,777,777,777 pre-money-ceiling $333,333,333,333
pool-target: 9.99%
valuation: $4.5B to $900B step $4.5B
raise: $9B to $900B step $9B
END
check 20000
