#!/bin/sh
# Runs large sweeps through the built program, $PROGRAM, and so through real vector instructions.
set -eu
. "$(dirname "$0")/helpers.sh"

# Checks that a file's CSV has this many rows, that each adds up, and that `sweep` counts the same.
check() {
  echo "checking $1"
  "$PROGRAM" csv "$1" > rows
  awk -F, -v expected="$2" '
    NR == 1 { for (i = 1; i <= NF; i++) if ($i ~ /^(New investors|Series .)$/) last = i; next }
    { sum = 0; for (i = 8; i <= last; i++) sum += $i; count[$3]++ }
    sum != $7 + 0 { print "this row does not add up: " $0 > "/dev/stderr"; exit 1 }
    END {
      if (NR - 1 != expected) { print "there are " NR - 1 " rows" > "/dev/stderr"; exit 1 }
      split("in_control lost_later control_lost wiped_out impossible", outcomes, " ")
      for (i = 1; i <= 5; i++) if (count[outcomes[i]]) print count[outcomes[i]]
    }' rows > counted

  "$PROGRAM" sweep "$1" > report
  awk '/^  [#+.0x]  / { gsub(",", "", $2); print $2 }' report | diff counted -
}

# Checks a file as it is, with five later rounds, and with thresholds for those rounds.
check_with_later_rounds() {
  { cat "$1"; later_rounds; } > "$1.later"
  { cat "$1"; later_rounds_with_thresholds; } > "$1.thresholds"
  for file in "$1" "$1.later" "$1.thresholds"; do check "$file" "$2"; done
}

cat > seed <<'END'
team Ana: 8,000,000
pool: 500,000
agreement Friends: $150k discount 20%
agreement Angel: $500k discount 20% ceiling $6M
agreement Bridge: $400k pre-money-ceiling $18M
pool-target: 12%
valuation: $100k to $50M step $100k
raise: $50k to $20M step $50k
END
check_with_later_rounds seed 200000

# These are the largest numbers that a file may have.
cat > largest <<'END'
team Ana: 99,999,999,999
pool: 1
agreement Dust: $1,234,567 discount 99.99%
agreement Giant: $111,111,111,111 discount 0.01% ceiling $700,000,000,001
agreement Bridge: $7,777,777,777 pre-money-ceiling $333,333,333,333
pool-target: 9.99%
valuation: $4.5B to $900B step $4.5B
raise: $9B to $900B step $9B
END
check_with_later_rounds largest 20000
