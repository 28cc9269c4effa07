#!/bin/sh
# Runs large sweeps through the built program, $PROGRAM, and so through real vector instructions.
set -eu

# Checks that the CSV has this many rows, that each adds up, and that the report counts the same.
check() {
  "$PROGRAM" csv terms > rows
  awk -F, -v expected="$1" '
    NR == 1 { for (i = 1; i <= NF; i++) if ($i ~ /^(New investors|Series .)$/) last = i; next }
    { sum = 0; for (i = 8; i <= last; i++) sum += $i; count[$3]++ }
    sum != $7 + 0 { print "this row does not add up: " $0 > "/dev/stderr"; exit 1 }
    END {
      if (NR - 1 != expected) { print "there are " NR - 1 " rows" > "/dev/stderr"; exit 1 }
      split("in_control lost_later control_lost wiped_out impossible", outcomes, " ")
      for (i = 1; i <= 5; i++) if (count[outcomes[i]]) print count[outcomes[i]]
    }' rows > counted

  "$PROGRAM" sweep terms > report
  awk '/^  [#+.0x]  / { gsub(",", "", $2); print $2 }' report | diff counted -
}

cat > terms <<'END'
team Ana: 8,000,000
pool: 500,000
agreement Friends: $150k discount 20%
agreement Angel: $500k discount 20% ceiling $6M
agreement Bridge: $400k pre-money-ceiling $18M
pool-target: 12%
valuation: $100k to $50M step $100k
raise: $50k to $20M step $50k
END
check 200000

cat > later <<'END'
later Series B: $10M at $80M pool-target 12%
later Series C: $17,777,777 at $170M
later Series D: $33M at $400,000,001 pool-target 13.37%
later Series E: $50M at $1B pool-target 5%
later Series F: $9B at $900B pool-target 15%
END
cat later >> terms
check 200000

# The thresholds fall, rise and fall again, so control can be lost in a round that's in the middle.
add_thresholds() {
  sed -e '/Series B/s/$/ control 30%/' -e '/Series D/s/$/ control 42%/' \
    -e '/Series E/s/$/ control 10%/' terms > changed
  mv changed terms
}

add_thresholds
check 200000

# These are the largest numbers that a file may have.
cat > terms <<'END'
team Ana: 99,999,999,999
pool: 1
agreement Dust: $1,234,567 discount 99.99%
agreement Giant: $111,111,111,111 discount 0.01% ceiling $700,000,000,001
agreement Bridge: $7,777,777,777 pre-money-ceiling $333,333,333,333
pool-target: 9.99%
valuation: $4.5B to $900B step $4.5B
raise: $9B to $900B step $9B
END
check 20000
cat later >> terms
check 20000
add_thresholds
check 20000

# These checksums came from the program before it was tuned, when it settled every scenario and
# every probe on one thread. Only the built program has threads, so they're tested here.
expect_checksum() {
  for cores in 1 4; do
    found=$(STET_CORES=$cores "$PROGRAM" "$1" terms | cksum)
    [ "$found" = "$2" ] || { echo "$1 on $cores cores has the checksum $found, and not $2"; exit 1; }
  done
}

# Splits about $3M among this many agreements, and steps the valuation and the raise by these sums.
write_seed_terms() {
  awk -v count="$1" 'BEGIN {
    print "team Ana: 8,700,000\ninvestor Accelerator: 1,300,000\npool: 500,000\npool-target: 12%"
    for (i = 0; i < count; i++) {
      printf "agreement Backer %d: %d discount %d%% %s %dk\n", i, (2e6 + i % 5 * 5e5) / count,
        10 + i % 16, i % 4 ? "ceiling" : "pre-money-ceiling", 5000 + i * 1777 % 20000
    }
  }' > terms
  printf 'valuation: 4M to 60M step %s\nraise: 1M to 15M step %s\n' "$2" "$3" >> terms
}

write_seed_terms 12 1k 10k
expect_checksum sweep '392693831 10950'
write_seed_terms 12 10k 250k
expect_checksum csv '2894865102 87609819'
write_seed_terms 500 100k 100k
expect_checksum sweep '4176465455 171963'
write_seed_terms 500 500k 1M
expect_checksum csv '1666683942 11439826'

# Five later rounds still leave a sweep of 78 million scenarios at a few milliseconds.
write_seed_terms 12 1k 10k
cat later >> terms
echo 'control: 35%' >> terms  # At 50%, control would never outlast them all.
(ulimit -t 2 && "$PROGRAM" sweep terms > report) || { echo "later rounds slowed a sweep"; exit 1; }
grep -q '^  Keeps it through Series F  *\$' report
add_thresholds
(ulimit -t 2 && "$PROGRAM" sweep terms > report) || { echo "thresholds slowed a sweep"; exit 1; }
grep -q '^  Keeps it through Series F  *\$' report
