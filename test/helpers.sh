# What the scripts here share. It has no #! line, so it isn't run as a test.

# Takes a command, a file of terms and the checksum of what the built program, $PROGRAM, should
# print. The run is stopped after a minute of processor time.
expect_checksum() {
  found=$(ulimit -t 60 && "$PROGRAM" "$1" "$2" | cksum)
  [ "$found" = "$3" ] && return
  echo "$1 $2 on ${STET_CORES:-all} cores took a minute, or has the checksum $found and not $3"
  exit 1
}

# Prints terms that split about $3M among this many agreements, and step the valuation and the raise
# by these sums.
seed_terms() {
  awk -v count="$1" 'BEGIN {
    print "team Ana: 8,700,000\ninvestor Accelerator: 1,300,000\npool: 500,000\npool-target: 12%"
    for (i = 0; i < count; i++) {
      printf "agreement Backer %d: %d discount %d%% %s %dk\n", i, (2e6 + i % 5 * 5e5) / count,
        10 + i % 16, i % 4 ? "ceiling" : "pre-money-ceiling", 5000 + i * 1777 % 20000
    }
  }'
  printf 'valuation: 4M to 60M step %s\nraise: 1M to 15M step %s\n' "$2" "$3"
}

later_rounds() {
  cat <<'END'
later Series B: $10M at $80M pool-target 12%
later Series C: $17,777,777 at $170M
later Series D: $33M at $400,000,001 pool-target 13.37%
later Series E: $50M at $1B pool-target 5%
later Series F: $9B at $900B pool-target 15%
END
}

# The thresholds fall, rise and fall again, so control can be lost in a round that's in the middle.
later_rounds_with_thresholds() {
  later_rounds | sed -e '/Series B/s/$/ control 30%/' -e '/Series D/s/$/ control 42%/' \
    -e '/Series E/s/$/ control 10%/'
}
