#!/bin/sh
# Tests that a sweep's time stays in proportion to the number of agreements. Each run of the built
# program, $PROGRAM, takes a few seconds of processor time, and is stopped at a minute.
set -eu
. "$(dirname "$0")/helpers.sh"
ulimit -t 60

# Takes today's shares, the kind of ceiling, and the lowest ceiling and their spread, in thousands.
# No round below about $6M is possible, so a ceiling that's well under that always matters.
write_terms() {
  awk -v shares="$1" -v kind="$2" -v lowest="$3" -v spread="$4" 'BEGIN {
    print "team Ana: " shares "\nagreement Lender: 5M\npool-target: 12%"
    print "valuation: 4M to 60M step 1M\nraise: 1M to 15M step 1M"
    for (i = 0; i < 2000; i++) {
      printf "agreement Backer %d: %d discount %d%% %s %dk\n", i, 250 + i * 37 % 500, i % 26, kind,
        lowest + i * 1777 % spread
    }
  }' > terms
}

sweep() {
  write_terms "$@"
  "$PROGRAM" sweep terms > report || { echo "the sweep of '$*' didn't finish"; exit 1; }
}

# This checksum came from a version in which each ceiling's search solved all of its own rounds.
write_terms 10M ceiling 1000 30000
expect_checksum sweep terms '3413313107 667468'

# Of each kind of ceiling, none, some or all always matter, with few shares today and with many.
sweep 10M ceiling 8000 30000
sweep 10B ceiling 2000 2000
sweep 10M pre-money-ceiling 8000 30000
sweep 100k pre-money-ceiling 1000 10000
sweep 10M pre-money-ceiling 500 1000
