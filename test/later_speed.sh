#!/bin/sh
# Tests that five later rounds leave a sweep of 78 million scenarios quick. Each run of the built
# program, $PROGRAM, takes a few milliseconds, and is stopped at two seconds.
set -eu
. "$(dirname "$0")/helpers.sh"

for rounds in later_rounds later_rounds_with_thresholds; do
  # At 50%, control would never outlast them all.
  { seed_terms 12 1k 10k; $rounds; echo 'control: 35%'; } > $rounds
  (ulimit -t 2 && "$PROGRAM" sweep $rounds > report) || { echo "$rounds slowed a sweep"; exit 1; }
  grep -q '^  Keeps it through Series F  *\$' report
done
