#!/bin/sh
# Tests that the built program, $PROGRAM, doesn't stall on terms that promise exactly 100%.
set -eu

# Takes the pool's target, the two steps, a number of agreements and their terms. Those are an awk
# expression, in which i counts the agreements.
write_terms() {
  printf 'team Ana: 8M\npool-target: %s\n' "$1" > terms
  printf 'valuation: 2M to 30M step %s\nraise: 1M to 12M step %s\n' "$2" "$3" >> terms
  awk "BEGIN { for (i = 0; i < $4; i++) print \"agreement B \" i \": \" $5 }" >> terms
}

# These checksums came from the program when each of the runs took minutes of processor time.
expect_checksum() {
  found=$(ulimit -t 60 && "$PROGRAM" "$1" terms | cksum)
  [ "$found" = "$2" ] || { echo "$1 took a minute, or its checksum has changed: $found"; exit 1; }
}

write_terms 12% 10k 25k 500 '"$10k ceiling $5M"'
expect_checksum csv '2481804592 1278359390'
write_terms 20% 1k 1k 20000 '"$200 discount 20%"'
expect_checksum sweep '1192955162 4507029'
