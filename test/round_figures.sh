#!/bin/sh
# Tests that the built program, $PROGRAM, doesn't stall on terms that promise exactly 100%.
set -eu
. "$(dirname "$0")/helpers.sh"
valuations='2M to 30M'

# Takes the pool's target, the two steps, a number of agreements and their terms. Those are an awk
# expression, in which i counts the agreements.
write_terms() {
  printf 'team Ana: 8M\npool-target: %s\n' "$1" > terms
  printf 'valuation: %s step %s\nraise: 1M to 12M step %s\n' "$valuations" "$2" "$3" >> terms
  awk "BEGIN { for (i = 0; i < $4; i++) print \"agreement B \" i \": \" $5 }" >> terms
}

# These checksums came from a version in which each of these runs took minutes of processor time.
write_terms 12% 10k 25k 500 '"$10k ceiling $5M"'
expect_checksum csv terms '2481804592 1278359390'
write_terms 20% 1k 1k 20000 '"$200 discount 20%"'
expect_checksum sweep terms '1192955162 4507029'

# Prints the whole seconds of processor time that a run takes, unless it's stopped at the first
# argument's.
seconds() {
  (ulimit -t "$1" && shift && "$PROGRAM" "$@" > /dev/null && times) > used || return 1
  awk -F '[ms ]' 'END { print int($1 * 60 + $2) }' used
}

# However a crowd reaches 100%, a command takes about as long as it does with $1 more.
expect_no_stall() {
  command=$1
  shift
  write_terms "$@"
  { cat terms; echo 'agreement Extra: $1'; } > away
  usual=$(seconds 60 $command away) || { echo "$command stalls a dollar from: $*"; exit 1; }
  seconds $((2 * usual + 3)) $command terms > /dev/null || { echo "$command stalls on: $*"; exit 1; }
}

# The ceilings alone promise everything, in every scenario.
expect_no_stall csv 12% 1k 2500 2 '"2500k ceiling 5M"'
expect_no_stall csv 12% 10k 25k 500 '10000 + i " ceiling " 500 * (10000 + i) " discount " i % 26 "%"'
expect_no_stall sweep 12% 1k 1k 10000 '"500 ceiling 5M"'
expect_no_stall 'round --valuation 10M --raise 1M' 0% 1M 1M 200000 '"25 ceiling 5M"'

# The scenarios along one line promise everything. The agreements have no clauses, many discounts in
# any order, ceilings that all differ and are or aren't used, or a mix of clauses.
expect_no_stall sweep 0% 1k 1k 10000 '400'
expect_no_stall sweep 20% 1k 1k 10000 '4 * (100 - i % 40) " discount " i % 40 "%"'
expect_no_stall sweep 20% 1k 1k 8000 '(i < 4000 ? 7 : 793 - i % 40 * 8) " discount " i % 40 "%"'
expect_no_stall sweep 20% 1k 1k 3001 '(i ? i " ceiling " 6000 * i : "10M")'
expect_no_stall sweep 20% 1k 1k 4000 '"1000 discount 20% ceiling " 50000000 + i'
expect_no_stall sweep 20% 1k 1k 9000 \
  '(i % 3 == 0 ? "200 ceiling 3M" : i % 3 == 1 ? "450 discount 25%" : "300 pre-money-ceiling 900k")'

# With no pool, one valuation can promise everything, whatever is raised.
valuations='10M to 10M'
expect_no_stall csv 0% 1 1 2 '(i ? "5M" : "2500k ceiling 5M")'
