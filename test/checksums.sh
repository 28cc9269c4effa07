#!/bin/sh
# Tests that large reports and CSVs are the same on one core and on several. Only the built program
# has threads. The checksums came from a version that settled every scenario and every probe.
set -eu
. "$(dirname "$0")/helpers.sh"

seed_terms 12 1k 10k > few_fine
seed_terms 12 10k 250k > few_coarse
seed_terms 500 100k 100k > many_fine
seed_terms 500 500k 1M > many_coarse

for cores in 1 4; do
  export STET_CORES=$cores
  expect_checksum sweep few_fine '392693831 10950'
  expect_checksum csv few_coarse '2894865102 87609819'
  expect_checksum sweep many_fine '4176465455 171963'
  expect_checksum csv many_coarse '1666683942 11439826'
done
