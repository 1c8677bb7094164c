#!/bin/sh
# Compares the built program's search with trying every change on every visitor, on pages that are
# too large for the other tests.
set -e
. "$(dirname "$0")/helpers.sh"

make_varied_mix

for seed in 1 2 3 4; do
  # It fills several batches of lanes.
  make_marketplace "$seed" 24 200000 30
  check --connections mix.csv --visitors 1500 --seed "$seed" --min-gain 1

  # Images reveal files here, so lanes.stet does the work.
  make_page "$seed" 20 20000 12
  check --connections mix.csv --visitors 101 --seed "$seed" --min-gain 1
done

make_marketplace 5 150 400000 12
check --connections mix.csv --visitors 200 --min-gain 1
