#!/bin/sh
# As test/search.sh, with may_change, --max-early and swaps.
set -e
. "$(dirname "$0")/helpers.sh"

make_varied_mix

for seed in 1 2 3; do
  make_marketplace "$seed" 40 300000 30
  restrict_page
  check --connections mix.csv --visitors 700 --min-gain 1 --max-early 3
done

# These start at their limit, with every ninth file early, and each plan has a swap in it.
for seed in 2 3 4; do
  make_marketplace "$seed" 40 300000 30
  make_early 9
  restrict_page
  check --connections mix.csv --visitors 700 --min-gain 1 --max-early 4
  grep -q 'stop fetching early; ' out
done
