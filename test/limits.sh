#!/bin/sh
# As test/search.sh, with may_change, --max-early and swaps.
set -e
. "$(dirname "$0")/helpers.sh"

printf '%s\n' $header narrow,1,3000,9000,2,10,0.5,1 far,1,30000,90000,40,160,0.5,1 \
  weak,1,30000,90000,2,10,3,9 > mix.csv

for seed in 1 2 3; do
  make_marketplace "$seed" 40 300000 30
  restrict_page
  check --connections mix.csv --visitors 700 --min-gain 1 --max-early 3
done

# These start at their limit, with every ninth file early, and each plan has a swap in it.
for seed in 2 3 4; do
  make_marketplace "$seed" 40 300000 30
  awk -F, -v OFS=, 'NR % 9 == 0 { $8 = "yes" } { print }' page.csv > early.csv
  mv early.csv page.csv
  restrict_page
  check --connections mix.csv --visitors 700 --min-gain 1 --max-early 4
  grep -q 'stop fetching early; ' out
done
