#!/bin/sh
# Shortens the lists of larger pages with --trim, and reads back what's saved.
set -e
. "$(dirname "$0")/helpers.sh"

printf '%s\n' $header narrow,1,3000,9000,2,10,0.5,1 far,1,30000,90000,40,160,0.5,1 \
  weak,1,30000,90000,2,10,3,9 > mix.csv

# These start at their limit, with every ninth file early, and each plan has a swap in it.
for seed in 2 3 4; do
  make_marketplace "$seed" 40 300000 30
  awk -F, -v OFS=, 'NR % 9 == 0 { $8 = "yes" } { print }' page.csv > early.csv
  mv early.csv page.csv
  restrict_page
  check_trim 20 --connections mix.csv --visitors 700 --min-gain 1 --max-early 4
  test "$(awk -F, '$8 == "yes"' saved.csv | wc -l)" -le 4
done
