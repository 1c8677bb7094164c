#!/bin/sh
# Shortens the lists of larger pages with --trim, and reads back what's saved.
set -e
. "$(dirname "$0")/helpers.sh"

make_varied_mix

# These start at their limit, with every ninth file early, and each plan has a swap in it.
for seed in 2 3 4; do
  make_marketplace "$seed" 40 300000 30
  make_early 9
  restrict_page
  check_trim 20 --connections mix.csv --visitors 700 --min-gain 1 --max-early 4
  test "$(awk -F, '$8 == "yes"' saved.csv | wc -l)" -le 4
done
