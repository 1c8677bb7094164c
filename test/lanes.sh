#!/bin/sh
# Compares the built program's lanes with the plain version, on generated pages.
set -e
. "$(dirname "$0")/helpers.sh"

# Tiny files, whose events often fall on the same tick.
printf '%s\n' $header trickle,1,1,40,0,5,0.01,3 flood,1,40,9000,0,30,1,1 > mix.csv
for seed in $(seq 1 15); do
  make_page "$seed" "$seed" 120 6
  check --connections mix.csv --visitors 37 --seed "$seed" --min-gain 1
done

# The largest files, on the fastest links.
printf '%s\n' $header backbone,1,5000000,1000000000,0,9,1,2 > mix.csv
make_page 7 10 100000000 20
check --connections mix.csv --visitors 200 --min-gain 1

# Ordinary files, on the built-in mix.
make_page 8 15 40000 30
check --visitors 100

# A homepage with long lists of files, which packs.stet loads.
printf '%s\n' $header mobile,1,4000,40000,5,60,1,4 > mix.csv
make_marketplace 3 60 300000 15
check --connections mix.csv --visitors 70
