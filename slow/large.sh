#!/bin/sh
# The comparisons of test/lanes.sh at full size, and a search of a large page. Run it in an empty
# folder, with the built program's path in PROGRAM.
set -e
. "$(dirname "$0")/../test/helpers.sh"

# Tiny files, whose events often fall on the same tick.
printf '%s\n' $header trickle,1,1,40,0,5,0.01,3 flood,1,40,9000,0,30,1,1 > mix.csv
for seed in $(seq 1 30); do
  make_page "$seed" "$seed" 120 6
  check --connections mix.csv --visitors 101 --seed "$seed" --min-gain 1
done

# The largest files, on the fastest links.
printf '%s\n' $header backbone,1,5000000,1000000000,0,9,1,2 > mix.csv
make_page 7 10 100000000 20
check --connections mix.csv --visitors 1000 --min-gain 1

# Ordinary files, on the built-in mix.
make_page 8 15 40000 30
check --visitors 2000

make_page 9 150 40000 30
check --visitors 50 --min-gain 200
"$PROGRAM" page.csv > out
grep -q 'Recommended changes' out

# A homepage of the size that the search was tuned for, against trying every change on everyone.
printf '%s\n' $header mobile,1,20000,200000,5,60,0.2,1 > mix.csv
make_marketplace 1 300 5000000 12
check --connections mix.csv --visitors 700 --min-gain 1

# The same, at a limit of nine early fetches, so that every swap is tried too.
awk -F, -v OFS=, 'NR % 33 == 0 { $8 = "yes" } { print }' page.csv > early.csv
mv early.csv page.csv
restrict_page
check --connections mix.csv --visitors 700 --min-gain 1 --max-early 9 --save saved.csv
grep -q 'stop fetching early; ' out
changed=$(awk '$1 == "changed" { $1 = ""; print }' out)
"$PROGRAM" saved.csv --connections mix.csv --visitors 700 > out
test "$(awk '$1 == "today" { $1 = ""; print }' out)" = "$changed"

# Its list, shortened.
check_trim 5 --connections mix.csv --visitors 700 --min-gain 1 --max-early 9

# The most visitors that are allowed, which take about 1 GB.
"$PROGRAM" "$(dirname "$0")/../examples/marketplace.csv" --visitors 10000000 > out
grep -q '10,000,000 visitors' out
