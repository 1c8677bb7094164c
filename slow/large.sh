#!/bin/sh
# The comparisons of test/lanes.sh at full size, and a search of a large page. Run it in an empty
# folder, with the built program's path in PROGRAM.
set -e
. "$(dirname "$0")/../test/helpers.sh"

check_lanes 30 101 1000 2000

make_page 9 150 40000 30
check --visitors 50 --min-gain 200
"$PROGRAM" page.csv > out
grep -q 'Recommended changes' out

# A homepage of the size that the search was tuned for, against trying every change on everyone.
make_mix mobile,1,20000,200000,5,60,0.2,1
make_marketplace 1 300 5000000 12
check --connections mix.csv --visitors 700 --min-gain 1

# The same, at a limit of nine early fetches, so that every swap is tried too.
make_early 33
restrict_page
check --connections mix.csv --visitors 700 --min-gain 1 --max-early 9 --save saved.csv
grep -q 'stop fetching early; ' out
check_saved --connections mix.csv --visitors 700

# Its list, shortened.
check_trim 5 --connections mix.csv --visitors 700 --min-gain 1 --max-early 9

# The most visitors that are allowed, which take about 1 GB.
"$PROGRAM" "$(dirname "$0")/../examples/marketplace.csv" --visitors 10000000 > out
grep -q '10,000,000 visitors' out
