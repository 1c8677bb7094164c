#!/bin/sh
# The load that the program is tuned for. It prints eight reports, so that two builds can be timed and
# compared. Run it in an empty folder, with the built program's path in PROGRAM.
set -e
. "$(dirname "$0")/../test/helpers.sh"

for seed in 1 2 3 4; do
  needed=$((seed <= 2 ? 12 : 20))
  make_marketplace "$seed" 300 5000000 "$needed"
  "$PROGRAM" page.csv --visitors 5000
  make_marketplace "1$seed" 150 3000000 "$needed"
  "$PROGRAM" page.csv --visitors 20000
done
