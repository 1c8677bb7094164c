#!/bin/sh
# A page with empty files takes at most twice as long as with a byte in each.
set -e
. "$(dirname "$0")/helpers.sh"

# Prints the least processor time of three runs, in ms, which other work hardly affects.
cost_of() {
  for _ in 1 2 3; do
    ("$PROGRAM" "$1" > out; times) | awk -F '[ms ]' 'NR == 2 { print int(60000 * $1 + 1000 * $2) }'
    grep -q 'What to ship' out
  done | sort -n | head -n 1
}

expect_like_cost() {
  awk -F, -v OFS=, '$3 == "0" { $3 = 1 } { print }' page.csv > bytes.csv
  empty=$(cost_of page.csv)
  bytes=$(cost_of bytes.csv)
  [ "$empty" -le $((2 * bytes)) ] || { echo "$1: $empty ms if empty, and $bytes if not"; exit 1; }
}

make_marketplace 1 300 5000000 12
echo beacon.gif,image,0,0,f0,no,low,no >> page.csv
expect_like_cost 'one beacon'

# Needed or not, early or not, and whatever they reveal. Each seed's page takes as many steps either way.
for seed_and_nth in 1/10 4/2; do
  nth=${seed_and_nth#*/}
  make_marketplace "${seed_and_nth%/*}" 300 5000000 20
  awk -F, -v OFS=, -v nth="$nth" 'NR > 2 && NR % nth == 0 { $3 = 0 } { print }' page.csv > emptied.csv
  mv emptied.csv page.csv
  make_early 25
  expect_like_cost "one file in $nth"
done
