#!/bin/sh
# Compares the built program's vector code with the plain version, since the other tests run it a
# lane at a time. Then searches a large page with the full number of visitors.
set -e

# make_page SEED FILES MOST_BYTES MOST_COST
make_page() {
  awk -v state="$1" -v files="$2" -v bytes="$3" -v cost="$4" '
    function below(n) { state = state * 48271 % 2147483647; return state % n }
    BEGIN {
      split("document style script data font image", kinds, " ")
      split("low normal high", priorities, " ")
      print "file,kind,bytes,cost_ms,revealed_by,needed,priority,early"
      printf "f0,document,%d,%d,,yes,,\n", below(bytes), below(cost)
      for (id = 1; id < files; id++) {
        printf "f%d,%s,%d,%d,", id, kinds[1 + below(6)], below(bytes), below(cost)
        printf "f%d,%s,", below(1 + int(id / 4)), below(4) ? "no" : "yes"
        printf "%s,%s\n", priorities[1 + below(3)], below(8) ? "no" : "yes"
      }
    }' > page.csv
}

check() {
  "$PROGRAM" page.csv --check "$@" > out
  grep -q 'matches the plain version tick for tick' out
}

header=name,share,min_kbps,max_kbps,min_rtt_ms,max_rtt_ms,min_slowdown,max_slowdown

# Tiny files, whose events often fall on the same tick.
printf '%s\n' $header trickle,1,1,40,0,5,0.01,3 flood,1,40,9000,0,30,1,1 > mix.csv
for seed in $(seq 1 30); do
  make_page "$seed" "$seed" 120 6
  check --connections mix.csv --visitors 101 --seed "$seed" --min-gain 1
done

# The largest files, on the fastest links.
printf '%s\n' $header backbone,1,5000000,1000000000,0,9,1,2 > mix.csv
make_page 7 10 100000000 20
check --connections mix.csv --visitors 1000 --min-gain 1

# Ordinary files, on the built-in mix.
make_page 8 15 40000 30
check --visitors 2000

make_page 9 150 40000 30
check --visitors 50 --min-gain 200
"$PROGRAM" page.csv > out
grep -q 'Recommended changes' out
