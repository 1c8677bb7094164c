# Shared by the scripts that run generated pages through $PROGRAM.

# make_page SEED FILES MOST_BYTES MOST_COST
make_page() {
  awk -v state="$1" -v files="$2" -v bytes="$3" -v cost="$4" '
    function below(n) { state = state * 48271 % 2147483647; return state % n }
    BEGIN {
      split("document style script data font image", kinds, " ")
      split("low normal high", priorities, " ")
      print "file,kind,bytes,cost_ms,revealed_by,needed,priority,early"
      printf "f0,document,%d,%d,,yes,,\n", below(bytes), below(cost)
      for (id = 1; id < files; id++) {
        printf "f%d,%s,%d,%d,", id, kinds[1 + below(6)], below(bytes), below(cost)
        printf "f%d,%s,", below(1 + int(id / 4)), below(4) ? "no" : "yes"
        printf "%s,%s\n", priorities[1 + below(3)], below(8) ? "no" : "yes"
      }
    }' > page.csv
}

check() {
  "$PROGRAM" page.csv --check "$@" > out
  grep -q 'matches the plain version tick for tick' out
}

header=name,share,min_kbps,max_kbps,min_rtt_ms,max_rtt_ms,min_slowdown,max_slowdown
