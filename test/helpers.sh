# Shared by the scripts that run $PROGRAM. They make page.csv and mix.csv in the working folder.

# make_mix ROWS...
make_mix() {
  printf '%s\n' name,share,min_kbps,max_kbps,min_rtt_ms,max_rtt_ms,min_slowdown,max_slowdown "$@" \
    > mix.csv
}

# The slowest tenth is slow for three different reasons, so a change often helps only part of it.
make_varied_mix() {
  make_mix narrow,1,3000,9000,2,10,0.5,1 far,1,30000,90000,40,160,0.5,1 weak,1,30000,90000,2,10,3,9
}

# Five files, of which hero.jpg is discovered late.
make_small_page() {
  cat > page.csv <<END
file,kind,bytes,cost_ms,revealed_by,needed
index.html,document,9000,10,,yes
site.css,style,4000,5,index.html,yes
app.js,script,20000,30,index.html,yes
ads.js,script,30000,40,index.html,no
hero.jpg,image,12000,8,app.js,yes
END
}

# make_page SEED FILES MOST_BYTES MOST_COST
make_page() {
  awk -v state="$1" -v files="$2" -v bytes="$3" -v cost="$4" '
    function below(n) { state = state * 48271 % 2147483647; return state % n }
    BEGIN {
      split("document style script data font image", kinds, " ")
      split("low normal high", priorities, " ")
      print "file,kind,bytes,cost_ms,revealed_by,needed,priority,early"
      printf "f0,document,%d,%d,,yes,,\n", below(bytes), below(cost)
      for (id = 1; id < files; id++) {
        printf "f%d,%s,%d,%d,", id, kinds[1 + below(6)], below(bytes), below(cost)
        printf "f%d,%s,", below(1 + int(id / 4)), below(4) ? "no" : "yes"
        printf "%s,%s\n", priorities[1 + below(3)], below(8) ? "no" : "yes"
      }
    }' > page.csv
}

# make_marketplace SEED FILES BYTES NEEDED_PERCENT
# Half of the files are images, a third are scripts, and the document reveals a quarter. Whatever
# leads to a needed file is needed too, so more end up needed than the percentage says.
make_marketplace() {
  awk -v state="$1" -v files="$2" -v bytes="$3" -v needed="$4" '
    function below(n) { state = state * 48271 % 2147483647; return state % n }
    BEGIN {
      split("data style font", others, " ")
      for (id = 0; id < files; id++) {
        size[id] = id && below(50) == 0 ? 100000 + below(300000) : 2000 * 25 ^ (below(1000) / 1000)
        total += size[id]
      }
      print "file,kind,bytes,cost_ms,revealed_by,needed,priority,early"
      print "f0,document,40000,20,,yes,high,"
      for (id = 1; id < files; id++) {
        die = below(6)
        kind = die < 3 ? "image" : die < 5 ? "script" : others[1 + below(3)]
        kb = size[id] * bytes / total / 1000
        parent = parent_count && below(4) ? parents[below(parent_count)] : 0
        depth[id] = depth[parent] + 1
        if (kind != "image" && kind != "font" && depth[id] < 5) parents[parent_count++] = id
        printf "f%d,%s,%d,%d,f%d,", id, kind, 1000 * kb, kind == "script" ? kb : 1 + kb / 5, parent
        printf "%s,", below(100) < needed ? "yes" : "no"
        printf "%s,no\n", kind == "image" ? "low" : kind == "style" || kind == "font" ? "high" : "normal"
      }
    }' > page.csv
}

# make_early N
# Makes the file on every Nth line an early fetch.
make_early() {
  awk -F, -v OFS=, -v nth="$1" 'NR % nth == 0 { $8 = "yes" } { print }' page.csv > early.csv
  mv early.csv page.csv
}

# Limits what may change about three of every eight files.
restrict_page() {
  awk 'BEGIN { split("priority early nothing", words, " ") }
    { print $0 "," (NR == 1 ? "may_change" : words[NR % 8]) }' page.csv > restricted.csv
  mv restricted.csv page.csv
}

# Runs a command, saves what it prints in the files out and err, and checks its exit code.
expect_exit() {
  expected_code=$1
  shift
  code=0
  "$@" > out 2> err || code=$?
  if [ "$code" != "$expected_code" ]; then
    echo "$*: expected exit code $expected_code, but got $code: $(cat err)"
    exit 1
  fi
}

expect_text() {
  grep -qF -- "$2" "$1" || { echo "expected '$2' in $1, but got: $(cat "$1")"; exit 1; }
}

# check OPTIONS...
# The page has to pass --check. Its report is left in out.
check() {
  "$PROGRAM" page.csv --check "$@" > out
  grep -q 'matches the plain version tick for tick' out
}

# check_saved OPTIONS...
# Today's times for saved.csv have to be the changed ones of the report in out.
check_saved() {
  changed=$(awk '$1 == "changed" { $1 = ""; print }' out)
  "$PROGRAM" saved.csv "$@" > again
  test "$(awk '$1 == "today" { $1 = ""; print }' again)" = "$changed"
}

# check_trim MS OPTIONS...
# Files have to be left out, at a cost of at most MS, and saved.csv has to be the plan that remains.
check_trim() {
  allowance=$1
  shift
  check --trim "$allowance" --save saved.csv "$@"
  last=$(tr -d , < out | awk '/^What to ship/ { print average } NF { average = $2 }')
  shorter=$(tr -d , < out | awk '$1 == "Left" { print $NF + 0 }')
  test "$shorter" -le $((last + allowance))
  check_saved "$@"
}

# check_lanes TINY_PAGES TINY_VISITORS LARGEST_VISITORS ORDINARY_VISITORS
# Compares the lanes with the plain version, for files of three sizes.
check_lanes() {
  # Tiny files, whose events often fall on the same tick.
  make_mix trickle,1,1,40,0,5,0.01,3 flood,1,40,9000,0,30,1,1
  for seed in $(seq 1 "$1"); do
    make_page "$seed" "$seed" 120 6
    check --connections mix.csv --visitors "$2" --seed "$seed" --min-gain 1
  done

  # The largest files, on the fastest links.
  make_mix backbone,1,5000000,1000000000,0,9,1,2
  make_page 7 10 100000000 20
  check --connections mix.csv --visitors "$3" --min-gain 1

  # Ordinary files, on the built-in mix.
  make_page 8 15 40000 30
  check --visitors "$4"
}
