#!/bin/sh
# Tests --save on real files, links and pipes: what it writes, how it fails and what it won't replace.
set -eu
. "$(dirname "$0")/helpers.sh"

make_small_page
"$PROGRAM" page.csv > first

# A page can be saved over itself, and then has nothing left to change.
cp page.csv saved.csv
expect_exit 0 "$PROGRAM" saved.csv --save saved.csv
diff first out
expect_exit 0 "$PROGRAM" saved.csv
expect_text out 'No change is recommended'

mkdir folder
for path in missing/new.csv folder page.csv/new.csv; do
  expect_exit 3 "$PROGRAM" page.csv --save "$path"
  expect_text err "$path"
  diff first out
done

# Saving doesn't depend on the report's being read, and nor does saying that it failed.
if [ -w /dev/full ]; then
  expect_exit 3 sh -c '"$PROGRAM" page.csv --save new.csv > /dev/full'
  diff saved.csv new.csv
  expect_exit 3 sh -c '"$PROGRAM" page.csv --save missing/new.csv > /dev/full'
  expect_text err missing/new.csv
  expect_text err 'the output is incomplete'
fi

# run_while COMMAND OPTIONS...
# The mix is read after the page, so a pipe in its place holds the run up until COMMAND is done.
run_while() {
  meanwhile=$1
  shift
  rm -f pipe
  mkfifo pipe
  timeout 60 sh -c "exec 3> pipe; $meanwhile; cat mix.csv >&3" &
  "$PROGRAM" "$@" --connections pipe
}

make_mix phone,1,400,900,200,200,4,4
"$PROGRAM" page.csv --connections mix.csv --save shipped.csv > report

# A row that's added during the run isn't saved over.
cp page.csv mine.csv
add_row='echo new.js,script,1000,5,index.html,yes >> mine.csv'
expect_exit 3 run_while "$add_row" mine.csv --save mine.csv
expect_text err 'mine.csv: it changed during the run'
expect_text mine.csv new.js
diff report out

# Nor is it if the page only comes to be at the path during the run.
for move in 'mv mine.csv later.csv' 'ln mine.csv later.csv' 'ln -s mine.csv later.csv'; do
  rm -f later.csv
  cp page.csv mine.csv
  expect_exit 3 run_while "$add_row; $move" mine.csv --save later.csv
  expect_text err 'later.csv: it changed during the run'
  expect_text later.csv new.js
done

# Or if it's read as standard input.
cp page.csv mine.csv
expect_exit 3 run_while "$add_row" /dev/stdin --save mine.csv < mine.csv
expect_text mine.csv new.js

# A page that's gone stays gone, whatever took its place.
for removal in 'rm -r folder' 'rm folder/mine.csv; mkfifo folder/mine.csv'; do
  mkdir -p folder
  cp page.csv folder/mine.csv
  expect_exit 3 run_while "$removal" folder/mine.csv --save folder/mine.csv
  expect_text err 'folder/mine.csv: it changed during the run'
  test ! -f folder/mine.csv
done

# One that was only touched is saved.
cp page.csv mine.csv
expect_exit 0 run_while 'touch -t 200101010000 mine.csv' mine.csv --save mine.csv
diff shipped.csv mine.csv

# A pipe has nothing to compare, and standard output replaces nothing.
cat page.csv | "$PROGRAM" /dev/stdin --connections mix.csv --save /dev/stdout > out
cat shipped.csv report | diff - out
cp page.csv mine.csv
"$PROGRAM" mine.csv --connections mix.csv --save /dev/stdout >> mine.csv
cat page.csv shipped.csv report | diff - mine.csv

# The mix isn't replaced if it's read as standard input, but from a pipe it's no file.
cp mix.csv measured.csv
expect_exit 2 "$PROGRAM" page.csv --connections /dev/stdin --save measured.csv < measured.csv
expect_text err measured.csv
diff mix.csv measured.csv
cat mix.csv | "$PROGRAM" page.csv --connections /dev/stdin --save /dev/stdout > out
cat shipped.csv report | diff - out

# A closed pipe ends the program quietly once the page is saved, but doesn't hide a failed save.
rm -f pipe new.csv
mkfifo pipe
exec 4<> pipe 5> pipe 4<&-
expect_exit 141 sh -c 'exec "$PROGRAM" page.csv --save new.csv >&5'
diff saved.csv new.csv
diff /dev/null err
expect_exit 3 sh -c 'exec "$PROGRAM" page.csv --save missing/new.csv >&5'
expect_text err 'missing/new.csv: no such file or folder, and the output is incomplete'
