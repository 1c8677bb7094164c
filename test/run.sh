#!/bin/sh
# Tests the output and exit codes of the built program, $PROGRAM. It runs in an empty folder.
set -eu
. "$(dirname "$0")/helpers.sh"

# Runs a command, saves what it prints in the files out and err, and checks its exit code.
expect_exit() {
  expected_code=$1
  shift
  code=0
  "$@" > out 2> err || code=$?
  if [ "$code" != "$expected_code" ]; then
    echo "$*: expected exit code $expected_code, but got $code: $(cat err)"
    exit 1
  fi
}

expect_text() {
  grep -qF -- "$2" "$1" || { echo "expected '$2' in $1, but got: $(cat "$1")"; exit 1; }
}

cat > page.csv <<END
file,kind,bytes,cost_ms,revealed_by,needed
index.html,document,9000,10,,yes
site.css,style,4000,5,index.html,yes
app.js,script,20000,30,index.html,yes
ads.js,script,30000,40,index.html,no
hero.jpg,image,12000,8,app.js,yes
END

expect_exit 0 "$PROGRAM" page.csv
expect_text out '5,000 visitors'
expect_text out 'hero.jpg: fetch early'
diff /dev/null err

# The work is spread over the cores, which mustn't change the answer.
mv out first
expect_exit 0 "$PROGRAM" page.csv
diff first out

expect_exit 2 "$PROGRAM" missing
expect_text err 'no such file or folder'

expect_exit 0 "$PROGRAM" --help
expect_text out usage

if [ -w /dev/full ]; then
  expect_exit 3 sh -c '"$PROGRAM" page.csv > /dev/full'
  expect_text err 'the output is incomplete'
fi

# A page can be saved over itself, and then has nothing left to change.
cp page.csv saved.csv
expect_exit 0 "$PROGRAM" saved.csv --save saved.csv
diff first out
expect_exit 0 "$PROGRAM" saved.csv
expect_text out 'No change is recommended'

mkdir folder
for path in missing/new.csv folder page.csv/new.csv; do
  expect_exit 3 "$PROGRAM" page.csv --save "$path"
  expect_text err "$path"
  diff first out
done

# Saving doesn't depend on the report's being read, and nor does saying that it failed.
if [ -w /dev/full ]; then
  expect_exit 3 sh -c '"$PROGRAM" page.csv --save new.csv > /dev/full'
  diff saved.csv new.csv
  expect_exit 3 sh -c '"$PROGRAM" page.csv --save missing/new.csv > /dev/full'
  expect_text err missing/new.csv
  expect_text err 'the output is incomplete'
fi

# run_while COMMAND OPTIONS...
# The mix is read after the page, so a pipe in its place holds the run up until COMMAND is done.
run_while() {
  meanwhile=$1
  shift
  rm -f pipe
  mkfifo pipe
  timeout 60 sh -c "exec 3> pipe; $meanwhile; cat mix.csv >&3" &
  "$PROGRAM" "$@" --connections pipe
}

make_mix phone,1,400,900,200,200,4,4
"$PROGRAM" page.csv --connections mix.csv --save shipped.csv > report

# A row that's added during the run isn't saved over.
cp page.csv mine.csv
add_row='echo new.js,script,1000,5,index.html,yes >> mine.csv'
expect_exit 3 run_while "$add_row" mine.csv --save mine.csv
expect_text err 'mine.csv: it changed during the run'
expect_text mine.csv new.js
diff report out

# Nor is it if the page only comes to be at the path during the run.
for move in 'mv mine.csv later.csv' 'ln mine.csv later.csv' 'ln -s mine.csv later.csv'; do
  rm -f later.csv
  cp page.csv mine.csv
  expect_exit 3 run_while "$add_row; $move" mine.csv --save later.csv
  expect_text err 'later.csv: it changed during the run'
  expect_text later.csv new.js
done

# Or if it's read as standard input.
cp page.csv mine.csv
expect_exit 3 run_while "$add_row" /dev/stdin --save mine.csv < mine.csv
expect_text mine.csv new.js

# A page that's gone stays gone, whatever took its place.
for removal in 'rm -r folder' 'rm folder/mine.csv; mkfifo folder/mine.csv'; do
  mkdir -p folder
  cp page.csv folder/mine.csv
  expect_exit 3 run_while "$removal" folder/mine.csv --save folder/mine.csv
  expect_text err 'folder/mine.csv: it changed during the run'
  test ! -f folder/mine.csv
done

# One that was only touched is saved.
cp page.csv mine.csv
expect_exit 0 run_while 'touch -t 200101010000 mine.csv' mine.csv --save mine.csv
diff shipped.csv mine.csv

# A pipe has nothing to compare, and standard output replaces nothing.
cat page.csv | "$PROGRAM" /dev/stdin --connections mix.csv --save /dev/stdout > out
cat shipped.csv report | diff - out
cp page.csv mine.csv
"$PROGRAM" mine.csv --connections mix.csv --save /dev/stdout >> mine.csv
cat page.csv shipped.csv report | diff - mine.csv

# The mix isn't replaced if it's read as standard input, but from a pipe it's no file.
cp mix.csv measured.csv
expect_exit 2 "$PROGRAM" page.csv --connections /dev/stdin --save measured.csv < measured.csv
expect_text err measured.csv
diff mix.csv measured.csv
cat mix.csv | "$PROGRAM" page.csv --connections /dev/stdin --save /dev/stdout > out
cat shipped.csv report | diff - out
