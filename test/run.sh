#!/bin/sh
# Tests the output and exit codes of the built program, $PROGRAM. It runs in an empty folder.
set -eu
. "$(dirname "$0")/helpers.sh"

make_small_page

expect_exit 0 "$PROGRAM" page.csv
expect_text out '5,000 visitors'
expect_text out 'hero.jpg: fetch early'
diff /dev/null err

# The work is spread over the cores, which mustn't change the answer.
mv out first
expect_exit 0 "$PROGRAM" page.csv
diff first out

expect_exit 2 "$PROGRAM" missing
expect_text err 'no such file or folder'

expect_exit 0 "$PROGRAM" --help
expect_text out usage

if [ -w /dev/full ]; then
  expect_exit 3 sh -c '"$PROGRAM" page.csv > /dev/full'
  expect_text err 'the output is incomplete'
fi
