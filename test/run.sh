#!/bin/sh
# Tests the output and exit codes of the built program, $PROGRAM. It runs in an empty folder.
set -eu
examples=$(dirname "$0")/../examples

# Runs the program, saves what it prints in the files out and err, and checks its exit code.
expect_exit() {
  expected_code=$1
  shift
  code=0
  "$PROGRAM" "$@" > out 2> err || code=$?
  if [ "$code" != "$expected_code" ]; then
    echo "$*: expected exit code $expected_code, but got $code: $(cat err)"
    exit 1
  fi
}

expect_exit 0 check "$examples/request.table" "$examples/good.listing"
expect_exit 1 check "$examples/request.table" "$examples/bad.listing"
diff "$examples/bad.report" out

# A pipe can only be read once.
mkfifo pipe
cat "$examples/bad.listing" > pipe &
expect_exit 1 check "$examples/request.table" pipe
wait
diff "$examples/bad.report" out

# Bytecode gets the same warnings as its listing, apart from how places and labels are written.
expect_exit 0 assemble "$examples/bad.listing"
mv out bad.bin
expect_exit 1 check "$examples/request.table" bad.bin
headings() { grep '^[a-z]' "$1" | sed 's/[:+][0-9][0-9]*//g'; }
[ "$(headings out)" = "$(headings "$examples/bad.report")" ]

expect_exit 0 list bad.bin
mv out bad.listing
expect_exit 0 assemble bad.listing
cmp out bad.bin

expect_exit 2 check "$examples/request.table" missing
grep -qF 'no such file or folder' err
