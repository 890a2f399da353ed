#!/bin/sh
# Tests the output and exit codes of the built program, $PROGRAM. It runs in an empty folder.
set -eu
examples=$(dirname "$0")/../examples

# Runs the program, saves what it prints in the files out and err, and checks its exit code.
expect_exit() {
  expected_code=$1
  shift
  code=0
  "$PROGRAM" "$@" > out 2> err || code=$?
  if [ "$code" != "$expected_code" ]; then
    echo "$*: expected exit code $expected_code, but got $code: $(cat err)"
    exit 1
  fi
}

expect_exit 0 check "$examples/request.table" "$examples/good.listing"
expect_exit 1 check "$examples/request.table" "$examples/bad.listing"
diff "$examples/bad.report" out

expect_exit 2 check "$examples/request.table" missing
grep -qF 'no such file or folder' err
