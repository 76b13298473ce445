#!/bin/sh
# Tests the output and exit codes of the built program, $PROGRAM. It runs in an empty folder.
set -eu

# Runs a command, saves what it prints in the files out and err, and checks its exit code.
expect_exit() {
  expected_code=$1
  shift
  code=0
  "$@" > out 2> err || code=$?
  if [ "$code" != "$expected_code" ]; then
    echo "$*: expected exit code $expected_code, but got $code: $(cat err)"
    exit 1
  fi
}

expect_text() {
  grep -qF -- "$2" "$1" || { echo "expected '$2' in $1, but got: $(cat "$1")"; exit 1; }
}

mkdir -p tree/raw tree/tables
truncate -s 5M tree/raw/beam
touch tree/tables/1 tree/tables/2 tree/tables/3 tree/tables/4 tree/tables/5 tree/tables/6

expect_exit 0 "$PROGRAM" survey tree --nodes 2 --out plan
tr ' ' '\t' > expected <<END
share from to cost entries bytes
1 . ./tables 8388608 3 5242880
2 ./tables end 7340032 7 0
END
diff expected plan

expect_exit 2 "$PROGRAM" survey missing --nodes 2
expect_text err 'no such file or folder'

expect_exit 0 "$PROGRAM" --help
expect_text out usage
