#!/bin/sh
# Tests the output and exit codes of the built program, $PROGRAM. It runs in an empty folder.
set -eu

# Runs a command, saves what it prints in the files out and err, and checks its exit code.
expect_exit() {
  expected_code=$1
  shift
  code=0
  "$@" > out 2> err || code=$?
  if [ "$code" != "$expected_code" ]; then
    echo "$*: expected exit code $expected_code, but got $code: $(cat err)"
    exit 1
  fi
}

expect_text() {
  grep -qF -- "$2" "$1" || { echo "expected '$2' in $1, but got: $(cat "$1")"; exit 1; }
}

mkdir -p site/records
printf 'name,groups,page_size,threshold,growth\nORDERS,1,512,2000,0\n' > site/catalog.csv
printf 'key,length,accesses\na,50,100\nabc,1008,1\n' > site/records/ORDERS.csv
expect_exit 0 "$PROGRAM" simulate site ORDERS --threshold 500
expect_text out 'The copies match the predictions'

# A named pipe is refused, and isn't waited for.
rm site/records/ORDERS.csv
mkfifo site/records/ORDERS.csv
expect_exit 2 timeout 20 "$PROGRAM" plan site --window 1h --disk 1G
expect_text err "it's a pipe"

expect_exit 2 "$PROGRAM" simulate missing ORDERS
expect_text err 'no such file or folder'

expect_exit 0 "$PROGRAM" --help
expect_text out usage
expect_text out '--changeover TIME'
