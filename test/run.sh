#!/bin/sh
# Plans the examples with the built program, $PROGRAM. It runs in an empty folder.
set -eu
examples=$(dirname "$0")/../examples

# Runs a command, saves what it prints in the files out and err, and checks its exit code.
expect_exit() {
  expected_code=$1
  shift
  code=0
  "$@" > out 2> err || code=$?
  if [ "$code" != "$expected_code" ]; then
    echo "$*: expected exit code $expected_code, but got $code: $(cat err)"
    exit 1
  fi
}

expect_text() {
  grep -qF -- "$2" "$1" || { echo "expected '$2' in $1, but got: $(cat "$1")"; exit 1; }
}

expect_exit 0 "$PROGRAM" "$examples/saturday.kitchen" \
  "$examples/pie.recipe" "$examples/carrots.recipe" "$examples/soup.recipe"
expect_text out 'Plan for the van at 11:30: 3 dishes.'

expect_exit 1 "$PROGRAM" "$examples/saturday.kitchen" "$examples"/*.recipe
expect_text out 'INCOMPLETE plan for the van at 11:30: 3 of 4 dishes.'

expect_exit 2 "$PROGRAM" "$examples/saturday.kitchen" missing
expect_text err 'no such file or folder'
