#!/bin/sh
# Tests the output and exit codes of the built program, $PROGRAM. It runs in an empty folder.
set -eu

# Runs a command, saves what it prints in the files out and err, and checks its exit code.
expect_exit() {
  expected_code=$1
  shift
  code=0
  "$@" > out 2> err || code=$?
  if [ "$code" != "$expected_code" ]; then
    echo "$*: expected exit code $expected_code, but got $code: $(cat err)"
    exit 1
  fi
}

expect_text() {
  grep -qF -- "$2" "$1" || { echo "expected '$2' in $1, but got: $(cat "$1")"; exit 1; }
}

printf 'ended,finished,added\n2026-01-09,3,1\n2026-01-23,4,4\n' > sprints.csv
printf 'item,milestone\na,\nb,Pilot\n' > backlog.csv

expect_exit 0 "$PROGRAM" forecast sprints.csv backlog.csv
expect_text out '85%        3  2026-03-06  87.50%'

printf 'kind,from,to,announced\nbreak,2026-02-02,2026-02-08,\n' > calendar.csv
expect_exit 0 "$PROGRAM" forecast sprints.csv backlog.csv --calendar calendar.csv
expect_text out '85%        3  2026-03-13  87.50%'

printf 'kind,from,to,announced\nfreeze,2026-03-13,2026-03-13,\n' > bank.csv
expect_exit 0 "$PROGRAM" forecast sprints.csv backlog.csv --calendar bank.csv --calendar calendar.csv
expect_text out '85%        4  2026-03-27  93.75%'

expect_exit 2 "$PROGRAM" forecast sprints.csv missing.csv
expect_text err 'no such file or folder'

if [ -w /dev/full ]; then
  expect_exit 3 sh -c '"$PROGRAM" forecast sprints.csv backlog.csv > /dev/full'
  expect_text err 'the output is incomplete'
fi

# A huge gain and a huge loss need hardly any memory.
printf 'ended,finished,added\n2026-11-20,4000000000,0\n2026-12-04,0,4000000000\n' > huge.csv
expect_exit 0 "$PROGRAM" forecast huge.csv backlog.csv --memory 16
expect_text out 'no promise  84.50%'

# Many unrelated huge counts lead to more backlog sizes than fit, which is refused.
awk 'BEGIN {
  print "ended,finished,added"
  for (n = 1; n <= 30; n++) {
    printf("2026-01-%02d,%d,%d\n", n, n ^ 9 % 2000000011, n ^ 8 % 1999999973)
  }
}' > wild.csv
expect_exit 2 "$PROGRAM" forecast wild.csv backlog.csv --memory 16
expect_text err "odds: there isn't enough memory: shorten --horizon, or raise --memory"
[ ! -s out ] || { echo "a refusal printed a report: $(cat out)"; exit 1; }
expect_exit 0 "$PROGRAM" forecast wild.csv backlog.csv --memory 16 --horizon 3

# So is a file with no end, under the usual limit.
expect_exit 2 "$PROGRAM" forecast /dev/zero backlog.csv
expect_text err "there isn't enough memory"

expect_exit 0 "$PROGRAM" --help
expect_text out usage
