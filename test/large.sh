#!/bin/sh
# Runs each command of the built program, $PROGRAM, on 365 sprints and 2,000 items.
set -eu

# The sprints last a day each. Their counts vary, but each finishes 10 items more than it adds, so
# every answer is known. In mixed.csv, the backlog grows in some sprints and shrinks in others.
awk 'BEGIN {
  print "ended,finished,added" > "steady.csv"
  print "ended,finished,added" > "mixed.csv"
  print "milestone,as_of,items_left,reached" > "past.csv"
  print "item,milestone" > "backlog.csv"
  split("31 28 31 30 31 30 31 31 30 31 30 31", days)
  for (month = 1; month <= 12; month++) {
    for (day = 1; day <= days[month]; day++) {
      ended[++n] = sprintf("2026-%02d-%02d", month, day)
      printf("%s,%d,%d\n", ended[n], 10 + n % 31, n % 31) > "steady.csv"
      printf("%s,%d,%d\n", ended[n], 10 + n % 31, n % 26) > "mixed.csv"
      if (n > 15) printf("M%d,%s,150,%s\n", n, ended[n - 15], ended[n]) > "past.csv"
    }
  }
  for (i = 0; i < 2000; i++) printf("Item %d,M%d\n", i, i / 50) > "backlog.csv"
}'

expect_line() {
  tr -s ' ' < out | grep -qF -- "$1" || { echo "expected '$1', but got: $(tail out)"; exit 1; }
}

"$PROGRAM" forecast steady.csv backlog.csv --horizon 200 > out
expect_line 'M39 2000 95% 200 2027-07-19 100.00%'

"$PROGRAM" chances steady.csv backlog.csv --horizon 200 --exact > out
expect_line '10 2027-01-10 1/1 1/1 0/1'

"$PROGRAM" check steady.csv past.csv > out
expect_line '95% 350 0 0 0 100.00%'
expect_line 'Mean error: 0.00 sprints, over 350 forecasts'

# This answer comes from a separate calculation, which carried each backlog size forward.
"$PROGRAM" forecast mixed.csv backlog.csv --horizon 200 > out
expect_line 'M39 2000 95% 182 2027-07-01 95.03%'

"$PROGRAM" forecast mixed.csv backlog.csv --horizon 999999 --memory 32 > out
expect_line 'M39 2000 95% 182 2027-07-01 95.03%'

# The last two sprints of mixed.csv gain 33 items each, and so clear 2,000 in 61 sprints.
"$PROGRAM" forecast mixed.csv backlog.csv --horizon 200 --recent 2 > out
expect_line 'M39 2000 95% 61 2027-03-02 100.00%'

"$PROGRAM" chances steady.csv backlog.csv --horizon 200 --exact --recent 4294967295 > out
expect_line 'Drawn from: the last 365 sprints'
expect_line '10 2027-01-10 1/1 1/1 0/1'

"$PROGRAM" check steady.csv past.csv --recent 300 > out
expect_line 'M314 2026-10-26 299 150'
expect_line 'M365 2026-12-16 300 150'
expect_line '95% 350 0 0 0 100.00%'

# For 200 years, each month has a break from the 1st to the 10th, and a freeze from the 21st to the
# 28th. So sprint 200 ends on 2027-10-27, and its milestone waits two more.
awk 'BEGIN {
  print "kind,from,to,announced"
  for (year = 2226; year >= 2027; year--) {
    for (month = 1; month <= 12; month++) {
      printf("break,%d-%02d-01,%d-%02d-10,2026-01-01\n", year, month, year, month)
      printf("freeze,%d-%02d-21,%d-%02d-28,2026-01-01\n", year, month, year, month)
    }
  }
}' > calendar.csv

"$PROGRAM" forecast steady.csv backlog.csv --horizon 202 --calendar calendar.csv > out
expect_line 'M39 2000 95% 202 2027-10-29 100.00%'

"$PROGRAM" chances steady.csv backlog.csv --horizon 202 --exact --calendar calendar.csv > out
expect_line '18 2027-01-28 1/1 1/1 0/1'
expect_line '19 2027-01-29 1/1 1/1 1/1 0/1'

"$PROGRAM" check steady.csv past.csv --calendar calendar.csv > out
expect_line 'Calendar: 2,400 breaks, 2,400 freezes'
expect_line '95% 350 0 0 0 100.00%'
