#!/bin/sh
# This plan has 150,000 of each kind of line that can be repeated. A run of $PROGRAM takes a second
# or two, and would take minutes if it went through one kind for each line of any kind.
set -eu

awk 'BEGIN {
  print "until 2030-01-01\narchive after 1 year\noffsite after 2 years"
  split("working archive offsite", sites)
  for (i = 0; i < 150000; i++) {
    day = sprintf("%d-%02d-%02d", 1500 + i % 499, 1 + i % 12, 1 + i % 23)
    print "outage " sites[1 + i % 3] " from " day " through " day
    print "contract c" i " signed 2010-01-01 keep 3 years"
  }
  for (i = 0; i < 150000; i++) {
    print "amendment a" i " signed 2010-01-01 keep 3 years"
    print "hold h" i " placed 2010-01-01 released 2010-02-01"
  }
}' > plan

# On the given date, all 300,000 documents have the given status.
expect_status() {
  timeout 30 "$PROGRAM" plan --until "$1" > register || { echo "$1: exit code $?"; exit 1; }
  count=$(grep -c "$2" register) || true
  [ "$count" = 300000 ] || { echo "$1: $count rows have '$2'"; exit 1; }
}

expect_status 2013-01-01 'offsite  *kept for retention through 2013-01-01$'
expect_status 2013-01-02 'offsite  *awaiting the disposal order$'
expect_status 2030-01-01 'none  *destroyed, certified on 2013-01-06$'
