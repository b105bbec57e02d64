#!/bin/sh
# This plan has 150,000 of each kind of line that can be repeated. A run of $PROGRAM takes a second
# or two, and would take minutes if it went through one kind for each line of any kind.
set -eu

awk 'BEGIN {
  print "until 2030-01-01\narchive after 1 year\noffsite after 2 years"
  split("working archive offsite", sites)
  for (i = 0; i < 150000; i++) {
    day = sprintf("%d-%02d-%02d", 1500 + i % 499, 1 + i % 12, 1 + i % 23)
    print "outage " sites[1 + i % 3] " from " day " through " day
    print "contract c" i " signed 2010-01-01 keep 3 years"
  }
  for (i = 0; i < 150000; i++) {
    print "amendment a" i " signed 2010-01-01 keep 3 years"
    print "hold h" i " placed 2010-01-01 released 2010-02-01"
  }
}' > plan

# On the given date, all 300,000 documents have the given status.
expect_status() {
  timeout 30 "$PROGRAM" plan --until "$1" > register || { echo "$1: exit code $?"; exit 1; }
  count=$(grep -c "$2" register) || true
  [ "$count" = 300000 ] || { echo "$1: $count rows have '$2'"; exit 1; }
}

expect_status 2013-01-01 'offsite  *kept for retention through 2013-01-01$'
expect_status 2013-01-02 'offsite  *awaiting the disposal order$'
expect_status 2030-01-01 'none  *destroyed, certified on 2013-01-06$'

# An outage keeps a purge unfinished, while 300,000 late holds come and go on different days. The
# last one stays.
awk 'function date(n) { return sprintf("%d-%02d-%02d", 2100 + n / 336, 1 + n / 28 % 12, 1 + n % 28) }
BEGIN {
  print "until 9999-12-31\narchive after 1 year\noffsite after 20 years\nretry after 1 day"
  print "outage working from 2013-01-01 through 9999-12-31"
  print "contract c signed 2010-01-01 keep 3 years\namendment a signed 2013-01-01 keep 0 days"
  for (i = 0; i < 300000; i++) print "hold h" i " placed " date(3 * i) " released " date(3 * i + 1)
  print "hold last placed 9000-01-01"
}' > plan
timeout 30 "$PROGRAM" plan > register
grep -q '^  a  *working  *kept for late hold last$' register
