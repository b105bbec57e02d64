#!/bin/sh
# Runs large plans with `certify after` through the built program, $PROGRAM.
set -eu

# Offsite is down while 100,000 families are disposed of on a bad network. None was sent there.
awk 'BEGIN {
  print "until 2019-12-31\narchive after 2 years\noffsite after 20 years\ncertify after 30 days"
  print "lose 30%\nduplicate 20%\ndelay 1 to 20 days\noutage offsite from 2013-01-01 through 2019-12-31"
  for (i = 0; i < 100000; i++) {
    print "contract c" i " signed 2010-01-10 keep 3 years"
    print "amendment a" i " signed 2012-01-20 keep 1 year"
  }
}' > plan
timeout 60 "$PROGRAM" plan > register
[ "$(grep -c ' none  *destroyed, certified on .* without a report from .*offsite$' register)" = 200000 ]

# Only the last of 150,000 amendments is left in working, which is down for a thousand years of daily
# retries. That would take hours if the office looked over the family on each of those days.
awk 'BEGIN {
  print "until 3012-12-31\narchive after 1 year\noffsite after 20 years\nretry after 1 day"
  print "certify after 1 day\noutage working from 2013-01-01 through 3012-12-31"
  print "contract c signed 2010-01-01 keep 3 years"
  for (i = 1; i < 150000; i++) print "amendment a" i " signed 2010-01-01 keep 3 years"
  print "amendment last signed 2013-01-01 keep 0 days"
}' > plan
timeout 30 "$PROGRAM" plan > register
grep -q '^  last  *working  *awaiting destruction, which began on 2013-01-03$' register
[ "$(grep -c 'not certified: no report from working$' register)" = 150000 ]

# The longest wait outlasts the calendar.
timeout 30 "$PROGRAM" > register <<PLAN
until 9999-12-31
archive after 1 year
offsite after 2 years
certify after 3652424 days
retry after 1 day
outage offsite from 0000-01-01 through 9999-12-31
contract c signed 0000-01-01 keep 0 days
PLAN
grep -q '^c  *none  *no stored copy, not certified: no report from offsite$' register
