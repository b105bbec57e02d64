#!/bin/sh
# Runs single families with many amendments or holds through the built program.
set -eu
. "$(dirname "$0")/helpers.sh"

# An outage keeps a purge unfinished, while 300,000 late holds come and go on different days. The
# last one stays.
awk 'function date(n) { return sprintf("%d-%02d-%02d", 2100 + n / 336, 1 + n / 28 % 12, 1 + n % 28) }
BEGIN {
  print "until 9999-12-31\narchive after 1 year\noffsite after 20 years\nretry after 1 day"
  print "outage working from 2013-01-01 through 9999-12-31"
  print "contract c signed 2010-01-01 keep 3 years\namendment a signed 2013-01-01 keep 0 days"
  for (i = 0; i < 300000; i++) print "hold h" i " placed " date(3 * i) " released " date(3 * i + 1)
  print "hold last placed 9000-01-01"
}' > plan
run_plan
expect_rows 1 '^  a  *working  *kept for late hold last$'

# 100,000 amendments are paused through a year's outage under a hold that races the disposal order.
awk 'BEGIN {
  print "until 2013-12-31\narchive after 1 year\noffsite after 20 years"
  print "outage archive from 2013-01-01 through 2013-12-31"
  print "contract c signed 2010-01-01 keep 3 years\nhold h placed 2013-01-03"
  for (i = 0; i < 100000; i++) print "amendment a" i " signed 2012-02-01 keep 0 days"
}' > plan
run_plan
expect_rows 100000 ' working  *kept for hold h (not yet acknowledged)$'
run_plan --until 2014-02-01
expect_rows 100001 ' archive  *kept for hold h$'

# Only the last of 150,000 amendments is left in working, which is down for a thousand years of daily
# retries. That would take hours if the office looked over the family on each of those days.
awk 'BEGIN {
  print "until 3012-12-31\narchive after 1 year\noffsite after 20 years\nretry after 1 day"
  print "certify after 1 day\noutage working from 2013-01-01 through 3012-12-31"
  print "contract c signed 2010-01-01 keep 3 years"
  for (i = 1; i < 150000; i++) print "amendment a" i " signed 2010-01-01 keep 3 years"
  print "amendment last signed 2013-01-01 keep 0 days"
}' > plan
run_plan
expect_rows 1 '^  last  *working  *awaiting destruction, which began on 2013-01-03$'
expect_rows 150000 'not certified: no report from working$'
