#!/bin/sh
# Runs large and long plans through the built program, $PROGRAM.
set -eu

# 20,000 families on a bad network. Each has a hold within ten days of its disposal order.
awk 'BEGIN {
  print "until 2060-01-01\narchive after 6 years\noffsite after 7 years"
  print "lose 30%\nduplicate 20%\ndelay 1 to 20 days"
  for (i = 0; i < 20000; i++) {
    print "contract c" i " signed 2010-01-10 keep 3 years"
    print "amendment a" i " signed 2010-01-20 keep through 2017-01-14"
    printf "hold h placed 2017-01-%02d released 2060-01-02\n", 6 + i % 20
  }
}' > plan
"$PROGRAM" plan > register

# A family whose hold was acknowledged is whole and offsite. Every other is certified as gone, or its
# disposal has stopped partway.
awk '
  $1 ~ /^[ca][0-9]+$/ {
    family = substr($1, 2)
    if ($0 ~ / offsite +kept for hold h$/) kept[family]++
    if ($0 ~ / none +destroyed, certified on /) gone[family]++
    if ($0 ~ / none +no stored copy, not certified: purging stopped for late hold h$/) stopped[family]++
    if ($2 != "none" && $0 ~ / kept for late hold h$/) stopped[family]++
  }
  $1 == "h" {
    family = substr($2, 2)
    raced = $3 > "2017-01-15"
    if ($4 == "acknowledged" && kept[family] == 2) { if (raced) won++; else early++ }
    else if ($4 == "TOO" && gone[family] == 2 && raced) lost++
    else if ($4 == "TOO" && stopped[family] == 2 && raced) lost++
    else { print "wrong: " $0; wrong++ }
  }
  END { exit !(!wrong && early == 10000 && won > 1000 && lost > 1000 && won + lost == 10000) }
' register

# Once the holds are released, every disposal is certified.
"$PROGRAM" plan --until 2070-01-01 > register
[ "$(grep -c ' none  *destroyed, certified on ' register)" = 40000 ]

# The whole calendar, with a retry every day and no message ever arriving.
"$PROGRAM" > register <<PLAN
until 9999-12-31
archive after 0 days
offsite after 0 days
lose 100%
retry after 1 day
contract c signed 0000-01-01 keep 0 days
PLAN
grep -q '^c  *working  *awaiting the disposal order$' register

# 100,000 amendments wait out a year's outage under a hold that races the disposal order.
awk 'BEGIN {
  print "until 2013-12-31\narchive after 1 year\noffsite after 20 years"
  print "outage archive from 2013-01-01 through 2013-12-31"
  print "contract c signed 2010-01-01 keep 3 years\nhold h placed 2013-01-03"
  for (i = 0; i < 100000; i++) print "amendment a" i " signed 2012-02-01 keep 0 days"
}' > plan
timeout 30 "$PROGRAM" plan > register
[ "$(grep -c ' working  *kept for hold h (not yet acknowledged)$' register)" = 100000 ]
timeout 30 "$PROGRAM" plan --until 2014-02-01 > register
[ "$(grep -c ' archive  *kept for hold h$' register)" = 100001 ]
