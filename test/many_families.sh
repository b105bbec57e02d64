#!/bin/sh
# Runs plans with many families through the built program.
set -eu
. "$(dirname "$0")/helpers.sh"

# 20,000 families on a bad network. Each has a hold within ten days of its disposal order.
awk 'BEGIN {
  print "until 2060-01-01\narchive after 6 years\noffsite after 7 years"
  print "lose 30%\nduplicate 20%\ndelay 1 to 20 days"
  for (i = 0; i < 20000; i++) {
    print "contract c" i " signed 2010-01-10 keep 3 years"
    print "amendment a" i " signed 2010-01-20 keep through 2017-01-14"
    printf "hold h placed 2017-01-%02d released 2060-01-02\n", 6 + i % 20
  }
}' > plan
run_plan

# A family whose hold was acknowledged is whole and offsite. Every other is certified as gone, or its
# disposal has stopped partway.
awk '
  $1 ~ /^[ca][0-9]+$/ {
    family = substr($1, 2)
    if ($0 ~ / offsite +kept for hold h$/) kept[family]++
    if ($0 ~ / none +destroyed, certified on /) gone[family]++
    if ($0 ~ / none +no stored copy, not certified: purging stopped for late hold h$/) stopped[family]++
    if ($2 != "none" && $0 ~ / kept for late hold h$/) stopped[family]++
  }
  $1 == "h" {
    family = substr($2, 2)
    raced = $3 > "2017-01-15"
    if ($4 == "acknowledged" && kept[family] == 2) { if (raced) won++; else early++ }
    else if ($4 == "TOO" && gone[family] == 2 && raced) lost++
    else if ($4 == "TOO" && stopped[family] == 2 && raced) lost++
    else { print "wrong: " $0; wrong++ }
  }
  END {
    print early + 0 " holds were early, " won + 0 " won and " lost + 0 " lost"
    exit !(!wrong && early == 10000 && won > 1000 && lost > 1000 && won + lost == 10000)
  }
' out > races || fail "$(tail races)"

# Once the holds are released, every disposal is certified.
run_plan --until 2070-01-01
expect_rows 40000 ' none  *destroyed, certified on '

# Offsite is down while 100,000 families are disposed of on a bad network. None was sent there.
awk 'BEGIN {
  print "until 2019-12-31\narchive after 2 years\noffsite after 20 years\ncertify after 30 days"
  print "lose 30%\nduplicate 20%\ndelay 1 to 20 days\noutage offsite from 2013-01-01 through 2019-12-31"
  for (i = 0; i < 100000; i++) {
    print "contract c" i " signed 2010-01-10 keep 3 years"
    print "amendment a" i " signed 2012-01-20 keep 1 year"
  }
}' > plan
run_plan
expect_rows 200000 ' none  *destroyed, certified on .* without a report from .*offsite$'

# 150,000 each of contracts, outages, amendments and holds. A run takes a second or two, and would
# take minutes if it went through one kind of line for each line of any kind.
awk 'BEGIN {
  print "until 2030-01-01\narchive after 1 year\noffsite after 2 years"
  split("working archive offsite", sites)
  for (i = 0; i < 150000; i++) {
    day = sprintf("%d-%02d-%02d", 1500 + i % 499, 1 + i % 12, 1 + i % 23)
    print "outage " sites[1 + i % 3] " from " day " through " day
    print "contract c" i " signed 2010-01-01 keep 3 years"
  }
  for (i = 0; i < 150000; i++) {
    print "amendment a" i " signed 2010-01-01 keep 3 years"
    print "hold h" i " placed 2010-01-01 released 2010-02-01"
  }
}' > plan
run_plan --until 2013-01-01
expect_rows 300000 'offsite  *kept for retention through 2013-01-01$'
run_plan --until 2013-01-02
expect_rows 300000 'offsite  *awaiting the disposal order$'
run_plan --until 2030-01-01
expect_rows 300000 'none  *destroyed, certified on 2013-01-06$'
