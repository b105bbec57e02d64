#!/bin/sh
# Runs plans with many matters through the built program.
set -eu
. "$(dirname "$0")/helpers.sh"

# 100,000 families, and 1,000 matters of 100 each. Half name a party, and half name each contract.
awk 'BEGIN {
  print "until 2030-01-01\narchive after 1 year\noffsite after 2 years"
  print "lose 20%\nduplicate 10%\ndelay 1 to 9 days"
  for (m = 0; m < 1000; m++) {
    print "matter m" m " placed 2012-01-01"
    if (m % 2) print "covers party p" m
    else for (i = m; i < 100000; i += 1000) print "covers contract c" i
  }
  for (i = 0; i < 100000; i++) {
    print "contract c" i " signed 2010-01-01 keep 3 years\nparty p" i % 1000
    print "amendment a" i " signed 2011-01-01 keep 3 years"
  }
}' > plan
run_plan
expect_rows 1000 '^m[0-9]*  *100  *200  *0  *0  *0  *0  *secure$'
run_plan --matter m999
expect_rows 200 '[ac][0-9]*999  *offsite  *2012-01-01  secured on '

# One party is in every family, and is covered 100,000 times over. The last family has 100,000
# parties, and each has a matter of its own.
awk 'BEGIN {
  print "until 2030-01-01\narchive after 1 year\noffsite after 2 years"
  for (i = 0; i < 100000; i++) print "contract c" i " signed 2010-01-01 keep 3 years\nparty bank"
  for (i = 0; i < 100000; i++) print "party p" i
  for (i = 0; i < 100000; i++) print "matter m" i " placed 2020-01-01\ncovers party p" i
  print "matter all placed 2020-01-01"
  for (i = 0; i < 100000; i++) print "covers party bank from " 2021 + i % 5000 "-01-01"
}' > plan
run_plan
expect_rows 100000 '^m[0-9]*  *1  *0  *0  *0  *1  *0  *nothing held$'
run_plan --matter all
expect_rows 100000 '^c[0-9]*  *none  *2021-01-01  gone on 2013-01-03, before the hold$'
