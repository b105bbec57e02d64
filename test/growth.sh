#!/bin/sh
# Each of these plans takes $PROGRAM about a second, unless it checks every line against every other.
set -eu

# Many families, and many outages.
awk 'BEGIN {
  print "until 2030-01-01\narchive after 1 year\noffsite after 2 years"
  for (i = 0; i < 150000; i++) {
    print "outage archive from 2009-01-01 through 2009-01-02"
    print "contract c" i " signed 2010-01-01 keep 3 years"
  }
}' > plan
timeout 30 "$PROGRAM" plan > register
[ "$(grep -c 'destroyed, certified on' register)" = 150000 ]

# One family, with many amendments and many holds that were released long ago.
awk 'BEGIN {
  print "until 2030-01-01\narchive after 1 year\noffsite after 2 years"
  print "contract c signed 2010-01-01 keep 30 years"
  for (i = 0; i < 150000; i++) {
    print "amendment a" i " signed 2010-01-01 keep 3 years"
    print "hold h" i " placed 2010-01-01 released 2010-02-01"
  }
}' > plan
timeout 30 "$PROGRAM" plan > register
[ "$(grep -c 'kept for retention of c through' register)" = 150000 ]
