#!/bin/sh
# Runs plans with many parties, and very long names, through the built program.
set -eu
. "$(dirname "$0")/helpers.sh"

# The plan is refused at the first of these lines, for a look-alike of the party on the second.
expect_look_alike() {
  expect_exit 1 "$PROGRAM" plan
  expect_rows 1 "^holds: line $1: the party " err
  expect_rows 1 " on line $2, but is typed differently$" err
}

# Of 500,001 parties, only the last looks like another, which is the first.
awk 'BEGIN {
  print "until 2030-01-01\narchive after 1 year\noffsite after 2 years"
  for (i = 0; i < 500000; i++) {
    if (i % 5 == 0) print "contract c" i " signed 2010-01-01 keep 3 years"
    print "party Müller-" i
  }
  print "party MÜLLER-0"
}' > plan
expect_look_alike 600004 5

# Two names have the same million accents, above and below one letter, typed in different orders.
awk 'BEGIN {
  print "until 2030-01-01\narchive after 1 year\noffsite after 2 years"
  printf "contract c signed 2010-01-01 keep 3 years\nparty a"
  for (i = 0; i < 500000; i++) printf "\314\201\314\243"
  printf "\nparty a"
  for (i = 0; i < 500000; i++) printf "\314\243\314\201"
}' > plan
expect_look_alike 6 5
