#!/bin/sh
# Runs plans that last from the year 0000 to 9999 through the built program.
set -eu
. "$(dirname "$0")/helpers.sh"

# The office retries every day, and no message ever arrives.
expect_exit 0 "$PROGRAM" <<PLAN
until 9999-12-31
archive after 0 days
offsite after 0 days
lose 100%
retry after 1 day
contract c signed 0000-01-01 keep 0 days
PLAN
expect_rows 1 '^c  *working  *awaiting the disposal order$'

# The longest wait outlasts the calendar.
expect_exit 0 "$PROGRAM" <<PLAN
until 9999-12-31
archive after 1 year
offsite after 2 years
certify after 3652424 days
retry after 1 day
outage offsite from 0000-01-01 through 9999-12-31
contract c signed 0000-01-01 keep 0 days
PLAN
expect_rows 1 '^c  *none  *no stored copy, not certified: no report from offsite$'
