#!/bin/sh
# Tests the output and exit codes of the built program.
set -eu
. "$(dirname "$0")/helpers.sh"

expect_text() {
  grep -qF -- "$2" "$1" || fail "expected '$2' in $1, but got: $(cat "$1")"
}

cat > plan <<PLAN
until 2030-01-01
archive after 1 year
offsite after 2 years
contract kept signed 2010-01-01 keep 5 years
  hold early placed 2015-01-02
contract lost signed 2010-01-01 keep 5 years
  hold late placed 2015-01-03
PLAN
cat > expected <<REGISTER
Register on 2030-01-01

DOCUMENT  LOCATION  STATUS
kept      offsite   kept for hold early
lost      none      no stored copy, not certified: purging stopped for late hold late

HOLD   FAMILY  PLACED      OUTCOME
early  kept    2015-01-02  acknowledged on 2015-01-04
late   lost    2015-01-03  TOO LATE: destruction began on 2015-01-03
REGISTER
expect_exit 0 "$PROGRAM" plan
diff expected out

printf '\377' > binary
expect_exit 1 "$PROGRAM" binary
expect_text err "isn't UTF-8"

expect_exit 2 "$PROGRAM" missing
expect_text err 'no such file or folder'

# A register that couldn't be written mustn't pass for a finished run.
if [ -c /dev/full ]; then
  expect_exit 3 sh -c '"$PROGRAM" plan > /dev/full'
  expect_text err 'the output is incomplete'
fi

# A reader that stops early ends the run quietly. This trace is far longer than a pipe can hold.
echo 'lose 100%' | cat plan - > lossy
{
  timeout "$time_limit" "$PROGRAM" lossy --trace --until 2200-01-01 2> err || echo $? > code
} | head -n 1 > out
[ "$(cat code err)" = 141 ] || fail "after a closed pipe, got: $(cat code err)"

expect_exit 0 "$PROGRAM" --help
expect_text out usage
