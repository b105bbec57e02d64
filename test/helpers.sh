# What the scripts share. Each runs in an empty folder, with the built program's path in $PROGRAM.

time_limit=30  # In seconds. A command that takes longer exits with 124.

fail() {
  echo "$*"
  exit 1
}

# Runs a command, saves what it prints in the files out and err, and checks its exit code.
expect_exit() {
  expected_code=$1
  shift
  code=0
  timeout "$time_limit" "$@" > out 2> err || code=$?
  if [ "$code" != "$expected_code" ]; then
    fail "$*: expected exit code $expected_code, but got $code: $(head -c 500 err)"
  fi
}

# Runs the file named plan, with any options.
run_plan() {
  expect_exit 0 "$PROGRAM" plan "$@"
}

# expect_rows COUNT PATTERN [FILE] counts the lines that match, by default in the last output.
expect_rows() {
  count=$(grep -c -- "$2" "${3:-out}") || true
  [ "$count" = "$1" ] || fail "expected $1 rows with '$2', but got $count"
}
