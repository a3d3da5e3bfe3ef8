# Helpers for the scripts here, which each run in an empty folder. This file has no #! line, so it
# isn't run as a test.

fail() {
  echo "$1"
  exit 1
}

# expect_exit EXIT_CODE [ARGUMENT...] runs the built program, and saves what it prints in the files
# out and err.
expect_exit() {
  expected_code=$1 code=0
  shift
  "$PROGRAM" "$@" > out 2> err || code=$?
  [ "$code" = "$expected_code" ] ||
    fail "$*: expected exit code $expected_code, but got $code: $(cat err)"
}

# expect_text FILE TEXT
expect_text() {
  grep -qF -- "$2" "$1" || fail "expected '$2' in $1, which ends: $(tail -n 20 "$1")"
}

# expect_count COUNT TEXT counts the lines of out that have the text.
expect_count() {
  count=$(grep -cF -- "$2" out || true)
  [ "$count" = "$1" ] || fail "expected $1 lines with '$2', but got $count"
}

# expect_decided EXIT_CODE TEXT [ARGUMENT...] runs the program on the files procedure and roster. It
# has to print the text, and leave nothing undecided.
expect_decided() {
  expected_code=$1 text=$2
  shift 2
  expect_exit "$expected_code" procedure roster "$@"
  expect_text out "$text"
  if grep -e 'gave up' -e undecided out; then fail 'expected every search to finish'; fi
}
