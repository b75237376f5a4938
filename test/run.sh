#!/bin/sh
# Tests the output and exit codes of the built program, $PROGRAM. It runs in an empty folder.
set -eu

# Runs a command, saves what it prints in the files out and err, and checks its exit code.
expect_exit() {
  expected_code=$1
  shift
  code=0
  "$@" > out 2> err || code=$?
  if [ "$code" != "$expected_code" ]; then
    echo "$*: expected exit code $expected_code, but got $code: $(cat err)"
    exit 1
  fi
}

expect_text() {
  grep -qF -- "$2" "$1" || { echo "expected '$2' in $1, but got: $(cat "$1")"; exit 1; }
}

printf 'antenna a width 100 range 9 capacity 2\ncustomer w -1 1\ncustomer e 1 1\n' > site
cat > expected <<'END'
Serving 2 of 2 customers.

a: aim 0.00° ± 5.00°, beam 310.00° to 50.00°, load 2 of 2
  w at 315.00°
  e at 45.00°
END
expect_exit 0 "$PROGRAM" site
diff expected out

echo 'customer w 2 2' >> site
expect_exit 1 "$PROGRAM" site
expect_text err 'line 4: another customer has this name'

expect_exit 2 "$PROGRAM" missing
expect_text err 'no such file or folder'

expect_exit 0 "$PROGRAM" --help
expect_text out usage
