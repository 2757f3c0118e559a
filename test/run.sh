#!/bin/sh
# Tests the output and exit codes of the built program, $PROGRAM. It runs in an empty folder.
set -eu

# Runs a command, saves what it prints in the files out and err, and checks its exit code.
expect_exit() {
  expected_code=$1
  shift
  code=0
  "$@" > out 2> err || code=$?
  if [ "$code" != "$expected_code" ]; then
    echo "$*: expected exit code $expected_code, but got $code: $(cat err)"
    exit 1
  fi
}

expect_text() {
  grep -qF -- "$2" "$1" || { echo "expected '$2' in $1, but got: $(cat "$1")"; exit 1; }
}

cat > book <<'END'
# 1: Order size
At most {until T: 500 | from T: 1,000} lots.
END
echo 'T trial 2022-01-10 until 2022-07-11' > list

expect_exit 0 "$PROGRAM" show book list 2022-07-10
printf '1 Order size\nAt most 1,000 lots.\n' | diff - out

expect_exit 2 "$PROGRAM" show missing list 2022-07-10
expect_text err 'no such file or folder'

expect_exit 0 "$PROGRAM" --help
expect_text out usage

if [ -c /dev/full ]; then
  expect_exit 3 sh -c '"$PROGRAM" --help > /dev/full'
  expect_text err 'output was lost'
fi
