#!/bin/sh
# Tests the built program, $PROGRAM, with the real Python roll behind it. It runs in an empty folder.
set -eu
example=$(dirname "$0")/../example
cp "$example/register.csv" "$example/rules.json" .

# Runs the program, saves what it prints in the file out, and checks its exit code.
expect_exit() {
  expected_code=$1
  shift
  code=0
  "$PROGRAM" "$@" > out 2>&1 || code=$?
  [ "$code" = "$expected_code" ] || { echo "$*: exit code $code: $(cat out)"; exit 1; }
}

expect_text() {
  grep -qF -- "$1" out || { echo "expected '$1', but got: $(cat out)"; exit 1; }
}

expect_exit 0 roll register.csv rules.json
expect_text 'The roll on 1996-01-31: 9 members'

expect_exit 0 compare register.csv rules.json
expect_text 'Changed places on 1996-01-31: 7 of 9'

expect_exit 0 explain register.csv rules.json 9
expect_text 'So your number is 7 + 0 - 2 = 5.'

# Both ends of the calendar can cross to Python and back.
head -n 1 register.csv > ages.csv
echo '0001-01-01,admitted,1,Ana,0001-01-01,,,' >> ages.csv
echo '9999-01-31,admitted,9223372036854775807,Blas,9950-01-01,,,' >> ages.csv
expect_exit 0 compare ages.csv rules.json
expect_text 'Changed places on 9999-01-31: 0 of 2'

expect_exit 1 roll missing rules.json
expect_text 'no such file or folder'

expect_exit 2 explain register.csv rules.json 0
