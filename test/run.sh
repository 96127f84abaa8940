#!/bin/sh
# Runs the built program, $PROGRAM, on the example, and checks its exit codes when it goes wrong.
set -e
here=$(dirname "$0")

code=0
"$PROGRAM" "$here/../example" > out || code=$?
test "$code" = 1
diff "$here/example.out" out

code=0
"$PROGRAM" missing > out 2> err || code=$?
test "$code" = 2
test ! -s out
grep -q 'no such file or folder' err

# A report that was lost mustn't be taken for one with findings, or for an all clear.
if test -w /dev/full; then
  code=0
  "$PROGRAM" "$here/../example" > /dev/full 2> err || code=$?
  test "$code" = 3
  grep -q 'the report is incomplete' err
fi

code=0
"$PROGRAM" > out 2> err || code=$?
test "$code" = 2
test ! -s out
