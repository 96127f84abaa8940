#!/bin/sh
# Runs the built program, $PROGRAM, on the example and on a folder that isn't there.
set -e
here=$(dirname "$0")

code=0
"$PROGRAM" "$here/../example" > out || code=$?
test "$code" = 1
diff "$here/example.out" out

code=0
"$PROGRAM" missing > out 2> err || code=$?
test "$code" = 2
test ! -s out
grep -q 'no such file or folder' err
