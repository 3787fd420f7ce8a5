#!/bin/sh
# Tests the output and exit codes of the built program, $PROGRAM. It runs in an empty folder.
set -eu

examples=$(dirname "$0")/../examples
for name in runaway faults replacement planned; do
  "$PROGRAM" "$examples/$name.txt" > out
  diff "$examples/$name.out" out
done

code=0
echo 'nodes a a' | "$PROGRAM" > out 2> err || code=$?
test "$code" = 1
test ! -s out
grep -qF "line 1: there's already a node named 'a'" err

"$PROGRAM" --help | grep -q usage
