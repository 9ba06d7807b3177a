#!/bin/sh
# Runs the built program, $PROGRAM, on a real disk.
set -eu

"$PROGRAM" dig init

# Of twenty readings that contradict each other and arrive at once, exactly one is accepted.
for mm in $(seq 20); do
  "$PROGRAM" dig record nail floor "$mm" > "out.$mm" &
done
wait
test "$(cat out.* | grep -c '^recorded reading 1$')" = 1
test "$(cat out.* | grep -c '^refused')" = 19

winner=$(grep -l '^recorded' out.*)
test "$("$PROGRAM" dig diff nail floor --brief)" = "nail is ${winner#out.} mm above floor"

# If a reply is lost, the exit code says so, and the change has still been made.
code=0
"$PROGRAM" dig record peg floor 5 > /dev/full 2> complaint || code=$?
test "$code" = 3
grep -q 'the command ran, but its output was lost' complaint
test "$("$PROGRAM" dig diff peg floor --brief)" = "peg is 5 mm above floor"
