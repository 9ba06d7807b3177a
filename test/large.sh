#!/bin/sh
# Runs each command on a million readings, which make one unbroken line of markers.
set -eu

expect() {
  [ "$1" = "$2" ] || { echo "expected '$2', but got '$1'"; exit 1; }
}

awk 'BEGIN { for (i = 0; i < 1000000; i++) printf "m%d m%d 3\n", i + 1, i }' > book
"$PROGRAM" dig init
expect "$("$PROGRAM" dig load book)" "recorded readings 1 to 1000000"
expect "$("$PROGRAM" dig list | tail -n 1)" "reading 1000000: m1000000 is 3 mm above m999999"
expect "$("$PROGRAM" dig parents m777 | tail -n 1)" "m0 is the root"

"$PROGRAM" dig diff m1000000 m0 > answer
expect "$(head -n 1 answer)" "m1000000 is 3000000 mm above m0"
expect "$(grep -c '^  reading' answer)" 1000000
expect "$("$PROGRAM" dig record m0 m1000000 0 | grep -c '^  reading')" 1000000

expect "$("$PROGRAM" dig withdraw 500000)" \
  "withdrew reading 500000; its group of 1,000,001 markers split in two"
expect "$("$PROGRAM" dig diff m0 m1000000)" "m0 and m1000000 are unrelated"
expect "$("$PROGRAM" dig check)" \
  "ok: 1,000,001 markers in 2 groups, 999,999 standing readings, 1 withdrawn"
