#!/bin/sh
# Runs each command on a million readings, which make one unbroken line of markers.
set -eu

expect() {
  [ "$1" = "$2" ] || { echo "expected '$2', but got '$1'"; exit 1; }
}

awk 'BEGIN { for (i = 0; i < 1000000; i++) printf "m%d m%d 3\n", i + 1, i }' > book
"$PROGRAM" dig init
expect "$("$PROGRAM" dig load book)" "recorded readings 1 to 1000000"
expect "$("$PROGRAM" dig list | tail -n 1)" "reading 1000000: m1000000 is 3 mm above m999999"
expect "$("$PROGRAM" dig parents m777 | tail -n 1)" "m0 is the root"

"$PROGRAM" dig diff m1000000 m0 > answer
expect "$(head -n 1 answer)" "m1000000 is 3000000 mm above m0"
expect "$(grep -c '^  reading' answer)" 1000000
expect "$("$PROGRAM" dig record m0 m1000000 0 | grep -c '^  reading')" 1000000

expect "$("$PROGRAM" dig withdraw 500000)" \
  "withdrew reading 500000; its group of 1,000,001 markers split in two"
expect "$("$PROGRAM" dig diff m0 m1000000)" "m0 and m1000000 are unrelated"

cp dig/pages before
"$PROGRAM" dig levels m0 -7 > answer
cmp dig/pages before
awk 'BEGIN { for (i = 499999; i >= 0; i--) print "m" i, 3 * i - 7 }' > table
awk 'BEGIN { for (i = 500000; i <= 1000000; i++) print "m" i, "unrelated" }' | LC_ALL=C sort >> table
cmp answer table

expect "$("$PROGRAM" dig check)" \
  "ok: 1,000,001 markers in 2 groups, 999,999 standing readings, 1 withdrawn"

# A million readings in one group again, of which every other closes a loop that misses by 1 mm.
awk 'BEGIN { for (i = 0; i < 500000; i++) printf "m%d m%d 3\nm%d m%d -4\n", i + 1, i, i, i + 1 }' > book
"$PROGRAM" noisy init
expect "$("$PROGRAM" noisy tolerance 5)" "the tolerance is 5 mm"
expect "$("$PROGRAM" noisy load book | grep -c '(1 mm out)$')" 500000
expect "$("$PROGRAM" noisy record m500000 m0 1499995 | tail -n 1)" \
  "reading 1000001: m500000 is 1499995 mm above m0 (5 mm out)"

"$PROGRAM" noisy misses > answer
expect "$(grep -c 'out)$' answer)" 500001
expect "$(sed -n 2p answer)" "reading 2: m0 is 4 mm below m1 (1 mm out)"
expect "$("$PROGRAM" noisy tolerance 4 | grep -c '^  reading')" 500000
expect "$("$PROGRAM" noisy withdraw 777 | sed -n 2p)" \
  "that is 6 mm out, because m500000 is 1500001 mm above m0"

expect "$("$PROGRAM" noisy tolerance 9)" "the tolerance is 9 mm"
expect "$("$PROGRAM" noisy withdraw 777 | tail -n 1)" \
  "reading 778 takes its place, which shifts differences by 1 mm"
expect "$("$PROGRAM" noisy tolerance 6)" "the tolerance is 6 mm"
expect "$("$PROGRAM" noisy check)" \
  "ok: 500,001 markers in 1 group, 1,000,000 standing readings, 1 withdrawn"
