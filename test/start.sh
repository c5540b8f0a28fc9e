#!/bin/sh
# Asks the built program, $PROGRAM, to start the largest lot with all its carts, in ten places.
set -eu

code=0
"$PROGRAM" --lot 300000 --start 1000 "$(dirname "$0")/../examples/malatya.json" > out || code=$?

# A tunnel that's full of wet carts can't dry them all within their stay.
[ "$code" = 1 ]
grep -F 'This lot is not workable.' out
[ "$(tail -n 1 out)" = 'Some carts stay too wet. Try starting with fewer than 10 carts.' ]

grep ':[0-9][0-9] ' out > rows
[ "$(wc -l < rows)" = 1000 ]
[ "$(grep -c '300.0  *0:00 ' rows)" = 10 ]

# No cart goes in until the one that's ten ahead of it has come out.
awk '
  function minutes(clock) { split(clock, parts, ":"); return parts[1] * 60 + parts[2] }
  { out[$1] = minutes($4) }
  $1 > 10 && minutes($3) < out[$1 - 10] { print "cart " $1 " has no place"; exit 1 }
' rows
