#!/bin/sh
# Runs each command of the built program, $PROGRAM, on more lifts than a crane makes in its life.
set -eu

awk 'BEGIN { for (n = 1; n <= 9000000; n++) print n, n % 9 }' > lifts
cat > expected <<END
up to 2.5: 3000000
over 2.5, up to 5: 3000000
over 5: 3000000
total: 9000000
END

"$PROGRAM" init crane 2.5 5
"$PROGRAM" record crane < lifts > answers
[ "$(grep -c '^recorded ' answers)" = 9000000 ]
"$PROGRAM" totals crane | diff expected -

# Checkpoints have kept the store small.
[ "$(cat crane/* | wc -c)" -lt 1000000 ]

"$PROGRAM" checkpoint crane
[ "$(wc -c < crane/log)" -eq 21 ]  # Just the mark is left.

"$PROGRAM" record crane < lifts > answers
[ "$(grep -c '^duplicate ' answers)" = 9000000 ]
"$PROGRAM" totals crane | diff expected -
