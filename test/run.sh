#!/bin/sh
# Runs each command of the built program, $PROGRAM, in an empty folder.
set -eu

"$PROGRAM" init crane 2.5 5
"$PROGRAM" totals crane > out
diff - out <<END
up to 2.5: 0
over 2.5, up to 5: 0
over 5: 0
total: 0
END
