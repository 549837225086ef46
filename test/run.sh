#!/bin/sh
# Tries the built program, $PROGRAM, in an empty folder.
set -e

examples="$(dirname "$0")/../examples"

"$PROGRAM" "$examples/harbor.json" "$examples/bad-day.txt" > out
diff "$examples/bad-day.out" out

code=0
printf '0 crash market\n0 crash lighthouse\n' | "$PROGRAM" "$examples/harbor.json" - > out || code=$?
test "$code" = 1
grep -q 'auction (REQUIRED' out

# Output that can't be written exits with 3.
if [ -w /dev/full ]; then
  code=0
  "$PROGRAM" "$examples/harbor.json" > /dev/full 2> errors || code=$?
  test "$code" = 3
fi

"$PROGRAM" --help | grep -q usage
