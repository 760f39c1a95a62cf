#!/bin/sh
# Sends a sheet through the built program, $PROGRAM, and back. It runs in an empty folder.
set -eu

printf 'periods: 3\nchange: 4\nshearer: Ann 20..50\nshearer: Bo 20..50\n' > crew
printf 'Ann: 31 0 9000 = 9031\nBo: - 44 45 = 89\n# total: 31 44 9045 = 9120\n' > monday

"$PROGRAM" encode crew monday > message
"$PROGRAM" decode crew < message > received
diff monday received

printf 'Ann: 32 0 30 = 62\nBo: - 44 43 = 87\n# total: 32 44 73 = 149\n' > tuesday
"$PROGRAM" encode crew tuesday --yesterday monday --arrived > changes
"$PROGRAM" decode crew --yesterday received < changes | diff tuesday -

code=0
"$PROGRAM" decode crew "$(cat message)7" > received 2> error || code=$?
test "$code" = 1
test ! -s received
grep -q damaged error

# A message that couldn't be written mustn't look as if it was.
if [ -w /dev/full ]; then
  code=0
  "$PROGRAM" encode crew monday > /dev/full 2> error || code=$?
  test "$code" = 3
fi
