#!/bin/sh
# The built program, $PROGRAM, exits with 3 if its report can't be written.
[ -w /dev/full ] || { echo "there's no device that's always full" > "$SKIP_FILE"; exit 0; }

echo '{"stations": [], "roads": [], "trips": []}' | "$PROGRAM" - > /dev/full 2> errors
code=$?
[ "$code" = 3 ] || { echo "expected exit code 3, but got $code"; exit 1; }
grep -q "^haul: output was lost" errors
