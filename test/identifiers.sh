#!/bin/sh
# Tries the built program, $PROGRAM, on identifiers.
set -eu

id=$("$PROGRAM" label 572)
test "$id" = 5724
"$PROGRAM" check "$id"

code=0
"$PROGRAM" check 5274 > out || code=$?
test "$code" = 1
grep -q 'wrong check digit' out
