#!/bin/sh
# Runs the built program, $PROGRAM, on a file and on a pipe.
set -eu

echo 'V = I*R' > sheet
"$PROGRAM" sheet --know V,R --want I > out
[ "$(head -n 1 out)" = 'I = V/R' ]
"$PROGRAM" --know V,R --want I < sheet | diff out -

code=0
printf 'V = \377' | "$PROGRAM" --want V 2> err || code=$?
[ "$code" = 2 ]
grep -q "isn't UTF-8" err
