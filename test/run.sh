#!/bin/sh
# Tests the output and exit codes of the built program, $PROGRAM. It runs in an empty folder.
set -eu

printf 'phrase hello\nslide C7 G7 400\n' > song
"$PROGRAM" cams song -o cams.txt
grep -q '^track 1 piston$' cams.txt

code=0
printf 'phrase steep\nslide C6 C8 20\n' | "$PROGRAM" cams - > out 2> err || code=$?
test "$code" = 1
test ! -s out
grep -q 'phrase "steep" is impossible to fit' err

# A song that's read from standard input is still the song.
cp song kept
code=0
"$PROGRAM" cams - -o song < song 2> err || code=$?
cmp song kept
test "$code" = 2
