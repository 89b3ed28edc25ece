#!/bin/sh
# However the song gets in, and whatever --out calls it, no command replaces it. Any other file is
# replaced. The simulated machine has no redirects, so this runs the built program.
set -eu

printf 'phrase hello\nslide C7 G7 400\n' > kept
cp kept song
mkdir folder
ln song hard_link
ln -s ../song folder/link

fail() {
  echo "$call: $1" >&2
  exit 1
}

for command in plan cams motion sing; do
  "$PROGRAM" "$command" kept > expected
  for input in song folder/link '- < song' '- < folder/link' '- <> song' '/dev/stdin < song'; do
    for out in song "$PWD/song" folder/../song hard_link folder/link; do
      call="$command -o '$out' $input"
      code=0
      eval "\"\$PROGRAM\" $call" 2> err || code=$?
      cmp -s "$out" kept || fail "the song was replaced"
      test "$code" = 2 || fail "it exited with $code"
      grep -q 'would overwrite the song' err || fail "it didn't say why"
    done

    cp kept twin
    call="$command -o twin $input"
    eval "\"\$PROGRAM\" $call" || fail "a copy isn't the song"
    cmp -s twin expected || fail "the output is wrong"
  done
done
