#!/bin/sh
# The first version of the program packed the sample as old.pack. The built program, $PROGRAM, has
# to give the same answers from it as from a new pack. It starts in an empty folder.
set -eu

cp -R "$(dirname "$0")/../sample" .
"$PROGRAM" pack --crowd sample/crowd.pgm --threshold 58 -o site.pack sample/mast?.pgm

old="$(dirname "$0")/../sample/old.pack"
"$PROGRAM" check "$old" > out
echo 'the pack is sound' | diff - out

for failed in '' 1 2,5 1,3,4,6 1,2,3,4,5,6; do
  for pack in site.pack "$old"; do
    "$PROGRAM" draw "$pack" --failed "$failed" --png holes.png
    "$PROGRAM" loads "$pack" --failed "$failed" | cat - holes.png > "$(basename "$pack").out"
  done

  cmp site.pack.out old.pack.out
done

for down in 1 2 3; do
  "$PROGRAM" worst site.pack --down "$down" --capacity 3000 --top 20 > out
  "$PROGRAM" worst "$old" --down "$down" --capacity 3000 --top 20 | diff - out
done
