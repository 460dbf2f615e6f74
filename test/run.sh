#!/bin/sh
# Runs README.md's example through the built program, $PROGRAM. It starts in an empty folder.
set -eu

cp -R "$(dirname "$0")/../sample" .
"$PROGRAM" pack --crowd sample/crowd.pgm --threshold 58 -o site.pack sample/mast?.pgm

# The pack has all that the other commands need.
rm -r sample

"$PROGRAM" loads site.pack --failed 2,5 > out
diff - out <<'END'
mast         people  map
1              2004  sample/mast1.pgm
2            failed  sample/mast2.pgm
3              3248  sample/mast3.pgm
4              3578  sample/mast4.pgm
5            failed  sample/mast5.pgm
6              2547  sample/mast6.pgm
no service     5050
whole crowd   16427
END

"$PROGRAM" loads site.pack --failed 2,5 --capacity 3000,4=3500 > out
diff - out <<'END'
mast         people  capacity  over  map
1              2004      3000     0  sample/mast1.pgm
2            failed      3000     0  sample/mast2.pgm
3              3248      3000   248  sample/mast3.pgm
4              3578      3500    78  sample/mast4.pgm
5            failed      3000     0  sample/mast5.pgm
6              2547      3000     0  sample/mast6.pgm
no service     5050
whole crowd   16427             326
END

"$PROGRAM" loads site.pack --failed 2,5 --attendance 21000 > out
diff - out <<'END'
mast         people  map
1              2562  sample/mast1.pgm
2            failed  sample/mast2.pgm
3              4152  sample/mast3.pgm
4              4574  sample/mast4.pgm
5            failed  sample/mast5.pgm
6              3256  sample/mast6.pgm
no service     6456
whole crowd   21000
END

"$PROGRAM" worst site.pack --down 2 --capacity 3000,4=3500 --top 3 > out
diff - out <<'END'
down  hurt  no service  over  overloaded
none  1394          31  1363  2,3,5
3,6   6860        4285  2575  2,5
3,5   6213        1813  4400  2,6
5,6   6213        1688  4525  2,3
END

"$PROGRAM" draw site.pack --failed 2,5 --columns 36 > out
diff - out <<'END'
.............+#######++.............
............+#########+.............
...........++########++.............
...........+++++######+.............
................+#####++............
...............++#######+++.........

# no service   + partly served   . served   (each is 2 by 4 patches)
END

"$PROGRAM" draw site.pack --failed 2,5 --png holes.png
test -s holes.png

# The first version of the program packed the sample as old.pack.
old="$(dirname "$0")/../sample/old.pack"
for pack in site.pack "$old"; do
  "$PROGRAM" check "$pack" > out
  echo 'the pack is sound' | diff - out
done

for failed in '' 1 2,5 1,3,4,6 1,2,3,4,5,6; do
  for pack in site.pack "$old"; do
    "$PROGRAM" draw "$pack" --failed "$failed" --png holes.png
    "$PROGRAM" loads "$pack" --failed "$failed" | cat - holes.png > "$(basename "$pack").out"
  done

  cmp site.pack.out old.pack.out
done

for down in 1 2 3; do
  "$PROGRAM" worst site.pack --down "$down" --capacity 3000 --top 20 > out
  "$PROGRAM" worst "$old" --down "$down" --capacity 3000 --top 20 | diff - out
done

# A pack can go down a pipe, or through a link, which stays a link.
cp -R "$(dirname "$0")/../sample" .
"$PROGRAM" pack --crowd sample/crowd.pgm --threshold 58 -o /dev/stdout sample/mast?.pgm | cmp - site.pack
: > target.pack
ln -s target.pack link.pack
"$PROGRAM" pack --crowd sample/crowd.pgm --threshold 58 -o link.pack sample/mast?.pgm
test -L link.pack
cmp target.pack site.pack

# A message that can't be written, or that would land in the pack, does no harm.
sed '4s/99/65535/' sample/mast3.pgm > wide.pgm
pack_two_scales() {
  "$PROGRAM" pack --crowd sample/crowd.pgm --threshold 58 -o "$1" sample/mast1.pgm wide.pgm
}

pack_two_scales /dev/stdout 2> errors > two.pack
diff - errors <<'END'
masts: warning: wide.pgm has a maximum over 255 and sample/mast1.pgm doesn't, so check that they use one scale
masts: packed 2 masts, and a crowd of 16427 from sample/crowd.pgm
END

pack_two_scales /dev/stdout 2>&1 | cmp - two.pack
pack_two_scales /dev/stderr 2> again.pack
cmp again.pack two.pack

mkfifo pipe
exec 3<> pipe 4> pipe 3<&-
pack_two_scales unread.pack 2>&4
pack_two_scales full.pack 2> /dev/full
pack_two_scales closed.pack 2>&-
for pack in unread.pack full.pack closed.pack; do cmp "$pack" two.pack; done

# A map is never the output, even by way of standard output.
refused() {
  message=$1
  shift
  status=0
  "$PROGRAM" "$@" 2> errors || status=$?
  test "$status" = 2
  test "$(cat errors)" = "masts: $message"
}

is_a_map="it's a map, so it can't be the output"
refused "sample/mast1.pgm: $is_a_map" pack --crowd sample/crowd.pgm --threshold 58 -o sample/mast?.pgm
refused "/dev/stdout: $is_a_map" draw site.pack --png /dev/stdout >> sample/mast6.pgm
diff -r sample "$(dirname "$0")/../sample"

# A picture for a pipe that has lost its reader ends quietly, as other output does.
status=0
"$PROGRAM" draw site.pack --png /dev/stdout >&4 2> errors || status=$?
test "$status" = 141
test ! -s errors
