#!/bin/sh
# Runs README.md's example through the built program, $PROGRAM. It starts in an empty folder.
set -eu

cp -R "$(dirname "$0")/../sample" .
"$PROGRAM" pack --crowd sample/crowd.pgm --threshold 58 -o site.pack sample/mast?.pgm

# The pack has all that the other commands need.
rm -r sample

"$PROGRAM" loads site.pack --failed 2,5 > out
diff - out <<'END'
mast         people  map
1              2004  sample/mast1.pgm
2            failed  sample/mast2.pgm
3              3248  sample/mast3.pgm
4              3578  sample/mast4.pgm
5            failed  sample/mast5.pgm
6              2547  sample/mast6.pgm
no service     5050
whole crowd   16427
END

"$PROGRAM" loads site.pack --failed 2,5 --capacity 3000,4=3500 > out
diff - out <<'END'
mast         people  capacity  over  map
1              2004      3000     0  sample/mast1.pgm
2            failed      3000     0  sample/mast2.pgm
3              3248      3000   248  sample/mast3.pgm
4              3578      3500    78  sample/mast4.pgm
5            failed      3000     0  sample/mast5.pgm
6              2547      3000     0  sample/mast6.pgm
no service     5050
whole crowd   16427             326
END

"$PROGRAM" loads site.pack --failed 2,5 --attendance 21000 > out
diff - out <<'END'
mast         people  map
1              2562  sample/mast1.pgm
2            failed  sample/mast2.pgm
3              4152  sample/mast3.pgm
4              4574  sample/mast4.pgm
5            failed  sample/mast5.pgm
6              3256  sample/mast6.pgm
no service     6456
whole crowd   21000
END

"$PROGRAM" worst site.pack --down 2 --capacity 3000,4=3500 --top 3 > out
diff - out <<'END'
down  hurt  no service  over  overloaded
none  1394          31  1363  2,3,5
3,6   6860        4285  2575  2,5
3,5   6213        1813  4400  2,6
5,6   6213        1688  4525  2,3
END

"$PROGRAM" draw site.pack --failed 2,5 --columns 36 > out
diff - out <<'END'
.............+#######++.............
............+#########+.............
...........++########++.............
...........+++++######+.............
................+#####++............
...............++#######+++.........

# no service   + partly served   . served   (each is 2 by 4 patches)
END

"$PROGRAM" draw site.pack --failed 2,5 --png holes.png
test -s holes.png

"$PROGRAM" check site.pack > out
echo 'the pack is sound' | diff - out
