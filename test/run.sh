#!/bin/sh
# Tests the output and exit codes of the built program, $PROGRAM. It runs in an empty folder.
set -eu

printf 'P2 3 1 99\n1 2 4\n' > crowd.pgm
printf 'P5 3 1 255\nzaA' > west.pgm
"$PROGRAM" pack --crowd crowd.pgm --threshold 65 -o site.pack west.pgm

"$PROGRAM" loads site.pack > out
diff - out <<'END'
mast         people  map
1                 3  west.pgm
no service        4
whole crowd       7
END
