#!/bin/sh
# Has the built program, $PROGRAM, write to real pipes, links and closed streams, and refuse to
# write to a map. It starts in an empty folder.
set -eu

cp -R "$(dirname "$0")/../sample" .
"$PROGRAM" pack --crowd sample/crowd.pgm --threshold 58 -o site.pack sample/mast?.pgm

# A pack can go down a pipe, or through a link, which stays a link.
"$PROGRAM" pack --crowd sample/crowd.pgm --threshold 58 -o /dev/stdout sample/mast?.pgm | cmp - site.pack
: > target.pack
ln -s target.pack link.pack
"$PROGRAM" pack --crowd sample/crowd.pgm --threshold 58 -o link.pack sample/mast?.pgm
test -L link.pack
cmp target.pack site.pack

# A message that can't be written, or that would land in the pack, does no harm.
sed '4s/99/65535/' sample/mast3.pgm > wide.pgm
pack_two_scales() {
  "$PROGRAM" pack --crowd sample/crowd.pgm --threshold 58 -o "$1" sample/mast1.pgm wide.pgm
}

pack_two_scales /dev/stdout 2> errors > two.pack
diff - errors <<'END'
masts: warning: wide.pgm has a maximum over 255 and sample/mast1.pgm doesn't, so check that they use one scale
masts: packed 2 masts, and a crowd of 16427 from sample/crowd.pgm
END

pack_two_scales /dev/stdout 2>&1 | cmp - two.pack
pack_two_scales /dev/stderr 2> again.pack
cmp again.pack two.pack

mkfifo pipe
exec 3<> pipe 4> pipe 3<&-
pack_two_scales unread.pack 2>&4
pack_two_scales full.pack 2> /dev/full
pack_two_scales closed.pack 2>&-
for pack in unread.pack full.pack closed.pack; do cmp "$pack" two.pack; done

# A map is never the output, even by way of standard output.
refused() {
  message=$1
  shift
  status=0
  "$PROGRAM" "$@" 2> errors || status=$?
  test "$status" = 2
  test "$(cat errors)" = "masts: $message"
}

is_a_map="it's a map, so it can't be the output"
refused "sample/mast1.pgm: $is_a_map" pack --crowd sample/crowd.pgm --threshold 58 -o sample/mast?.pgm
refused "/dev/stdout: $is_a_map" draw site.pack --png /dev/stdout >> sample/mast6.pgm
diff -r sample "$(dirname "$0")/../sample"

# A picture for a pipe that has lost its reader ends quietly, as other output does.
status=0
"$PROGRAM" draw site.pack --png /dev/stdout >&4 2> errors || status=$?
test "$status" = 141
test ! -s errors
