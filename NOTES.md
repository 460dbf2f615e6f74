# Notes

## Open questions
- Should an output be allowed to replace a map that isn't one of the command's inputs? Today it is,
  like any other file. So if the name after `-o` is left out, as in `-o mast?.pgm`, the pack
  replaces mast1.pgm and the other masts' numbers each drop by one. The alternative is to refuse any
  output that's already a PGM file.
- Should one file be allowed as two maps? Today it is, so `--crowd crowd.pgm *.pgm` makes the
  crowd's map mast 1 too. The names that `loads` prints show it. The alternative is to refuse that.
- Is there a largest site? The spec gives none. A made-up pack of under 100 bytes in the first
  format can describe 2^56 patches, and `draw` then runs until it's stopped or out of memory.
- Is a signal that's exactly at the threshold usable? The spec says "above", so it isn't.
- What form do the maps come in? The spec doesn't say. They're PGM pictures here, so a signal is a
  whole number from 0 to 65,535, and dBm have to be shifted into that range first.
- Can a mast be full? The spec gives no capacity, so a mast takes every patch where it's the
  strongest one working.
- Should damage anywhere in a pack's tree stop an answer? The spec asks for quick answers, so only
  the pages that an answer needs are read and checked. No command checks a whole pack.

## Rules that must always hold
1. Each patch goes to its strongest working mast above the threshold, and a tie goes to the lower
   mast number.
2. The masts' loads plus the people without service add up to the whole crowd.
3. A failed mast carries nobody.
4. A drawing never shows ground as served when it isn't, and it agrees with the loads.
5. Loads come from the tree alone, without a look at the map.
6. A malformed map is refused. So is a pack that's damaged in any part that a command reads, and
   damage is never turned into an answer.
7. Writing a pack or a picture never destroys an input, and never leaves half a file.

## Other rules
- A map's values are taken as they stand, and aren't scaled by the maximum in its header. So all the
  signal maps have to use one scale.
- A map with too few or too many values, or one above its own maximum, is refused.
- A site has 1 to 65,535 masts. Binary maps stay open while they're packed, so the system's limit on
  open files has to allow one for each.
- A binary map is refused if its size or its time changes while it's being packed. A write that
  changes neither isn't noticed.
- Maps and packs have to be files, and not pipes.
- A save that's stopped by Ctrl-C, SIGTERM or SIGHUP removes its unfinished file. A kill or a power
  cut can leave that hidden beside the output, until the next save to the same name.
- A pack is for one threshold and one crowd. To change either, pack again.
- `--failed` may be left out, empty or repeated. A mast number that the pack doesn't have is refused.
- Ground is drawn as without service even if nobody stands on it.
- Text is shrunk to 80 columns unless `--columns` says otherwise, and a character is only `.` if all
  its patches are served. `--columns` has no effect on a picture.
- A picture has a pixel for each patch, but a small site is enlarged by a whole factor, to at most
  1,000 pixels on its longer side. Tints repeat after 254 masts.
- `loads` doesn't read the pack's map, and no command reads the tree's pages below a working mast.
  So it still answers, and rightly, if only the bytes there are wrong. A pack in the first format
  has its whole tree read and checked.
