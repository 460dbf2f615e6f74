# Notes

## Open questions
None.

## Rules that must always hold
1. Each patch goes to its strongest working mast above the threshold, and a tie goes to the lower
   mast number. A failed mast carries nobody.
2. The masts' loads plus the people without service add up to the whole crowd. With `--attendance`,
   that's the attendance.
3. Scaled to an attendance, each mast's load and the people without service are less than one person
   away from their exact values. So an attendance that equals the pack's whole crowd changes nothing
   in the table.
4. A drawing never shows ground as served when it isn't, and it agrees with the loads.
5. No set that `worst` leaves out ranks ahead of one that it lists.
6. Each row of `worst` has exactly the figures that `loads` gives for those failures and capacities,
   with no `--attendance`.
7. `loads` and `worst` answer from the pack's tree alone, without a look at its map.
8. Damage is never turned into an answer, and a sound pack is never called damaged. A malformed map
   is refused, and so is a pack that's damaged in any part that a command reads. `check` catches any
   changed, missing or added byte, in either format. It passes every pack that `pack` writes, and
   no other command refuses as damaged a pack that it passes, whichever masts fail.
9. No command changes a file other than its output. A save never replaces or changes a map or an
   input, and a picture never replaces a pack. A save never leaves half an output, and one that's
   stopped by one Ctrl-C, SIGTERM or SIGHUP leaves no unfinished file.

## Other rules
**Packing**
- A site has 1 to 65,535 masts, and there's no largest site.
- A map with too few or too many values, or one above its own maximum, is refused.
- The crowd's map is refused as a mast's by any path or link, but a separate file with the same
  contents is allowed.
- A binary map is refused if its size or its time changes while it's being packed. A write that
  changes neither isn't noticed.
- `pack` exits with 0 even if its warning or its last line can't be written. It prints neither if
  the pack itself went to standard error, as with `-o /dev/stdout 2>&1`, since they would damage it.

**Saving**
- An output counts as a map if it's an ordinary file, or a link to one, that begins with `P2` or
  `P5`. It counts as a pack, sound or damaged, if it begins with `MASTPAK`. One that's an input is
  refused as an input.
- An output of two bytes or more that can't be read may be a map. So it's left alone and the exit
  code is 3, even if it could be written.
- The output is looked at as the command starts, and again once its contents are made. A map or a
  pack that another program puts there after that isn't noticed, and nor is one that a shell's `>`
  or `>>` sends printed text to.
- A save that's stopped takes as long as the disk needs to remove its unfinished file, and then ends
  by the signal. If the new output has already taken the old one's place, it stays.
- A kill or a power cut can leave the unfinished file hidden beside the output, until the next save
  to the same name.

**Options**
- `--failed` and `--safe` may be left out, empty or repeated. A mast number that the pack doesn't
  have is refused.
- `--capacity` may have spaces around an item, as `--failed` may, but it can't be empty. Two bare
  numbers, or two for one mast, are refused even if they're equal.
- If `--attendance`, `--down` or `--top` is repeated, the last one counts.

**Answers**
- Scaled figures are rounded down, and the people left over go one each to the figures with the
  largest fractions. Of equal fractions the lower mast number comes first, and `no service` last.
- Ground is drawn as without service even if nobody stands on it.
- A picture has a pixel for each patch, but a small site is enlarged by a whole factor, to at most
  1,000 pixels on its longer side. `--columns` has no effect on it. Tints repeat after 254 masts.
- A made-up pack may take as long to draw as the site that it describes.

**What's read of a pack**
- Neither `loads` nor `draw` reads the tree's pages below a working mast. So they still answer, and
  rightly, if only the bytes there are wrong. A pack in the first format has its whole tree read and
  checked.
- `worst` reads just the pages that `loads` would read for at least one of its sets. If any of them
  is damaged, it prints no row, even if that set wouldn't have been listed.
- `check` refuses a pack with the message that the other commands give.
