# Notes

## Open questions
None.

## Rules that must always hold
1. Each patch goes to its strongest working mast above the threshold, and a tie goes to the lower
   mast number.
2. The masts' loads plus the people without service add up to the whole crowd. With `--attendance`,
   that's the attendance.
3. A failed mast carries nobody.
4. A drawing never shows ground as served when it isn't, and it agrees with the loads.
5. Loads come from the tree alone, without a look at the map.
6. A malformed map is refused. So is a pack that's damaged in any part that a command reads, and
   damage is never turned into an answer.
7. No command ever replaces or changes a map. Writing a pack or a picture never destroys an input,
   and never leaves half a file.
8. `check` catches any changed, missing or added byte of a pack, in either format.
9. A pack that passes `check` is never refused as damaged by `loads`, `draw` or `worst`, whichever
   masts fail.
10. Every pack that `pack` writes passes `check`.
11. No set that `worst` leaves out ranks ahead of one that it lists.
12. Each row of `worst` has exactly the figures that `loads` gives for those failures and
    capacities, with no `--attendance`.
13. `worst` never looks at a pack's map, and changes no file.
14. Scaled to an attendance, each mast's load and the people without service are less than one
    person away from their exact values.
15. An attendance that equals the pack's whole crowd changes nothing in the table.
16. A picture never replaces a pack.
17. A save that's stopped by one Ctrl-C, SIGTERM or SIGHUP leaves no unfinished file.

## Other rules
- A signal that's exactly at the threshold isn't usable.
- A mast takes every patch where it's the strongest one working, however many people that is.
  Capacity never moves a patch to another mast.
- There's no largest site, and a made-up pack may take as long to draw as the site it describes.
- Maps are PGM files. So a signal is a whole number from 0 to 65,535, and dBm have to be shifted
  into that range first.
- A map's values aren't scaled by the maximum in its header, even if `pack` warns of it.
- `pack` exits with 0 even if its warning or its last line can't be written. It prints neither if
  the pack itself went to standard error, as with `-o /dev/stdout 2>&1`, since that would break
  rule 10.
- A map with too few or too many values, or one above its own maximum, is refused.
- A site has 1 to 65,535 masts. Binary maps stay open while they're packed, so the system's limit on
  open files has to allow one for each.
- A signal map that's the same file as the crowd's is refused, by any path or link. A separate file
  with the same contents is allowed, and so is one signal map for two masts.
- A binary map is refused if its size or its time changes while it's being packed. A write that
  changes neither isn't noticed.
- Maps and packs have to be files, and not pipes.
- An output is refused if it's a map: an ordinary file, or a link to one, that begins with `P2` or
  `P5`. A picture's is also refused if it's a pack, sound or damaged, which begins with `MASTPAK`.
  One that's an input is refused as an input.
- An output of two bytes or more that can't be read may be a map. So it's left alone and the exit
  code is 3, even if it could be written.
- The output is looked at as the command starts, and again once its contents are made. A map or a
  pack that another program puts there after that isn't noticed, and nor is one that a shell's `>`
  or `>>` sends printed text to.
- A save that's stopped keeps any old output, unless the new one has already taken its place. It
  takes as long as the disk needs to remove its unfinished file, and then ends by the signal.
- A second Ctrl-C counts as a kill. A kill or a power cut can leave the unfinished file hidden
  beside the output, until the next save to the same name.
- A pack is for one threshold and one crowd. To change either, pack again.
- `--failed` and `--safe` may be left out, empty or repeated. A mast number that the pack doesn't
  have is refused.
- `--capacity` may have spaces around an item, as `--failed` may, but it can't be empty. Two bare
  numbers, or two for one mast, are refused even if they're equal.
- Scaled figures are rounded down, and the people left over go one each to the figures with the
  largest fractions. Of equal fractions the lower mast number comes first, and `no service` last.
- The total over is the sum of the figures that are shown above it. With `--attendance`, it needn't
  be within a person of exact.
- If `--attendance` is repeated, the last one counts, as with `--down` and `--top`.
- Ground is drawn as without service even if nobody stands on it.
- Text is shrunk to 80 columns unless `--columns` says otherwise, and a character is only `.` if all
  its patches are served. `--columns` has no effect on a picture.
- A picture has a pixel for each patch, but a small site is enlarged by a whole factor, to at most
  1,000 pixels on its longer side. Tints repeat after 254 masts.
- `loads` doesn't read the pack's map, and neither it nor `draw` reads the tree's pages below a
  working mast. So they still answer, and rightly, if only the bytes there are wrong. A pack in the
  first format has its whole tree read and checked.
- `worst` reads just the pages that `loads` would read for at least one of its sets. If any of them
  is damaged, it prints no row, even if that set wouldn't have been listed.
- `check` reads the whole pack, and changes no file. It refuses a pack with the message that the
  other commands give, and takes no longer than about a drawing with every mast down.
