# Reviews

## 2027-01-09, of commit 2318e9e
**No bug was found.**

### What was tried
All of it was run through the built program.
- **Answers.** `loads`, `--capacity`, `--attendance`, `worst`, text and every pixel of the picture
  agreed with a separate model of the spec on about 3,400 generated sites. They had 1 to 520 masts,
  many ties, signals at the threshold, and text and binary maps of both depths. About 600 were
  packed by the first version (cc698a1).
- **Limits.** 65,535 masts, rankings 15,000 masts long, sites of 12,000,000 by 1 and 1 by
  12,000,000, and 786 billion people scaled to 1 and to 1,000,000,000. The benchmark's site gave the
  same answers in both formats, and by both ways of ranking. The slowest search took 27 s, with 494
  masts that all border each other.
- **Damage.** `check` refused each of 5,500 packs that were changed, cut short or added to, and no
  command gave a wrong answer from one. Of 8,300 that were forged with sound checksums, none crashed
  a command, and none passed `check` to be called damaged later.
- **Files.** Maps were rewritten, replaced and cut short during `pack`. Saves met links, a full
  device, a limit on file size, two other saves to the same name, a kill, and each stopping signal,
  ignored or not. No map was lost and no output was left half made.
- **Odd text.** Malformed headers and numbers, values that look like comments, and names with
  newlines, escapes or bytes that aren't UTF-8.

### For the owner to decide
Each of these does what README.md or NOTES.md says, but could hurt a user. Most serious first.
1. **One map given for two masts hides an outage.** Pack the sample with `mast?.pgm mast2.pgm`.
   `loads --failed 2` then shows 31 people without service, where the real site has 998, since a
   mast 7 takes over. A spare copy of the crowd's map that a wildcard picks up becomes a mast too.
   The only sign is in the names that `loads` prints, and `worst` and `draw` print none. Should
   `pack` warn?
2. **Signal maps with different maximums are compared as they stand.** A signal of 300 out of 65,535
   takes a patch from one of 250 out of 255, with no warning. That's wrong if a tool has exported
   one map at 16 bits and stretched its values. Should `pack` warn?
3. **An output replaces any file that isn't a map or an input.** `draw --png a.pack b.pack`, with
   the picture's name left out, turns a.pack into a PNG and exits 0. A text file goes the same way.
   A crew that took only packs to the site can't pack again. Should a picture refuse to replace a
   pack?
4. **`--attendance` often rounds a figure the far way,** which is the open question in NOTES.md. It
   isn't only for ties. On the sample with `--failed 2,5`, it happens at 39% of the attendances from
   15,000 to 25,000: at 18,000, `no service` is 5,533.57 and shows as 5,533. It can also make a mast
   over. Three equal loads with `--attendance 100 --capacity 33` show mast 1 alone as over, by 1.
5. **The total over can be a person or more from exact,** since it adds up rounded loads. Six equal
   loads with `--attendance 603 --capacity 1=100,2=100,3=100` show 3, where the exact total is 1.5.
   The ticket asks for `over` to come from the loads shown, but also for every scaled figure to be
   within a person. Is the total one of those?
6. **A comma in one mast's capacity is read as a second item.** `--capacity 4=3,500` gives mast 4 a
   capacity of 3 and every other mast 500. `loads` shows those capacities, but `worst` doesn't.
