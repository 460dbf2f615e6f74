# Reviews

## 2027-01-09, of commit 2318e9e
**No bug was found.**

### What was tried
All of it was run through the built program.
- **Answers.** `loads`, `--capacity`, `--attendance`, `worst`, text and every pixel of the picture
  agreed with a separate model of the spec on about 3,400 generated sites. They had 1 to 520 masts,
  many ties, signals at the threshold, and text and binary maps of both depths. About 600 were
  packed by the first version (cc698a1).
- **Limits.** 65,535 masts, rankings 15,000 masts long, sites of 12,000,000 by 1 and 1 by
  12,000,000, and 786 billion people scaled to 1 and to 1,000,000,000. The benchmark's site gave the
  same answers in both formats, and by both ways of ranking. The slowest search took 27 s, with 494
  masts that all border each other.
- **Damage.** `check` refused each of 5,500 packs that were changed, cut short or added to, and no
  command gave a wrong answer from one. Of 8,300 that were forged with sound checksums, none crashed
  a command, and none passed `check` to be called damaged later.
- **Files.** Maps were rewritten, replaced and cut short during `pack`. Saves met links, a full
  device, a limit on file size, two other saves to the same name, a kill, and each stopping signal,
  ignored or not. No map was lost and no output was left half made.
- **Odd text.** Malformed headers and numbers, values that look like comments, and names with
  newlines, escapes or bytes that aren't UTF-8.

### For the owner to decide
Each of these does what README.md or NOTES.md says, but could hurt a user. Most serious first.
1. **One map given for two masts hides an outage.** Pack the sample with `mast?.pgm mast2.pgm`.
   `loads --failed 2` then shows 31 people without service, where the real site has 998, since a
   mast 7 takes over. A spare copy of the crowd's map that a wildcard picks up becomes a mast too.
   The only sign is in the names that `loads` prints, and `worst` and `draw` print none. Should
   `pack` warn?
2. **Signal maps with different maximums are compared as they stand.** A signal of 300 out of 65,535
   takes a patch from one of 250 out of 255, with no warning. That's wrong if a tool has exported
   one map at 16 bits and stretched its values. Should `pack` warn?
3. **An output replaces any file that isn't a map or an input.** `draw --png a.pack b.pack`, with
   the picture's name left out, turns a.pack into a PNG and exits 0. A text file goes the same way.
   A crew that took only packs to the site can't pack again. Should a picture refuse to replace a
   pack?
4. **`--attendance` often rounds a figure the far way,** which is the open question in NOTES.md. It
   isn't only for ties. On the sample with `--failed 2,5`, it happens at 39% of the attendances from
   15,000 to 25,000: at 18,000, `no service` is 5,533.57 and shows as 5,533. It can also make a mast
   over. Three equal loads with `--attendance 100 --capacity 33` show mast 1 alone as over, by 1.
5. **The total over can be a person or more from exact,** since it adds up rounded loads. Six equal
   loads with `--attendance 603 --capacity 1=100,2=100,3=100` show 3, where the exact total is 1.5.
   The ticket asks for `over` to come from the loads shown, but also for every scaled figure to be
   within a person. Is the total one of those?
6. **A comma in one mast's capacity is read as a second item.** `--capacity 4=3,500` gives mast 4 a
   capacity of 3 and every other mast 500. `loads` shows those capacities, but `worst` doesn't.

## 2027-01-09, a second review, of commit 034c040
It looked where the one above didn't. **One small bug was found,** and no wrong answer or lost data.

### Bug: stopping a slow `pack` leaves its unfinished file
- **Input.** Make the benchmark's site, with `bench/planning_run.py`. In its folder, add one mast
  that's the strongest everywhere, and pack at a low threshold, which takes about 11 s:

      python3 -c "open('macro.pgm', 'wb').write(b'P5 4000 3000 255\n' + b'\xc8' * 12000000)"
      masts pack --crowd crowd.pgm --threshold 40 -o site.pack mast*.pgm macro.pgm

  Press Ctrl-C once, as soon as the hidden `.site.pack.*.saving~` appears, about 2 s in.
- **The right answer.** The hidden file is removed. NOTES.md says that "a save that's stopped by
  Ctrl-C, SIGTERM or SIGHUP removes its unfinished file", and README.md lists that as tested.
- **What it did.** It ran for 5 s more, printed `stopped: the grace period after a signal ran out`
  and often a stack dump of 29 lines, and left the hidden file, empty. SIGTERM and SIGHUP did the
  same, in three tries of three each. At a threshold of 50 it tidied up, so a faster machine may
  need a lower one.
- **Two presses do it on the plain benchmark,** at its threshold of 55 and with no extra mast. With
  a quarter of a second between them, 58 to 74 MB of a pack was left, and nothing was printed.
- **The harm is small.** The old pack is kept, and the next save to that name removes the file.

### What else was tried
All of it was run through the built program.
- **Sites of several parts.** `loads`, text and pictures agreed with a new model of the spec on 723
  sites of 65,535 to 360,000 patches and 1 to 257 masts. Runs and site sizes fell on each side of a
  part's edge, with up to 65,535 people on a patch. The packs were the same byte for byte on fewer
  cores, and without AVX-512 (144 of them, under valgrind).
- **Past 32 bits, and other sizes.** A site of 4.55 billion patches and a pack of 4.6 GB gave the
  right loads and pixels. A tree that forks at each of 40,000 levels packed, and passed `check`. At
  the benchmark's size, text maps made the same pack as binary ones, but took 24 s and 3 GB.
- **Failing and slow calls.** About 1,500 runs each had a file call refused, interrupted or failed.
  None gave a wrong answer or a damaged output, though a few left the hidden file. Readers that
  stalled for five minutes got every byte, and a save outlasted syncs of 160 s.
- **A pack replaced while in use,** by a copy, a rename or in place. Each of 3,700 runs answered for
  the old pack or the new, or refused.
- **Odd outputs and slips.** Paths with `..` or a last slash, links that dangle or loop, long names,
  `/dev/fd`, closed streams, and misspelled lists and numbers.

### For the owner to decide
These add to the six above. Most serious first.
1. **Leaving out the crowd's name makes mast 1's map the crowd.** On the sample,
   `pack --crowd mast?.pgm --threshold 58 -o site.pack` exits 0. `loads` then shows 85,584 people
   and not 16,427, and every mast's number is one too low. It's like the two slips that are already
   refused. No command shows which crowd or threshold a pack was made with. Should one?
2. **A text map that's cut inside its last value is accepted.** Take a crowd `P2 2 1 1000 5 950` and
   a mast `P2 2 1 255 99 120`, each with a newline. If the mast's map loses two bytes, 950 people
   show as without service. Only the last patch can be wrong. Should a last value need a space or a
   newline after it?
3. **README.md's 40 s for the slowest search doesn't hold for `--down 2`.** With 6,325 masts that
   all border each other, it took 21 minutes. That site has 254 GB of maps, so no crew is likely to
   have it.
4. **`pack` needs about 20 more open files than it has binary maps,** where NOTES.md says one for
   each. With 40 maps and `ulimit -n` from 54 to 56, it sometimes stops with exit code 102 and
   leaves the hidden file. A limit that's only soft does no harm.
