# masts

`masts` is for the crew that puts up temporary cell masts at a festival. It tells them what happens
when masts fail: how many people each remaining mast has to carry, which ground is left without
service, and which failures would hurt most.

The site is divided into a grid of *patches*. The crew brings a map of each mast's signal on every
patch, and a map of the crowd. Each patch goes to its strongest working mast above a signal
threshold, and a tie goes to the lower mast number. The maps are read once and saved as a *pack*,
which then answers for any set of failures, usually in milliseconds.

## A first run
The folder sample/ has a small site with six masts. From the top of the project, build the program
with `stet build -o tmp/masts`. Then pack the site, and ask for the loads with masts 2 and 5 down.

    $ tmp/masts pack --crowd sample/crowd.pgm --threshold 58 -o tmp/site.pack sample/mast?.pgm
    masts: packed 6 masts, and a crowd of 16427 from sample/crowd.pgm

    $ tmp/masts loads tmp/site.pack --failed 2,5
    mast         people  map
    1              2004  sample/mast1.pgm
    2            failed  sample/mast2.pgm
    3              3248  sample/mast3.pgm
    4              3578  sample/mast4.pgm
    5            failed  sample/mast5.pgm
    6              2547  sample/mast6.pgm
    no service     5050
    whole crowd   16427

So 5,050 of the 16,427 people would have no service. The examples below all use this pack.

## The commands
Each command lists its options with `--help`. The exit code is 2 for a bad argument, map or pack,
and 3 if output can't be written.

### `pack` reads the maps
A pack is for one threshold and one crowd, so pack again to change either. A signal that's exactly
at the threshold isn't usable.

- **Read the line that `pack` ends with,** on standard error. If the crowd's name is left out, a
  mast's map is taken as the crowd, and that line is where it shows.
- **Maps** are PGM files of one size, text (P2) or binary (P5), with a value from 0 to 65,535 for
  each patch. In the crowd's map that's a number of people. In a mast's it's a signal, on any scale
  where higher is stronger. The sample uses dBm plus 150, so its threshold is -92 dBm.
- **Signal maps have to use one scale,** since their values are taken as they stand. `pack` warns if
  one's header has a maximum over 255 and another's doesn't, and names the first of each kind. No
  other difference of scale is noticed. The crowd's map doesn't count.
- **Masts** are numbered from 1, in the order that their maps are given. A shell puts mast10.pgm
  before mast2.pgm, so check the names that `loads` prints. Two masts may share a map, but the
  crowd's map is refused as a mast's.

### `loads` prints each mast's load
`--failed` names the masts that are down. With `--capacity`, the table also shows how far each mast
is *over*, which is the number of people that it carries past its capacity. They stay with that
mast, since a capacity never moves a patch to another.

    $ tmp/masts loads tmp/site.pack --failed 2,5 --capacity 3000,4=3500
    mast         people  capacity  over  map
    1              2004      3000     0  sample/mast1.pgm
    2            failed      3000     0  sample/mast2.pgm
    3              3248      3000   248  sample/mast3.pgm
    4              3578      3500    78  sample/mast4.pgm
    5            failed      3000     0  sample/mast5.pgm
    6              2547      3000     0  sample/mast6.pgm
    no service     5050
    whole crowd   16427             326

- **Capacities** go from 0 to 1,000,000,000. A bare number is every mast's, and `M=N` is mast M's
  own, which outranks it. A mast with neither has no limit, shown as `-`. `--capacity` may be
  repeated.
- **Figures are written without commas.** So a list such as `4=3,500` is refused, where `M=N` has
  one to three digits in N, and is followed by a comma and a bare number of exactly three digits,
  with no space beside that comma. If you mean two items, write `500,4=3` or `'4=3, 500'`.

`--attendance N` scales the loads to the day's real count, from 1 to 1,000,000,000. The crowd stands
where it did, but is N people strong. It's refused for a pack with nobody in it.

    $ tmp/masts loads tmp/site.pack --failed 2,5 --attendance 21000
    mast         people  map
    1              2562  sample/mast1.pgm
    2            failed  sample/mast2.pgm
    3              4152  sample/mast3.pgm
    4              4574  sample/mast4.pgm
    5            failed  sample/mast5.pgm
    6              3256  sample/mast6.pgm
    no service     6456
    whole crowd   21000

- **Figures are rounded** to the nearest person, unless they then wouldn't add up to N. In that case
  those closest to a half go the other way, so three equal loads at 100 show as 34, 33 and 33.
- **Capacities aren't scaled.** Each `over` comes from the load that's shown, and their total is the
  sum of those figures, so it needn't be within a person of exact.

### `worst` finds the masts to protect
It tries every set of exactly `--down` more failures (1, 2 or 3, and 1 by default) on top of
`--failed`. Masts in `--safe` serve as usual, but are in no set. It takes `--capacity` as `loads`
does.

    $ tmp/masts worst tmp/site.pack --down 2 --capacity 3000,4=3500 --top 3
    down  hurt  no service  over  overloaded
    none  1394          31  1363  2,3,5
    3,6   6860        4285  2575  2,5
    3,5   6213        1813  4400  2,6
    5,6   6213        1688  4525  2,3

- A set's *hurt* is everyone without service, plus the total over. Losing an overloaded mast can
  lower it.
- The `none` row is the site as it stands. The `--top` worst sets follow (1 to 100,000, and 10 by
  default). More hurt comes first, then more people without service, and then lower mast numbers.
- It refuses a mast that's both failed and safe, too few masts left to fail, and a search of more
  than 20,000,000 sets. That allows 494 masts that may fail for `--down 3`, and 6,325 for
  `--down 2`.

### `draw` shows the ground without service
It prints text, which is shrunk to 80 columns unless `--columns` says otherwise. A character is only
`.` if all its patches are served.

    $ tmp/masts draw tmp/site.pack --failed 2,5 --columns 36
    .............+#######++.............
    ............+#########+.............
    ...........++########++.............
    ...........+++++######+.............
    ................+#####++............
    ...............++#######+++.........

    # no service   + partly served   . served   (each is 2 by 4 patches)

With `--png` it saves a picture instead. Ground that the failures cut off is red, ground that never
had service is charcoal, and the rest has a pale tint for its mast.

    $ tmp/masts draw tmp/site.pack --failed 2,5 --png tmp/holes.png

### `check` looks for damage
Check a pack after copying it, on the machine where it'll be used. `loads`, `worst` and `draw` read
only what they need, so they can pass over damage until the very outage that reaches it. `check`
reads every byte. If it says that the pack is damaged, copy it or pack it again.

    $ tmp/masts check tmp/site.pack
    the pack is sound

## Packs and pictures on disk
- An output is refused if it's a map, whatever its name. A pack may replace an old pack or picture,
  but a picture never replaces a pack.
- Ctrl-C stops a save, removes its unfinished file and keeps any old output. Press it once, since a
  second one counts as a kill.
- Packs from the first version still open, and give the same answers. Pack again to make them quick.
  sample/old.pack is one.

## Limits
- A text map that's cut inside its last value is accepted, since what's left is still a number. Its
  last patch then has the wrong value.
- `pack` keeps every binary map open, and needs up to about 20 more open files than it has binary
  maps. If the system's limit (`ulimit -Hn`) is lower, it may stop.
- A search is slow if every mast borders every other. The slowest with `--down 3` takes about 40 s,
  but one with `--down 2` and 6,325 such masts took 21 minutes.
- Maps and packs have to be files, and not pipes. A named pipe with no writer, given as an input,
  makes a command wait.

## Speed
`python3 bench/planning_run.py FOLDER tmp/masts` makes up a site of 4,000 by 3,000 patches and 120
masts (1.4 GB of binary maps), and times a planning run on it. On four cores with AVX-512, with the
maps already cached, the whole run takes 1.6 s, or 1.9 s with AVX2 alone.

| Command | Time | Memory |
|-|-|-|
| `pack`, into 46 to 149 MB as the threshold falls | 0.17 s on average | 85 to 250 MB |
| `loads`, with one mast down | 0.5 ms | 3 MB |
| `loads`, with 60 down | 2 ms | 3 MB |
| `draw`, as text | 3 ms | 5 MB |
| `draw`, as a picture | 6 ms | 7 MB |

`check` isn't part of that run. It takes about as long as a drawing with every mast down, which is
0.07 to 0.22 s on those packs, in 13 MB.

Nor is `worst`. With `--down 3` and capacities it takes 0.1 s on those packs, in 13 MB, or 0.2 s to
list 100,000 sets. A first-format pack of that site takes 0.5 s. A search at the limit of 20,000,000
sets takes about a second if each mast has a few neighbors, and far longer if each borders every
other (see Limits).

`--attendance` adds about 2 ms to `loads` with 65,535 masts, and too little to measure with 120.

Packing is quickest with at most 255 masts, and no signal map whose maximum is over 255.

## What's proved
What's *proved* holds for every input, and what's *tested* has only been tried on many. In short,
it's proved that each patch's masts are put in the right order, that people go to the first of them
that works, and that `worst` misses no worse set. But **no proof goes all the way from the maps to
the answer.** The steps that join the proved stages are only tested, and the next section lists
them. The proofs are about commands that give an answer, and they assume that no file changes while
it's read.

A patch's *ranking* is its usable masts, best first. `pack` merges the rankings into a prefix *tree*
with crowd totals, and the loads come from that tree alone. The pack's *map* is only for drawing,
and says which ranking each patch has. The tree is stored in pieces, and the map in *bands* of
patches. src/rule.stet states the rule that the proofs share.

**Packing,** once the maps are open and their text is parsed
- Every patch is ranked once, with the people that the crowd's map gives it. Its ranking has just
  the masts that are above the threshold there, strongest first, and a tie goes to the lower number.
- The first working mast in such a ranking is the patch's strongest working mast above the
  threshold.
- Merging identical rankings changes no patch's ranking. Nobody is lost, counted twice or moved to
  another mast, whichever masts fail.
- Each piece of the tree, and each band of the map, reads back as it was written.
- The people who are counted add up to the total of the crowd's map, and that's the figure that goes
  to be printed in `pack`'s last line. That the finished tree has that same total is **checked on
  every run**, and packing stops if it doesn't.

**Answering,** from a pack in today's format, as `pack` writes it
- Each mast's load is just the people whose first working mast it is, and the rest are without
  service.
- A drawing takes a patch as served just if its ranking has a working mast, as the loads do. No
  patch is dropped or moved as bands are cut into rows.
- In text, a character is `.` just if all its patches are served, and `#` just if none is, however
  far the site is shrunk.
- A picture never picks a mast's tint for ground without service. That the colors all differ, and
  that each pixel gets the right one, is only tested.

**Searching,** from a pack in today's format, as `pack` writes it
- A row's people without service, total over and overloaded masts are those that `loads` gives for
  the same failures and capacities, with no `--attendance`.
- No set that's left out ranks ahead of one that's listed, and none is left out unless the list is
  full. The list is in order, and has no set twice.
- Each listed set has exactly `--down` masts, and none is failed or safe.
- The rows that go to be printed are the site as it stands, and then just what the search found.

**Answering,** from any pack, in either format and however damaged
- Before any scaling, the loads and the people without service add up to the crowd that the pack
  records. In today's format that's **checked on every run**, and the pack is refused if they don't.
- No load is negative, and a failed mast carries nobody.
- Once `--failed` and `--safe` are parsed, the masts that count as failed or safe are just those
  that they name.
- Given one list of capacities, a mast has its own, or else the bare number, or else no limit. The
  list is refused just for two bare numbers, a mast given twice, or one that the pack lacks. Making
  that list from the `--capacity` options, and refusing a comma in a figure, are only tested.
- A mast is over by its load minus its capacity, and never by less than 0 or more than it carries.
- No bytes can crash the opening of a pack, or the walk of the tree that works out the loads. Nor
  can they crash the reading of a first-format map, or `check`'s pass over a first-format tree.
- `loads` and `worst` never draw from the pack's map. That they read none of its bytes is only
  tested.
- `worst` and `check` change no file. What `check` catches is only tested.

**Scaling** to an attendance, from any pack
- Each mast's load, and the people without service, are less than one person away from their exact
  values. The total over isn't always, since it adds up rounded loads.
- The loads and the people without service add up to the attendance. None is negative, and a figure
  of 0 stays 0, so a failed mast still carries nobody.
- An attendance that equals the pack's whole crowd changes no figure.
- Scaling fails just if there's nobody to scale.

**Saving**
- A pack or a picture is only saved once the system has said that its path leads to none of the
  command's inputs, and to no file that begins with `P2` or `P5`, as a map does.
- A picture is only saved once the system has said that its path leads to no file that begins with
  `MASTPAK`, as a pack does.
- A pack is only saved once the system has said that no mast's map is the same file as the crowd's.

## What's only tested
These steps join the proved stages, and are compared with a slow model of the spec on generated
sites:
- Reading the command line, and giving each mast the right map and name, in the order given.
- Putting a pack together: that each piece of the tree and each band of the map is added once and in
  order, that the map points to the right rankings, and that people with no mast are set aside.
- The order of a pack's pieces in its file, and its list of contents, which records the crowd and
  says where the tree and the bands are.
- That a drawing is given each band once and in order.
- Laying out the tables of loads and of sets, and printing an answer.
- In packs from the first version, that a ranking goes to its first working mast, in `loads` and in
  `worst`. Their drawings are only compared with those of two samples in today's format.

These are only tested too:
- Parsing a map's header and a text map's values, and that malformed maps are refused.
- That `pack` warns of signal maps of two depths, and ends with its line of masts and people.
- That a map which changes while it's being packed is refused, or else is packed as it was before
  the change or after it.
- Which way a scaled figure is rounded: to the nearest wherever those add up, and otherwise as
  NOTES.md says.
- That `worst` refuses too few masts and too many sets, and that no search crashes.
- That sound maps and packs are never refused, and that packing and drawing them never crashes.
- That the picture is a valid PNG, and agrees with the maps and the loads, on a large site.
- That damaged packs are refused. Each piece of a pack is checked against its checksum whenever it's
  read, and no answer uses a piece that wasn't.
- That `check` catches a changed, missing or added byte, and passes every pack that `pack` writes.
  It rests on the same checksums, which have 32 bits.
- That a pack which passes `check` is never refused by `loads`, `worst` or `draw`. The tests forge
  packs with sound checksums, in both formats, and try every set of failures on those that pass.
- That an output is saved if there's no reason to refuse it. That a map which takes the output's
  place while the inputs are read is kept, as is a pack which takes a picture's.
- That an output is saved whole or not at all, even in a power cut.
- That one Ctrl-C, SIGTERM or SIGHUP leaves no unfinished file, however slow the save is, and stops
  a slow pack within two seconds.

## The code
The modules are in src/, and a .tests file has the tests of the module that it's named for.

- **Commands.** `main` reads the command line, and runs `pack`, `loads`, `worst`, `draw` or `check`
  in src/commands/. There they share the `lists` that their options take, the `guards` on their
  files, and their `messages`.
- **Ranking.** `pgm` and `survey` read the maps a part at a time. `narrow` ranks each `block` of
  patches with a vector sorting network, in the bytes that `spelling` describes. `wide` does the
  same where a `mast`'s number or its level needs two bytes.
- **Merging.** `tally` merges most of a part's identical rankings, and keeps them in a `bucket` for
  each first mast. `merge` then has `sorting` and `branch` make each mast's branch of the tree.
  Cores hand on their scratch space as `spares`.
- **The file.** `pack` holds the `site`, the `tree` and the `run_map`, each in one `section` or
  many, with numbers as `varint` describes. It writes them to an `output`. `old_pack` reads the
  first version's packs, with `old_tree` and `old_run_map`.
- **Saving.** `saving` writes a pack or a picture whole or not at all. `occupant` refuses to replace
  a file that has to be kept, and `stopping` handles Ctrl-C.
- **Answers.** `tree` finds each mast's `share` for a set of failures, and `report` lays out the
  loads, scaled to any `attendance`. `run_map` and `ground` turn shares back into ground, which
  `sketch` and `picture` draw. `run_zlib` compresses the picture.
- **The search.** One walk of the tree fills a `fallback` table for every `outage` of up to three
  masts. An `outlook` keeps the loads and what's over `capacity` up to date from it, while `search`
  fails each set in turn.
- **Proofs.** `rule`, `pages` and `repeats` only define words for claims, and src/proofs/ has each
  module's lemmas. `stet doc FILE --code` prints a module without its proofs.
- **Tests.** model.tests is the slow model of the spec, and scenes.tests has the sites and helpers
  that the commands' tests share. The scripts in test/ run the built program.

To check a change, run `stet prove --thorough` and then `stet test --thorough --scripts`.
