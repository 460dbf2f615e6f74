# masts

Works out a festival site's coverage when masts fail. It ranks the usable masts at each patch of
ground once, and merges the rankings into a prefix tree with crowd totals. After that, the loads for
any set of failures come from the tree alone. The map is kept only as runs of ranking numbers, for
drawing.

Each patch goes to its strongest working mast above the threshold. A tie goes to the lower number.

## Running it
Build it with `stet build -o tmp/masts`. sample/ has a small site with six masts.

    $ tmp/masts pack --crowd sample/crowd.pgm --threshold 58 -o tmp/site.pack sample/mast?.pgm

    $ tmp/masts loads tmp/site.pack --failed 2,5
    mast         people  map
    1              2004  sample/mast1.pgm
    2            failed  sample/mast2.pgm
    3              3248  sample/mast3.pgm
    4              3578  sample/mast4.pgm
    5            failed  sample/mast5.pgm
    6              2547  sample/mast6.pgm
    no service     5050
    whole crowd   16427

    $ tmp/masts draw tmp/site.pack --failed 2,5 --columns 36
    .............+#######++.............
    ............+#########+.............
    ...........++########++.............
    ...........+++++######+.............
    ................+#####++............
    ...............++#######+++.........

    # no service   + partly served   . served   (each is 2 by 4 patches)

    $ tmp/masts draw tmp/site.pack --failed 2,5 --png tmp/holes.png

- **Maps** are PGM files of one size, text (P2) or binary (P5), with a value from 0 to 65,535 for
  each patch. In the crowd's map that's a number of people. In a mast's it's a signal, on any scale
  where higher is stronger. The sample uses dBm plus 150, so its threshold is -92 dBm.
- **Masts** are numbered from 1, in the order that their maps are given. A shell puts mast10.pgm
  before mast2.pgm, so check the names that `loads` prints.
- **In the picture,** ground that the failures cut off is red, ground that never had service is
  charcoal, and the rest has a pale tint for its mast.
- **The exit code** is 2 for a bad argument, map or pack, and 3 if output can't be written.

On four cores, a site of 4,096 by 4,096 patches and 100 masts (1.7 GB of binary maps, already
cached) packs into 43 MB in 0.4 s, using 365 MB of memory. Its loads then take 4 ms, or 17 ms with
every mast down, and a picture takes 60 ms. `test/large_site.py 4096 100` makes that site.

## What's proved
- Whenever loads are worked out, they and the people without service add up to the crowd that the
  pack records. None of them is negative, and a failed mast carries nobody.
- No tree, however damaged, can crash the working out of loads.
- The `loads` command never asks for the pack's map.
- The keys that masts are sorted by follow the rule: only a signal above the threshold counts, the
  stronger mast comes first, and a tie goes to the lower number.
- In a picture, ground without service never gets a mast's place in the palette.

## What's only tested
- That each patch really goes to the right mast, that the pack's crowd is the total of the crowd's
  map, and that a sound pack is never refused. Sorting, merging, the tree, the printed loads and the
  text drawing are compared with a slow model of the spec on generated sites.
- That the picture is a valid PNG, and agrees with the maps and the loads, on a large site.
- That malformed maps are refused, and so are damaged packs. Each section of a pack is checked
  against its checksum whenever it's read.
- That an output never replaces an input, and is saved whole or not at all, even in a power cut.

## The code
Packing goes through `pgm` and `survey` (reading maps), `ranking` (a vector sorting network), `tally`
(merging identical rankings), `merge` (building the tree) and `pack` (the file). `tree` answers for
a set of failures, and `report` prints that. `run_map` and `ground` turn it back into ground, which
`sketch` and `picture` draw.
