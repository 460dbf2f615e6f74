# masts

Works out a festival site's coverage when masts fail. It ranks the usable masts at each patch of
ground once, and merges the rankings into a prefix tree with crowd totals. After that, the loads for
any set of failures come from the tree alone. The map is kept only as runs of ranking numbers, for
drawing.

Each patch goes to its strongest working mast above the threshold. A tie goes to the lower number.

## Running it
Build it with `stet build -o tmp/masts`. sample/ has a small site with six masts.

    $ tmp/masts pack --crowd sample/crowd.pgm --threshold 58 -o tmp/site.pack sample/mast?.pgm

    $ tmp/masts loads tmp/site.pack --failed 2,5
    mast         people  map
    1              2004  sample/mast1.pgm
    2            failed  sample/mast2.pgm
    3              3248  sample/mast3.pgm
    4              3578  sample/mast4.pgm
    5            failed  sample/mast5.pgm
    6              2547  sample/mast6.pgm
    no service     5050
    whole crowd   16427

    $ tmp/masts draw tmp/site.pack --failed 2,5 --columns 36
    .............+#######++.............
    ............+#########+.............
    ...........++########++.............
    ...........+++++######+.............
    ................+#####++............
    ...............++#######+++.........

    # no service   + partly served   . served   (each is 2 by 4 patches)

    $ tmp/masts draw tmp/site.pack --failed 2,5 --png tmp/holes.png

- **Maps** are PGM files of one size, text (P2) or binary (P5), with a value from 0 to 65,535 for
  each patch. In the crowd's map that's a number of people. In a mast's it's a signal, on any scale
  where higher is stronger. The sample uses dBm plus 150, so its threshold is -92 dBm.
- **Masts** are numbered from 1, in the order that their maps are given. A shell puts mast10.pgm
  before mast2.pgm, so check the names that `loads` prints.
- **In the picture,** ground that the failures cut off is red, ground that never had service is
  charcoal, and the rest has a pale tint for its mast.
- **The exit code** is 2 for a bad argument, map or pack, and 3 if output can't be written.
- **Packs from the first version** still open, and give the same answers. Pack again to make them
  quick. sample/old.pack is one.

## Speed
`python3 bench/planning_run.py FOLDER tmp/masts` makes up a site of 4,000 by 3,000 patches and 120
masts (1.4 GB of binary maps), and times a planning run on it. On four cores with AVX-512, with the
maps already cached, the whole run takes 1.6 s, or 1.9 s with AVX2 alone.

| Command | Time | Memory |
|-|-|-|
| `pack`, into 46 to 149 MB as the threshold falls | 0.17 s on average | 85 to 250 MB |
| `loads`, with one mast down | 0.5 ms | 3 MB |
| `loads`, with 60 down | 2 ms | 3 MB |
| `draw`, as text | 3 ms | 5 MB |
| `draw`, as a picture | 6 ms | 7 MB |

Packing is quickest with at most 255 masts, and no signal map whose maximum is over 255.

## What's proved
- Whenever loads are worked out, they and the people without service add up to the crowd that the
  pack records. None of them is negative, and a failed mast carries nobody. The sum holds because
  each page of the tree is checked against its total as it's read, and the pack is refused if it
  doesn't match.
- No tree, however damaged, can crash the walk that works out the loads.
- The `loads` command never asks for the pack's map.
- The keys that masts are sorted by follow the rule: only a signal above the threshold counts, the
  stronger mast comes first, and a tie goes to the lower number.
- In a picture, ground without service never gets a mast's place in the palette.

## What's only tested
- That each patch really goes to the right mast, that the pack's crowd is the total of the crowd's
  map, and that a sound pack is never refused. Sorting, merging, the tree, the printed loads and the
  text drawing are compared with a slow model of the spec on generated sites.
- That the picture is a valid PNG, and agrees with the maps and the loads, on a large site.
- That malformed maps are refused, and so are damaged packs. Each piece of a pack is checked against
  its checksum whenever it's read, and no answer uses a piece that wasn't.
- That packs from the first version give the same answers.
- That an output never replaces an input, and is saved whole or not at all, even in a power cut.

## The code
- **Ranking.** `pgm` and `survey` read the maps a part at a time. `narrow` or `ranking` ranks each
  `block` of patches with a vector sorting network, in the bytes that `spelling` describes.
- **Merging.** `tally` merges most of a part's identical rankings, and keeps them in a `bucket` for
  each first mast. `merge` then has `sorting` and `branch` make each mast's branch of the tree.
- **The file.** `pack` holds the `site`, the `tree` and the `run_map`, each in one `section` or
  many, and writes them to an `output`. The three `old_` modules read the first version's packs.
- **Answers.** `tree` finds each mast's `share` for a set of failures, and `report` prints the
  loads. `run_map` and `ground` turn shares back into ground, which `sketch` and `picture` draw.
