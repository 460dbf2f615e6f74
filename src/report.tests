import random

const names: List<Text> = ["a.pgm", " a b ", "~", " ", "", "café", "a\tb", "\u{1b}[0m", "\u{7f}"]

test "the quick table is the general one, whatever the names and loads" (seed: u64) {
  var rng = random.new(seed), failed = BitSet()
  choices = 1 + rng.below(names.size)
  loads = Loads {
    by_mast: List.filled_by(1 + rng.below(12), _ => rng.below(1 << rng.below(40))),
    unserved: rng.below(1 << rng.below(40)),
  }

  for mast in 1..=loads.by_mast.size {
    if rng.below(3) == 0 { failed.add(mast) }
  }

  crowd = loads.by_mast.sum() + loads.unserved
  maps = loads.by_mast.map(_ => names[rng.below(choices)])
  expect load_table(maps, crowd, failed, loads) == general_table(maps, crowd, failed, loads)
}

test "each name gives the general table" {
  maps = [names[each(0..names.size)]]
  loads = Loads { by_mast: [0], unserved: 0 }
  expect load_table(maps, 0, BitSet(), loads) == general_table(maps, 0, BitSet(), loads)
}
