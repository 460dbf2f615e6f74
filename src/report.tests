import random

const names: List<Text> = ["a.pgm", " a b ", "~", " ", "", "café", "a\tb", "\u{1b}[0m", "\u{7f}"]

test "the quick table is the plain one, whatever the names and loads" (seed: u64) {
  var rng = random.new(seed), failed = BitSet()
  choices = 1 + rng.below(names.size)
  loads = Loads {
    by_mast: List.filled_by(1 + rng.below(12), _ => rng.below(1 << rng.below(40))),
    unserved: rng.below(1 << rng.below(40)),
  }

  for mast in 1..=loads.by_mast.size {
    if rng.below(3) == 0 { failed.add(mast) }
  }

  maps = loads.by_mast.map(_ => names[rng.below(choices)])
  expect load_table(maps, failed, loads, none) == plain_load_table(maps, failed, loads, none)
}

test "each name gives the plain table" {
  maps = [names[each(0..names.size)]]
  loads = Loads { by_mast: [0], unserved: 0 }
  expect load_table(maps, BitSet(), loads, none) == plain_load_table(maps, BitSet(), loads, none)
}
