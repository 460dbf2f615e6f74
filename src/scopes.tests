// Makes up the scope of a search, and reads loads from fallbacks slowly.
import bitset { BitSet }
import random
import ./fallback { Fallbacks }
import ./mast { Mast }
import ./model
import ./outage { Outage, Scope }

pub fn random_scope(seed: u64, mast_count: Size) -> Scope {
  var rng = random.new(seed), failed = BitSet(), safe = BitSet()
  odds = 3 + rng.below(12)
  for mast in 1..=mast_count {
    match rng.below(odds) {
      0 => failed.add(mast)
      1 => safe.add(mast)
      else => {}
    }
  }

  Scope { mast_count: Mast(mast_count), failed, safe, size: 1 + rng.below(3) }
}

// Every set of the scope's masts that's of its size or smaller.
pub fn sets_in(scope: Scope) -> List<List<Int>> {
  var left = List<Int>()
  for mast in 1..=Int(scope.mast_count) {
    if not scope.failed.has(mast) and not scope.safe.has(mast) { left.push(mast) }
  }

  model.subsets(left, scope.size)
}

// The people without service, and then each mast's load.
pub fn loads_in(fallbacks: Fallbacks, set: [Int]) -> List<Int> {
  var loads = List.filled(Int(fallbacks.scope.mast_count) + 1, 0)
  for subset in model.subsets(set, 3) {
    var down = Outage {}
    for mast in subset { down = down.plus(Mast(mast)) }
    crowds = fallbacks.under(down) else continue
    for mast, crowd in crowds {
      if not set.has(mast) { loads[mast] += crowd }
    }
  }

  loads
}

pub fn check_fallbacks(fallbacks: Fallbacks, site: model.Site) {
  failed = fallbacks.scope.failed.list().map(mast => Int(mast))
  for set in sets_in(fallbacks.scope) {
    expect loads_in(fallbacks, set) == site.loads(failed + set)
  }
}
