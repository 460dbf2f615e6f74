// The rule that gives a patch its mast, in the words that claims use. None of this is ever run.
//
// `levels[0]` is mast 1's signal at one patch. Where a mast is expected, 0 stands for none.
import bitset { BitSet }

// `signals[0]` has mast 1's signal at each patch.
pub spec fn levels_at(signals: [List<u16>], patch: Int) -> [u16] {
  claim result.size == signals.size
  claim every at in 0..signals.size { result[at] == (signals[at].get(patch) else 0) }

  signals.map(signal => signal.get(patch) else 0)
}

pub spec fn is_usable(mast: Int, levels: [u16], threshold: Int) -> Bool {
  1 <= mast <= levels.size and levels[mast - 1] > threshold
}

// Mast `a` is stronger than mast `b`, or as strong and with a lower number.
pub spec fn is_preferred(a: Int, b: Int, levels: [u16]) -> Bool {
  1 <= a <= levels.size
    and 1 <= b <= levels.size
    and (levels[a - 1] > levels[b - 1] or (levels[a - 1] == levels[b - 1] and a < b))
}

// A patch's ranking has every usable mast and no other, with the best first.
pub spec fn is_ranking(masts: [u16], levels: [u16], threshold: Int) -> Bool {
  (every mast in masts { is_usable(mast, levels, threshold) })
    and (every mast in 1..levels.size + 1 {
      if is_usable(mast, levels, threshold) { mast <= 65_535 and masts.has(u16(mast)) }
    })
    and every later in 0..masts.size {
      every earlier in 0..later { is_preferred(masts[earlier], masts[later], levels) }
    }
}

pub spec fn first_working(masts: [u16], failed: BitSet) -> u16 {
  if masts.find_where(mast => not failed.has(mast)) is some(at) { masts[at] } else { 0 }
}

// The first working mast of a patch's ranking is its strongest working mast above the threshold,
// and a tie goes to the lower number. A patch only goes without if it has no such mast.
pub proof fn a_ranking_finds_the_strongest_working_mast(
  masts: [u16],
  levels: [u16],
  threshold: Int,
  failed: BitSet,
) {
  require is_ranking(masts, levels, threshold)

  spec server = first_working(masts, failed)
  claim server == 0
    or (1 <= server <= levels.size and levels[server - 1] > threshold and not failed.has(server))
  claim every other in 1..levels.size + 1 {
    if levels[other - 1] > threshold and not failed.has(other) {
      server != 0
        and levels[server - 1] >= levels[other - 1]
        and if levels[server - 1] == levels[other - 1] { server <= other }
    }
  }
}

// Some people, and the ranking of the ground that they're on.
pub spec data Counted { masts: List<u16>, crowd: Int }

// All that's ever asked about people. Mast 0's load is the people without service.
pub spec type Question = whole_crowd | load(mast: u16, failed: BitSet)

pub spec fn Question.counts(self, masts: [u16]) -> Bool {
  match self {
    :whole_crowd => true
    :load(mast, failed) => first_working(masts, failed) == mast
  }
}

pub spec fn crowd_in(rankings: [Counted], question: Question) -> Int {
  rankings.sum(ranking => if question.counts(ranking.masts) { ranking.crowd } else { 0 })
}

// The same rankings, with some masts put before each.
pub spec fn behind(front: [u16], rankings: [Counted]) -> [Counted] {
  rankings.map(ranking => Counted { masts: front + ranking.masts, crowd: ranking.crowd })
}
