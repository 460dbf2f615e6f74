// What a walk of the tree finds for one set of failures.
import bitset { BitSet }
import ./mast { Mast }
import ./rule { Counted, first_working }

// Consecutive rankings that go to one mast, or to none. They start where the share before ends.
pub data Share { server: Mast?, rankings_end: Int, crowd: Size }

// `by_mast[0]` is mast 1's load.
pub data Loads { by_mast: List<Int>, unserved: Int }

pub spec fn can_serve(server: Mast?, mast_count: Mast, failed: BitSet) -> Bool {
  if server is some(mast) { 1 <= mast <= mast_count and not failed.has(mast) } else { true }
}

pub spec fn Loads.total(self) -> Int { @by_mast.sum() + @unserved }

pub fn Loads.whole_crowd(self) -> Int {
  claim result == @total()

  @by_mast.sum() + @unserved
}

// Every mast has a load, nothing is negative, and a failed mast carries nobody.
pub spec fn Loads.is_sound(self, mast_count: Mast, failed: BitSet) -> Bool {
  @by_mast.size == mast_count and @unserved >= 0 and every index, load in @by_mast {
    load >= 0 and if failed.has(index + 1) { load == 0 }
  }
}

// Each mast carries just the people whose first working mast it is, and the rest have no service.
pub spec fn Loads.are_for(self, rankings: [Counted], failed: BitSet) -> Bool {
  every mast: Mast { @of(mast) == rule.crowd_in(rankings, :load(mast, failed)) }
}

pub spec fn Loads.of(self, mast: Mast) -> Int {
  if mast == 0 { @unserved } else { @by_mast.get(mast - 1) else 0 }
}

// Each ranking is in a share of its first working mast, and the shares add up to the right loads.
pub spec fn are_for(shares: [Share], rankings: [Counted], failed: BitSet) -> Bool {
  opaque
  ranking_count(shares) == rankings.size
    and (every number, ranking in rankings {
      server_at(shares, number) == first_working(ranking.masts, failed)
    })
    and every mast: Mast {
      load_in(shares, mast) == rule.crowd_in(rankings, :load(mast, failed))
    }
}

pub spec fn are_in_order(shares: [Share]) -> Bool {
  every later in 0..shares.size {
    every earlier in 0..later { shares[earlier].rankings_end <= shares[later].rankings_end }
  }
}

pub spec fn ranking_count(shares: [Share]) -> Int { shares.last()?.rankings_end else 0 }

// The mast that a ranking goes to, or 0 for none.
pub spec fn server_at(shares: [Share], number: Int) -> Mast {
  at = shares.find_where(share => number < share.rankings_end) else return 0
  shares[at].server else 0
}

pub spec fn load_in(shares: [Share], mast: Mast) -> Int {
  shares.sum(share => if (share.server else 0) == mast { share.crowd } else { 0 })
}
