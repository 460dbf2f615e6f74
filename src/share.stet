// What a walk of the tree finds for one set of failures.
import bitset { BitSet }
import ./ranking { Mast }

// Consecutive rankings that go to one mast, or to none. They start where the share before ends.
pub data Share { server: Mast?, rankings_end: Int, crowd: Size }

// `by_mast[0]` is mast 1's load.
pub data Loads { by_mast: List<Int>, unserved: Int }

pub spec fn can_serve(server: Mast?, mast_count: Mast, failed: BitSet) -> Bool {
  if server is some(mast) { 1 <= mast <= mast_count and not failed.has(mast) } else { true }
}

pub spec fn Loads.total(self) -> Int { @by_mast.sum() + @unserved }

// Every mast has a load, nothing is negative, and a failed mast carries nobody.
pub spec fn Loads.is_sound(self, mast_count: Mast, failed: BitSet) -> Bool {
  @by_mast.size == mast_count and @unserved >= 0 and every index, load in @by_mast {
    load >= 0 and if failed.has(index + 1) { load == 0 }
  }
}
