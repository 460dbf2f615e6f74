// What a walk of the tree finds for one set of failures.
import ./ranking { Mast }

// Consecutive rankings that go to one mast, or to none. They start where the share before ends.
pub data Share { server: Mast?, rankings_end: Int, crowd: Size }

// `by_mast[0]` is mast 1's load.
pub data Loads { by_mast: List<Int>, unserved: Int }

pub fn Loads.add(edit self, shares: [Share]) {
  for share in shares {
    if share.server is some(mast) {
      @by_mast[mast - 1] += share.crowd
    } else {
      @unserved += share.crowd
    }
  }
}
