import ./ground { Ground }
import ./share { Share }

// Ranking 1 is lost, and there's no ranking 2.
fn stretches_of(runs: List<u8>) -> List<(Ground, Int)> {
  legend = Legend([Share { server: none, rankings_end: 2, crowd: 0 }], tells_masts_apart: true)
  map = RunMap { patch_count: 9, runs }
  map.stretches(legend).map(stretch => (stretch.ground, stretch.length))
}

test "each run has its ranking's ground" {
  expect stretches_of([0, 2, 1, 5, 0, 2]) == [(:never_covered, 2), (:lost, 5), (:never_covered, 2)]
}

test "runs have to cover the site exactly, with rankings that the tree has" {
  expect stretches_of([0, 8]) fails Damaged {}
  expect stretches_of([0, 10]) fails Damaged {}
  expect stretches_of([0, 9, 1, 1]) fails Damaged {}
  expect stretches_of([1, 0, 0, 9]) fails Damaged {}
  expect stretches_of([2, 9]) fails Damaged {}
}
