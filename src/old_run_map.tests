import ./ground { Ground }
import ./share { Share }
import ./tally { Counter }

// Tallies patches that each hear just the one mast, or none.
fn tally_of(levels: List<u16>) -> Tally {
  var counter = Counter(0)
  counter.add([levels], levels)
  counter.finish()
}

// Ranking 1 is lost, and there's no ranking 2.
fn stretches_of(runs: List<u8>) -> List<(Ground, Int)> {
  legend = Legend([Share { server: none, rankings_end: 2, crowd: 0 }], tells_masts_apart: true)
  map = RunMap { width: 3, height: 3, runs }
  map.stretches(legend).map(stretch => (stretch.ground, stretch.length))
}

test "a run goes on from one part into the next" {
  tallies = [tally_of([0, 0, 9]), tally_of([9, 9, 9]), tally_of([9, 0, 0])]
  expect encode_runs(tallies, [[0, 1], [1], [1, 0]]) == [0, 2, 1, 5, 0, 2]
  expect encode_runs([tally_of([9, 9])], [[1]]) == [1, 2]
}

test "each run has its ranking's ground" {
  expect stretches_of([0, 2, 1, 5, 0, 2]) == [(:never_covered, 2), (:lost, 5), (:never_covered, 2)]
}

test "runs have to cover the site exactly, with rankings that the tree has" {
  expect stretches_of([0, 8]) fails Damaged {}
  expect stretches_of([0, 10]) fails Damaged {}
  expect stretches_of([0, 9, 1, 1]) fails Damaged {}
  expect stretches_of([1, 0, 0, 9]) fails Damaged {}
  expect stretches_of([2, 9]) fails Damaged {}
}
