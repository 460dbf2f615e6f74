import ./tally { Counter }

// Tallies patches that each hear just the one mast, or none.
fn tally_of(levels: List<u16>) -> Tally {
  var counter = Counter(0)
  counter.add([levels], levels)
  counter.finish()
}

fn spans_of(runs: List<u8>) -> List<(Int, Int, Int, Int)> {
  var spans = List<(Int, Int, Int, Int)>()
  map = RunMap { width: 3, height: 3, runs }
  map.each_span(2, (number, row, start, end) => spans.push((number, row, start, end)))
  spans
}

test "a run goes on from one part into the next" {
  tallies = [tally_of([0, 0, 9]), tally_of([9, 9, 9]), tally_of([9, 0, 0])]
  expect encode_runs(tallies, [[0, 1], [1], [1, 0]]) == [0, 2, 1, 5, 0, 2]
  expect encode_runs([tally_of([9, 9])], [[1]]) == [1, 2]
}

test "a run is cut at the end of each row" {
  expect spans_of([0, 2, 1, 5, 0, 2])
    == [(0, 0, 0, 2), (1, 0, 2, 3), (1, 1, 0, 3), (1, 2, 0, 1), (0, 2, 1, 3)]
}

test "runs have to cover the site exactly, with rankings that the tree has" {
  expect spans_of([0, 8]) fails Damaged {}
  expect spans_of([0, 10]) fails Damaged {}
  expect spans_of([0, 9, 1, 1]) fails Damaged {}
  expect spans_of([1, 0, 0, 9]) fails Damaged {}
  expect spans_of([2, 9]) fails Damaged {}
}
