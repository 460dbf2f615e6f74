// What each patch of ground gets after some masts have failed.
import ./ranking { Mast }
import ./run_map { RunMap }
import ./share { Share }

// `lost` ground has usable masts, but they've all failed.
pub type Ground = served(Mast) | lost | never_covered

// The columns `start..end` of one row.
pub data Span { ground: Ground, start: Size, end: Size }

// Passes `visit` each row's number and spans, from the top. It's given the same shares that the
// loads are added up from, so a drawing can't disagree with them.
pub fn each_row(map: RunMap, shares: [Share], visit: fn(Size, [Span])) {
  grounds = grounds_by_ranking(shares)
  var spans = List<Span>()
  map.each_span(grounds.size, (number, row, start, end) => {
    ground = grounds[number]
    if edit spans.last() is some(last) and last.ground == ground {
      last.end = end
    } else {
      spans.push(Span { ground, start, end })
    }

    if end == map.width {
      visit(row, spans)
      spans.clear()
    }
  })
}

fn grounds_by_ranking(shares: [Share]) -> List<Ground> {
  var grounds: List<Ground> = [:never_covered]
  for share in shares {
    grounds.grow_to(
      share.rankings_end,
      if share.server is some(mast) { :served(mast) } else { :lost },
    )
  }

  grounds
}

test "rankings that go to one mast make one span, and only the empty one was never covered" {
  shares = [
    Share { server: none, rankings_end: 2, crowd: 0 },
    Share { server: 7, rankings_end: 4, crowd: 0 },
  ]

  var rows = List<List<Span>>()
  map = RunMap { width: 3, height: 2, runs: [0, 1, 2, 1, 3, 2, 1, 2] }
  each_row(map, shares, (_, spans) => rows.push(copy spans))
  expect rows == [
    [
      Span { ground: :never_covered, start: 0, end: 1 },
      Span { ground: :served(7), start: 1, end: 3 },
    ],
    [Span { ground: :served(7), start: 0, end: 1 }, Span { ground: :lost, start: 1, end: 3 }],
  ]
}
