const shares = [
  Share { server: none, rankings_end: 2, crowd: 0 },
  Share { server: 7, rankings_end: 3, crowd: 0 },
  Share { server: 7, rankings_end: 4, crowd: 0 },
  Share { server: 2, rankings_end: 6, crowd: 0 },
]

type Rows { rows: List<List<Span>> = [] }

Rows is Canvas {
  fn add_row(edit self, spans: [Span]) { @rows.push(copy spans) }
}

test "rankings that go to one mast make one range, and only the empty one was never covered" {
  legend = Legend(shares, tells_masts_apart: true)
  expect legend.range_of(0) == Range { ground: :never_covered, start: 0, end: 1 }
  expect legend.range_of(1) == Range { ground: :lost, start: 1, end: 2 }
  expect legend.range_of(2) == Range { ground: :served(7), start: 2, end: 4 }
  expect legend.range_of(5) == Range { ground: :served(2), start: 4, end: 6 }
  expect legend.range_of(6) fails Damaged {}
}

test "served ground is all one range if masts aren't told apart" {
  expect Legend(shares, tells_masts_apart: false).range_of(5)
    == Range { ground: :served(1), start: 2, end: 6 }
}

test "stretches of one ground make one span, which is cut at the end of each row" {
  var painter = Painter(Rows {}, 3)
  painter.add([Stretch { ground: :never_covered, length: 1 }])
  painter.add([Stretch { ground: :served(7), length: 1 }])
  painter.add([Stretch { ground: :served(7), length: 5 }, Stretch { ground: :lost, length: 2 }])
  expect painter.finish().rows == [
    [
      Span { ground: :never_covered, start: 0, end: 1 },
      Span { ground: :served(7), start: 1, end: 3 },
    ],
    [Span { ground: :served(7), start: 0, end: 3 }],
    [Span { ground: :served(7), start: 0, end: 1 }, Span { ground: :lost, start: 1, end: 3 }],
  ]
}

test "every number is in the range that a plain search finds" (lengths: List<u8>) {
  var uneven = List<Share>(), end = 1
  for index, length in lengths {
    end += if length % 4 == 0 { Int(length) } else { 1 }
    uneven.push(Share { server: u16(1 + index % 3), rankings_end: end, crowd: 0 })
  }

  legend = Legend(uneven, tells_masts_apart: true)
  for number in 0..end {
    expect legend.range_of(number) == legend.ranges.first_where(range => number < range.end)
  }
}
