// Why counting the holes in each cell, a span at a time, gives the right marks.
part of sketch

spec fn holes_in(row: [Ground], left: Int, right: Int) -> Int {
  decreases max(right - left, 0)
  claim 0 <= result <= max(right - left, 0)
  claim (result == 0) == every x in left..right { not is_hole(row, x) }
  claim (result == max(right - left, 0)) == every x in left..right { is_hole(row, x) }

  if right <= left {
    0
  } else {
    holes_in(row, left, right - 1) + Int(is_hole(row, right - 1))
  }
}

spec fn holes(rows: [List<Ground>], left: Int, right: Int) -> Int {
  last = rows.last() else return 0
  holes(rows[..rows.size - 1], left, right) + holes_in(last, left, right)
}

proof fn holes_give_the_mark(rows: [List<Ground>], left: Int, right: Int) {
  require left < right
  decreases rows.size
  claim 0 <= holes(rows, left, right) <= rows.size * (right - left)
  claim (holes(rows, left, right) == 0) == is_all_served(rows, left, right)
  claim (holes(rows, left, right) == rows.size * (right - left)) == is_all_holes(rows, left, right)

  if rows.size > 0 { holes_give_the_mark(rows[..rows.size - 1], left, right) }
}

// A stretch of one ground adds to a cell's holes just where the two overlap.
proof fn holes_of_a_span(row: [Ground], span: Span, left: Int, right: Int) {
  require span.start <= span.end <= row.size,
    every x in span.start..span.end { row[x] == span.ground }
  decreases right - left
  claim holes_in(row, left, min(right, span.end))
    == holes_in(row, left, min(right, span.start))
      + if span.ground is :served(_) { 0 } else { overlap(span, left, right) }

  if left < right { holes_of_a_span(row, span, left, right - 1) }
}

spec fn overlap(span: Span, left: Int, right: Int) -> Int {
  max(min(span.end, right) - max(span.start, left), 0)
}

// The holes of a row, as far as column `end`, have been added to the counts.
spec fn are_counted(
  counts: [Int],
  before: [Int],
  row: [Ground],
  end: Int,
  cell_width: Size,
) -> Bool {
  counts.size == before.size and every cell, count in counts {
    count == before[cell] + holes_in(row, cell * cell_width, min((cell + 1) * cell_width, end))
  }
}

proof fn one_more_span(
  counts: [Int],
  before: [Int],
  first: [Int],
  row: [Ground],
  span: Span,
  cell_width: Size,
) {
  require span.start <= span.end <= row.size,
    every x in span.start..span.end { row[x] == span.ground }
  require are_counted(before, first, row, span.start, cell_width), counts.size == before.size
  require every cell, count in counts {
    count
      == before[cell]
        + if span.ground is :served(_) {
          0
        } else {
          overlap(span, cell * cell_width, (cell + 1) * cell_width)
        }
  }

  claim are_counted(counts, first, row, span.end, cell_width)

  prove every cell in 0..counts.size {
    counts[cell]
      == first[cell] + holes_in(row, cell * cell_width, min((cell + 1) * cell_width, span.end))
  } by {
    holes_of_a_span(row, span, cell * cell_width, (cell + 1) * cell_width)
  }
}

spec fn marks(counts: [Int], row_count: Int, width: Side, cell_width: Size) -> [u8] {
  claim result.size == counts.size

  range_list(0, counts.size).map(cell => {
    patches = row_count * min(cell_width, width - cell * cell_width)
    if counts[cell] == 0 { u8('.') } else if counts[cell] < patches { '+' } else { '#' }
  })
}

proof fn counts_give_the_line(counts: [Int], rows: [List<Ground>], width: Side, cell_width: Size) {
  require cell_width >= 1, counts.size == width.ceil_div(cell_width)
  require every cell, count in counts {
    count == holes(rows, cell * cell_width, min((cell + 1) * cell_width, width))
  }

  claim marks(counts, rows.size, width, cell_width) == line_for(rows, width, cell_width)

  prove every cell in 0..counts.size {
    marks(counts, rows.size, width, cell_width)[cell] == line_for(rows, width, cell_width)[cell]
  } by {
    (left, right) = (cell * cell_width, min((cell + 1) * cell_width, width))
    holes_give_the_mark(rows, left, right)
  }
}

proof fn one_more_row(
  after: Sketch,
  before: Sketch,
  counts: [Int],
  rows: [List<Ground>],
  row: [Ground],
) {
  spec (width, cell_width, cell_height) = (before.width, before.cell_width, before.cell_height)

  require before.has_drawn(rows), rows.size < before.height, row.size == width
  require are_counted(counts, before.unserved, row, row.size, cell_width)
  require after == Sketch { ..before, row: after.row, text: after.text, unserved: after.unserved }
  require after.row == before.row + 1, after.unserved.size == counts.size
  require if before.row % cell_height + 1 == cell_height or after.row == after.height {
    after.text.bytes
        == before.text.bytes
          + marks(counts, before.row % cell_height + 1, width, cell_width)
          + ['\n']
      and every count in after.unserved { count == 0 }
  } else {
    after.text == before.text and after.unserved == counts
  }

  claim after.has_drawn(rows + [row])

  (top, all) = (rows.size - rows.size % cell_height, rows + [row])

  counts_give_the_line(counts, all[top..], width, cell_width)
}
