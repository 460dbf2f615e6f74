// Draws the ground without service as text, for a terminal.
part proofs/sketch

import ./ground { Canvas, Ground, Span, are_spans }
import ./pgm { Side }

pub type Columns = Int where it >= 1

// `unserved` counts the patches without service in each cell of the line that's being drawn.
pub type Sketch {
  pub readonly width: Side,
  pub readonly height: Side,
  pub readonly cell_width: Size,
  pub readonly cell_height: Size,
  unserved: List<Int>,
  row: Size = 0,
  text: Text = "",
}

pub spec fn is_hole(row: [Ground], x: Int) -> Bool { row.get(x) is not some(:served(_)) }

pub spec fn is_all_served(rows: [List<Ground>], left: Int, right: Int) -> Bool {
  every row in rows {
    every x in left..right { not is_hole(row, x) }
  }
}

pub spec fn is_all_holes(rows: [List<Ground>], left: Int, right: Int) -> Bool {
  every row in rows {
    every x in left..right { is_hole(row, x) }
  }
}

// A cell is `.` only if every patch of it is served, and `#` only if none is.
pub spec fn mark_for(rows: [List<Ground>], left: Int, right: Int) -> u8 {
  if is_all_served(rows, left, right) {
    '.'
  } else if is_all_holes(rows, left, right) {
    '#'
  } else {
    '+'
  }
}

pub spec fn line_for(rows: [List<Ground>], width: Side, cell_width: Size) -> [u8] {
  require cell_width >= 1

  range_list(0, width.ceil_div(cell_width))
    .map(cell => mark_for(rows, cell * cell_width, min((cell + 1) * cell_width, width)))
}

// A line for each `cell_height` rows, and one for any that are left over.
pub spec fn lines_for(
  rows: [List<Ground>],
  width: Side,
  cell_width: Size,
  cell_height: Size,
) -> [u8] {
  decreases rows.size

  if rows.is_empty() or cell_width < 1 or cell_height < 1 { return [] }
  top = rows.size - 1 - (rows.size - 1) % cell_height
  lines_for(rows[..top], width, cell_width, cell_height)
    + line_for(rows[top..], width, cell_width)
    + ['\n']
}

spec fn Sketch.has_drawn(self, rows: [List<Ground>]) -> Bool {
  if @cell_width < 1 or @cell_height < 1 or @row != rows.size { return false }
  top = if @row == @height { @row } else { @row - @row % @cell_height }
  @text.bytes == lines_for(rows[..top], @width, @cell_width, @cell_height)
    and @unserved.size == @width.ceil_div(@cell_width)
    and every cell, count in @unserved {
      count == holes(rows[top..], cell * @cell_width, min((cell + 1) * @cell_width, @width))
    }
}

// A site that's wider than `columns` is shrunk, so that a character stands for a cell of patches.
pub fn Sketch.new(width: Side, height: Side, columns: Columns) -> Sketch {
  claim result.shows([], width) and result.width == width and result.height == height

  cell_width = width.ceil_div(columns)

  // Characters are about twice as tall as they're wide, but a site that fits loses no detail.
  cell_height = if cell_width == 1 { 1 } else { 2 * cell_width }
  unserved = List.filled(width.ceil_div(cell_width), 0)
  Sketch { width, height, cell_width, cell_height, unserved }
}

pub Sketch is Canvas {
  spec fn shows(self, rows: [List<Ground>], width: Int) -> Bool {
    width == @width and (rows.size > @height or @has_drawn(rows))
  }

  fn add_row(edit self, spans: [Span]) {
    claim @width == old @width and @height == old @height
    claim @cell_width == old @cell_width and @cell_height == old @cell_height

    spec before = self
    count_row(edit @unserved, spans, @cell_width)
    spec counts = @unserved
    rows_in_cell = @row % @cell_height + 1
    @row += 1
    if rows_in_cell == @cell_height or @row == @height {
      put_line(edit @text, @unserved, rows_in_cell, @width, @cell_width)
      @unserved.fill(0)
    }

    prove every rows: List<List<Ground>> {
      every row: List<Ground> {
        if before.shows(rows, row.size) and are_spans(spans, row) and rows.size < @height {
          @has_drawn(rows + [row])
        }
      }
    } by {
      one_more_row(self, before, counts, rows, row)
    }
  }
}

pub fn Sketch.finish(take self) -> Text {
  // The text has the right mark for every cell of the site, so shrinking never hides a hole.
  claim every rows: List<List<Ground>> {
    if @shows(rows, @width) and rows.size == @height {
      lines_for(rows, @width, @cell_width, @cell_height).is_prefix_of(result.bytes)
    }
  }

  @text.add("\n{key(@cell_width, @cell_height)}\n")
  take @text
}

// Adds a row's patches without service to the counts of their cells.
inline fn count_row(edit counts: [Int], spans: [Span], cell_width: Size) {
  claim every row: List<Ground> {
    if are_spans(spans, row) and cell_width >= 1 {
      are_counted(counts, old counts, row, row.size, cell_width)
    }
  }

  for at, span in spans {
    invariant every row: List<Ground> {
      if are_spans(spans, row) and cell_width >= 1 {
        are_counted(
          counts,
          old counts,
          row,
          if at == 0 { 0 } else { spans[at - 1].end },
          cell_width,
        )
      }
    }

    spec before = counts
    if span.ground is not :served(_) { count_span(edit counts, span, cell_width) }
    prove every row: List<Ground> {
      if are_spans(spans, row) and cell_width >= 1 {
        are_counted(counts, old counts, row, span.end, cell_width)
      }
    } by {
      one_more_span(counts, before, old counts, row, span, cell_width)
    }
  }
}

// Adds a span's patches to the counts of the cells that it crosses.
fn count_span(edit counts: [Int], span: Span, cell_width: Size) {
  claim if span.start < span.end {
    every cell, count in counts {
      count == (old counts)[cell] + overlap(span, cell * cell_width, (cell + 1) * cell_width)
    }
  }

  for cell in span.start / cell_width..span.end.ceil_div(cell_width) {
    counts[cell] += min(span.end, (cell + 1) * cell_width) - max(span.start, cell * cell_width)
  }
}

inline fn put_line(edit text: Text, counts: [Int], row_count: Size, width: Side, cell_width: Size) {
  claim text.bytes == old text.bytes + marks(counts, row_count, width, cell_width) + ['\n']

  for cell, count in counts {
    text.push(mark(count, row_count * min(cell_width, width - cell * cell_width)))
  }

  text.push('\n')
}

// Even one patch without service shows, so shrinking never hides a hole.
fn mark(unserved: Int, patches: Int) -> Ascii {
  if unserved == 0 { '.' } else if unserved < patches { '+' } else { '#' }
}

fn key(cell_width: Size, cell_height: Size) -> Text {
  if cell_width == 1 { return "# no service   . served" }
  "# no service   + partly served   . served   (each is {cell_width} by {cell_height} patches)"
}
