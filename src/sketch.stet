// Draws the ground without service as text, for a terminal.
import ./ground { Span }
import ./run_map { RunMap }
import ./share { Share }

pub type Columns = Int where it >= 1

// A site that's wider than `columns` is shrunk, so that a character stands for a cell of patches.
pub fn draw(map: RunMap, shares: [Share], columns: Columns) -> Text {
  cell_width = map.width.ceil_div(columns)

  // Characters are about twice as tall as they're wide, but a site that fits loses no detail.
  cell_height = if cell_width == 1 { 1 } else { 2 * cell_width }

  var text = "", unserved = List.filled(map.width.ceil_div(cell_width), 0)
  ground.each_row(map, shares, (row, spans) => {
    for span in spans {
      if span.ground is not :served(_) { count_span(edit unserved, span, cell_width) }
    }

    rows_in_cell = row % cell_height + 1
    if rows_in_cell == cell_height or row + 1 == map.height {
      for cell, count in unserved {
        text.push(mark(count, rows_in_cell * min(cell_width, map.width - cell * cell_width)))
      }

      text.push('\n')
      unserved.fill(0)
    }
  })

  text.add("\n{key(cell_width, cell_height)}\n")
  text
}

// Adds a span's patches to the counts of the cells that it crosses.
fn count_span(edit counts: [Int], span: Span, cell_width: Size) {
  for cell in span.start / cell_width..span.end.ceil_div(cell_width) {
    counts[cell] += min(span.end, (cell + 1) * cell_width) - max(span.start, cell * cell_width)
  }
}

// Even one patch without service shows, so shrinking never hides a hole.
fn mark(unserved: Int, patches: Int) -> Ascii {
  if unserved == 0 { '.' } else if unserved < patches { '+' } else { '#' }
}

fn key(cell_width: Size, cell_height: Size) -> Text {
  if cell_width == 1 { return "# no service   . served" }
  "# no service   + partly served   . served   (each is {cell_width} by {cell_height} patches)"
}
