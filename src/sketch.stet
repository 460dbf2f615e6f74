// Draws the ground without service as text, for a terminal.
import ./ground { Canvas, Span }
import ./pgm { Side }

pub type Columns = Int where it >= 1

// `unserved` counts the patches without service in each cell of the line that's being drawn.
pub type Sketch {
  width: Side,
  height: Side,
  cell_width: Size,
  cell_height: Size,
  unserved: List<Int>,
  row: Size = 0,
  text: Text = "",
}

// A site that's wider than `columns` is shrunk, so that a character stands for a cell of patches.
pub fn Sketch.new(width: Side, height: Side, columns: Columns) -> Sketch {
  cell_width = width.ceil_div(columns)

  // Characters are about twice as tall as they're wide, but a site that fits loses no detail.
  cell_height = if cell_width == 1 { 1 } else { 2 * cell_width }
  unserved = List.filled(width.ceil_div(cell_width), 0)
  Sketch { width, height, cell_width, cell_height, unserved }
}

pub Sketch is Canvas {
  fn add_row(edit self, spans: [Span]) {
    for span in spans {
      if span.ground is not :served(_) { count_span(edit @unserved, span, @cell_width) }
    }

    rows_in_cell = @row % @cell_height + 1
    @row += 1
    if rows_in_cell == @cell_height or @row == @height {
      for cell, count in @unserved {
        @text.push(mark(count, rows_in_cell * min(@cell_width, @width - cell * @cell_width)))
      }

      @text.push('\n')
      @unserved.fill(0)
    }
  }
}

pub fn Sketch.finish(take self) -> Text {
  @text.add("\n{key(@cell_width, @cell_height)}\n")
  take @text
}

// Adds a span's patches to the counts of the cells that it crosses.
fn count_span(edit counts: [Int], span: Span, cell_width: Size) {
  for cell in span.start / cell_width..span.end.ceil_div(cell_width) {
    counts[cell] += min(span.end, (cell + 1) * cell_width) - max(span.start, cell * cell_width)
  }
}

// Even one patch without service shows, so shrinking never hides a hole.
fn mark(unserved: Int, patches: Int) -> Ascii {
  if unserved == 0 { '.' } else if unserved < patches { '+' } else { '#' }
}

fn key(cell_width: Size, cell_height: Size) -> Text {
  if cell_width == 1 { return "# no service   . served" }
  "# no service   + partly served   . served   (each is {cell_width} by {cell_height} patches)"
}
