// The site's map, kept only as runs of ranking numbers.
//
// The runs go in reading order, and on from the end of one row to the next. Each is two varints: a
// ranking's number in the tree, and how many patches have it.
import ./pgm { Side }
import ./tally { Tally }
import ./varint { Damaged }

pub data RunMap { width: Side, height: Side, runs: List<u8> }

// Joins the runs of a site's parts. `numbers[p]` turns part p's numbers into the tree's.
pub fn encode_runs(tallies: [Tally], numbers: [List<u32>]) -> List<u8> {
  var out = List<u8>(), number = u32(0), length = 0
  for part, counted in tallies {
    for run in counted.runs {
      next_number = numbers[part][run.number]
      if next_number != number {
        put_run(edit out, number, length)
        (number, length) = (next_number, 0)
      }

      length += run.length
    }
  }

  put_run(edit out, number, length)
  out
}

// Passes `visit` each run's ranking number, row, first column and end column, in reading order. A
// run that goes over the end of a row is cut there.
pub inline fn RunMap.each_span<E>(
  self,
  ranking_count: Size,
  visit: fn(Size, Size, Size, Size) fails E,
) {
  require ranking_count >= 1

  var at: Size = 0, number: Size = 0, left: Size = 0
  for row in 0..@height {
    var column = 0
    while column < @width {
      if left == 0 {
        number = varint.read(@runs, edit at, 0, ranking_count - 1)
        left = varint.read(@runs, edit at, 1, varint.largest)
      }

      length = min(left, @width - column)
      visit(number, row, column, column + length)
      column += length
      left -= length
    }
  }

  if left > 0 or at < @runs.size { fail Damaged {} }
}

fn put_run(edit out: List<u8>, number: u32, length: Size) {
  if length == 0 { return }
  varint.put(edit out, number)
  varint.put(edit out, length)
}
