// The site's map, kept only as runs of ranking numbers.
//
// The runs go in reading order, and on from the end of one row to the next. Each is two varints: a
// ranking's number in the tree, and how many patches have it.
import ./ground { Legend, Stretch }
import ./pgm { Side }
import ./tally { Tally }
import ./varint { Damaged }

pub data RunMap { width: Side, height: Side, runs: List<u8> }

// Joins the runs of a site's parts. `numbers[p]` turns part p's numbers into the tree's.
pub fn encode_runs(tallies: [Tally], numbers: [List<u32>]) -> List<u8> {
  var out = List<u8>(), number = u32(0), length = 0
  for part, counted in tallies {
    for run in counted.runs {
      next_number = numbers[part][run.number]
      if next_number != number {
        put_run(edit out, number, length)
        (number, length) = (next_number, 0)
      }

      length += run.length
    }
  }

  put_run(edit out, number, length)
  out
}

pub fn RunMap.stretches(self, legend: Legend) -> List<Stretch> fails Damaged {
  var stretches = List<Stretch>(), range = legend.range_of(0)
  var at: Size = 0, left = @width * @height
  while left > 0 {
    number = varint.read(@runs, edit at, 0, varint.largest)
    length = varint.read(@runs, edit at, 1, min(left, varint.largest))
    left -= length
    if range.start <= number < range.end and edit stretches.last() is some(last) {
      last.length += length
    } else {
      range = legend.range_of(number)
      stretches.push(Stretch { ground: range.ground, length })
    }
  }

  if at < @runs.size { fail Damaged {} }
  stretches
}

fn put_run(edit out: List<u8>, number: u32, length: Size) {
  if length == 0 { return }
  varint.put(edit out, number)
  varint.put(edit out, length)
}
