// The site's map as the first format of pack holds it.
//
// The runs go in reading order, and on from the end of one row to the next. Each is two varints: a
// ranking's number in the tree, and how many patches have it.
import ./ground { Legend, Stretch }
import ./varint { Damaged }

pub data RunMap { patch_count: Size, runs: List<u8> }

pub fn RunMap.stretches(self, legend: Legend) -> List<Stretch> fails Damaged {
  // No bytes, however damaged, can crash it.
  claim never panics

  var stretches = List<Stretch>(), range = legend.range_of(0)
  var at: Size = 0, left = @patch_count
  while left > 0 {
    invariant (stretches.last()?.length else 0) + left <= @patch_count

    number = varint.read(@runs, edit at, 0, varint.largest)
    length = varint.read(@runs, edit at, 1, left)
    left -= length
    if range.start <= number < range.end and edit stretches.last() is some(last) {
      last.length += length
    } else {
      range = legend.range_of(number)
      stretches.push(Stretch { ground: range.ground, length })
    }
  }

  if at < @runs.size { fail Damaged {} }
  stretches
}
