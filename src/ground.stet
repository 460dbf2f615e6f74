// What each patch of ground gets after some masts have failed.
import ./ranking { Mast }
import ./share { Share }
import ./varint { Damaged }

// `lost` ground has usable masts, but they've all failed.
pub type Ground = served(Mast) | lost | never_covered

// Patches that follow one another in reading order.
pub data Stretch { ground: Ground, length: Size }

// The columns `start..end` of one row.
pub data Span { ground: Ground, start: Size, end: Size }

// The rankings `start..end`.
pub data Range { ground: Ground, start: Size, end: Size }

// Says what ground each ranking has. It's made from the shares that the loads are added up from, so
// a drawing can't disagree with them.
//
// The numbers are cut into slots of `1 << slot_bits`, and `firsts` has the range that each slot
// begins in. Most slots are all in one range, so most lookups need no search.
pub type Legend { ranges: List<Range>, slot_bits: SlotBits, firsts: List<u32> }

type SlotBits = Int where 0 <= it < 63

// A drawing that doesn't tell masts apart is given mast 1 for all served ground. Its ranges are
// then long, and the map is quicker to pass over.
pub fn Legend.new(shares: [Share], tells_masts_apart: Bool) -> Legend {
  var ranges: List<Range> = [Range { ground: :never_covered, start: 0, end: 1 }]
  for share in shares {
    ground: Ground = match share.server {
      some(mast) => :served(if tells_masts_apart { mast } else { 1 })
      none => :lost
    }

    edit last = ranges[ranges.size - 1]
    if last.ground == ground {
      last.end = share.rankings_end
    } else if share.rankings_end > last.end {
      start = last.end
      ranges.push(Range { ground, start, end: share.rankings_end })
    }
  }

  last_number = ranges[ranges.size - 1].end - 1
  slot_bits = max(u64(last_number).bit_width() - u64(ranges.size).bit_width() - 2, 0)
  var firsts = List<u32>()
  for index, range in ranges {
    firsts.grow_to(((range.end - 1) >> slot_bits) + 1, u32(index))
  }

  firsts.push(u32(ranges.size - 1))
  Legend { ranges, slot_bits, firsts }
}

pub fn Legend.ranking_count(self) -> Size { @ranges[@ranges.size - 1].end }

pub inline fn Legend.range_of(self, number: Size) -> Range fails Damaged {
  if number >= @ranking_count() { fail Damaged {} }

  (first, last) = (Int(@firsts[number >> @slot_bits]), Int(@firsts[(number >> @slot_bits) + 1]))
  if number < @ranges[first].end { return @ranges[first] }
  @ranges[first + @ranges[first..last].partition_point(range => range.end <= number)]
}

pub trait Canvas { add_row(edit self, spans: [Span]) }

// Cuts stretches into rows for a canvas. Spans that are side by side never have the same ground.
pub type Painter<C> { canvas: C, width: Size, column: Size = 0, spans: List<Span> = [] }

pub fn Painter.new<C: Canvas>(take canvas: C, width: Size) -> Painter<C> {
  Painter { canvas, width }
}

pub fn Painter.add<C: Canvas>(edit self, stretches: [Stretch]) {
  for stretch in stretches {
    var left = stretch.length
    while left > 0 {
      start = @column
      @column = min(start + left, @width)
      left -= @column - start
      if edit @spans.last() is some(last) and last.ground == stretch.ground {
        last.end = @column
      } else {
        @spans.push(Span { ground: stretch.ground, start, end: @column })
      }

      if @column == @width {
        @canvas.add_row(@spans)
        @spans.clear()
        @column = 0
      }
    }
  }
}

pub fn Painter.finish<C: Canvas>(take self) -> C { take @canvas }
