// What each patch of ground gets after some masts have failed.
part proofs/ground

import ./mast { Mast }
import ./repeats { repeated }
import ./share { Share }
import ./varint { Damaged }

// `lost` ground has usable masts, but they've all failed.
pub type Ground = served(Mast) | lost | never_covered

// Patches that follow one another in reading order.
pub data Stretch { ground: Ground, length: Size }

// Each patch's ground.
pub spec fn patches_in(stretches: [Stretch]) -> [Ground] {
  stretches.flat_map(stretch => repeated(stretch.ground, stretch.length))
}

// The columns `start..end` of one row.
pub data Span { ground: Ground, start: Size, end: Size }

// The rankings `start..end`.
pub data Range { ground: Ground, start: Size, end: Size }

// Says what ground each ranking has. It's made from the shares that the loads are added up from, so
// a drawing can't disagree with them.
//
// The numbers are cut into slots of `1 << slot_bits`, and `firsts` has the range that each slot
// begins in. Most slots are all in one range, so most lookups need no search.
pub type Legend { ranges: List<Range>, slot_bits: SlotBits, firsts: List<u32> }
  claim are_consecutive(@ranges)
  claim are_firsts(@firsts, @ranges, @slot_bits)

type SlotBits = Int where 0 <= it < 63

pub spec fn Legend.ground_at(self, number: Int) -> Ground { ground_in(@ranges, number) }

// The ground of a ranking that goes to `server`, which is 0 if all its masts have failed.
pub spec fn ground_for(number: Int, server: Mast, tells_masts_apart: Bool) -> Ground {
  if number == 0 { return :never_covered }
  if server == 0 {
    :lost
  } else {
    :served(if tells_masts_apart { server } else { 1 })
  }
}

// A drawing that doesn't tell masts apart is given mast 1 for all served ground. Its ranges are
// then long, and the map is quicker to pass over.
pub fn Legend.new(shares: [Share], tells_masts_apart: Bool) -> Legend {
  proved require share.are_in_order(shares), every found in shares { found.server != 0 }

  // Each ranking has the ground that its share gives it.
  claim result.ranking_count() == max(share.ranking_count(shares), 1)
  claim every number in 0..result.ranking_count() {
    result.ground_at(number)
      == ground_for(number, share.server_at(shares, number), tells_masts_apart)
  }

  ranges = ranges_of(shares, tells_masts_apart)
  last_number = ranges[ranges.size - 1].end - 1
  slot_bits = max(u64(last_number).bit_width() - u64(ranges.size).bit_width() - 2, 0)
  var firsts = List<u32>()
  for index, range in ranges {
    invariant firsts.size
      == if index == 0 { 0 } else { ((ranges[index - 1].end - 1) >> slot_bits) + 1 }
    invariant every slot, first in firsts { is_first(first, slot, ranges, slot_bits) }

    proof if index > 0 {
      slots_are_in_order(ranges[index - 1].end - 1, range.end - 1, slot_bits)
    }

    firsts.grow_to(((range.end - 1) >> slot_bits) + 1, u32(index))
  }

  firsts.push(u32(ranges.size - 1))
  legend = Legend { ranges, slot_bits, firsts }

  legend
}

fn ranges_of(shares: [Share], tells_masts_apart: Bool) -> List<Range> {
  proved require share.are_in_order(shares), every found in shares { found.server != 0 }
  claim are_consecutive(result)
    and result[result.size - 1].end == max(share.ranking_count(shares), 1)
  claim follow(result, shares, tells_masts_apart)

  var ranges: List<Range> = [Range { ground: :never_covered, start: 0, end: 1 }]
  for at, found in shares {
    invariant are_consecutive(ranges) and follow(ranges, shares, tells_masts_apart)
    invariant ranges[ranges.size - 1].end == max(share.ranking_count(shares[..at]), 1)

    ground: Ground = match found.server {
      some(mast) => :served(if tells_masts_apart { mast } else { 1 })
      none => :lost
    }

    edit last = ranges[ranges.size - 1]
    if last.ground == ground {
      last.end = found.rankings_end
    } else if found.rankings_end > last.end {
      start = last.end
      ranges.push(Range { ground, start, end: found.rankings_end })
    }
  }

  ranges
}

pub fn Legend.ranking_count(self) -> Size { @ranges[@ranges.size - 1].end }

pub inline fn Legend.range_of(self, number: Size) -> Range fails Damaged {
  claim succeeds == (number < @ranking_count())
  claim if succeeds { result.start <= number < result.end <= @ranking_count() }
  claim if succeeds {
    every other in result.start..result.end { @ground_at(other) == result.ground }
  }

  if number >= @ranking_count() { fail Damaged {} }

  (first, last) = (Int(@firsts[number >> @slot_bits]), Int(@firsts[(number >> @slot_bits) + 1]))
  proof slot_has_number(@firsts, @ranges, @slot_bits, number)
  if number < @ranges[first].end { return @ranges[first] }
  @ranges[first + @ranges[first..last].partition_point(range => range.end <= number)]
}

// Spans cover a row's first `width` patches in order.
pub spec fn are_spans(spans: [Span], row: [Ground]) -> Bool {
  row.size == (spans.last()?.end else 0) and every at, span in spans {
    span.start == (if at == 0 { 0 } else { spans[at - 1].end })
      and span.start < span.end <= row.size
      and every x in span.start..span.end { row[x] == span.ground }
  }
}

pub spec fn rows_of(patches: [Ground], width: Int) -> [List<Ground>] {
  if not 1 <= width <= patches.size { return [] }
  rows_of(patches[..patches.size - width], width) + [patches[patches.size - width..]]
}

pub trait Canvas {
  // Whether it has drawn just these rows. A canvas that doesn't say has nothing proved of it.
  spec shows(self, _rows: [List<Ground>], _width: Int) -> Bool { true }

  add_row(edit self, spans: [Span])
    claim every rows: List<List<Ground>> {
      every row: List<Ground> {
        if (old self).shows(rows, row.size) and are_spans(spans, row) {
          @shows(rows + [row], row.size)
        }
      }
    }
}

// Cuts stretches into rows for a canvas. Spans that are side by side never have the same ground.
pub type Painter<C: Canvas> {
  canvas: C,
  pub readonly width: Size,
  column: Size = 0,
  spans: List<Span> = [],

  // The patches that have been added, as whole rows and then part of one.
  rows: ProofOnly<List<List<Ground>>> = proof_only([]),
  row: ProofOnly<List<Ground>> = proof_only([]),
}
  claim @canvas.shows(@rows, @width) and every row in @rows { row.size == @width }
  claim are_spans(@spans, @row) and @row.size == @column and @column < @width

pub spec fn Painter.patches<C: Canvas>(self) -> [Ground] { @rows.flat_map(row => row) + @row }

pub fn Painter.new<C: Canvas>(take canvas: C, width: Size) -> Painter<C> {
  proved require width >= 1, canvas.shows([], width)
  claim result.width == width and result.patches().is_empty()

  Painter { canvas, width }
}

pub fn Painter.add<C: Canvas>(edit self, stretches: [Stretch]) {
  claim @patches() == (old self).patches() + patches_in(stretches) and @width == old @width

  for stretch in stretches {
    var left = stretch.length
    spec before = @patches()
    while left > 0 {
      invariant 0 <= left <= stretch.length and @width == old @width
      invariant @patches() == before + repeated(stretch.ground, stretch.length - left)

      length = min(left, @width - @column)
      @add_span(stretch.ground, length)
      left -= length
    }
  }
}

inline fn Painter.add_span<C: Canvas>(edit self, ground: Ground, length: Size) {
  proved require 1 <= length <= @width - @column
  claim @patches() == (old self).patches() + repeated(ground, length) and @width == old @width

  start = @column
  @column += length
  @row = proof_only(@row + repeated(ground, length))
  if edit @spans.last() is some(last) and last.ground == ground {
    last.end = @column
  } else {
    @spans.push(Span { ground, start, end: @column })
  }

  if @column == @width {
    @canvas.add_row(@spans)
    @spans.clear()
    @column = 0
    (@rows, @row) = (proof_only(@rows + [@row]), proof_only([]))
  }
}

pub fn Painter.finish<C: Canvas>(take self) -> C {
  // Once it has had whole rows, the canvas shows every patch that was added.
  claim if @patches().size % @width == 0 { result.shows(rows_of(@patches(), @width), @width) }

  proof whole_rows(@rows, @row, @width)
  take @canvas
}
