// How a ranking is spelled in bytes: each mast in turn, high byte first.
//
// A mast takes one byte if the site has few enough, and otherwise two. No mast is 0, so rankings
// that end with a 0 are in dictionary order when their bytes are.
import ./mast { Mast }
import ./rule { Counted, Question }

pub type Width = Int where 1 <= it <= 2

pub fn width_for(mast_count: Mast) -> Width {
  if mast_count <= 255 { 1 } else { 2 }
}

// Returns the mast whose first byte is at `at`.
pub inline fn mast_at(bytes: [u8], at: Size, width: Width) -> Mast {
  require at + width <= bytes.size

  if width == 1 { bytes[at] } else { bytes.load_be16(at) }
}

// The size in bytes of `count` masts.
pub spec fn size_of(count: Int, width: Width) -> Int {
  if width == 1 { count } else { 2 * count }
}

pub spec fn masts_in(bytes: [u8], width: Width) -> [u16] {
  claim result.size == if width == 1 { bytes.size } else { bytes.size / 2 }
  claim every depth in 0..result.size { result[depth] == mast_in(bytes, depth, width) }

  range_list(0, if width == 1 { bytes.size } else { bytes.size / 2 })
    .map(depth => mast_in(bytes, depth, width))
}

pub spec fn mast_in(bytes: [u8], depth: Int, width: Width) -> u16 {
  if width == 1 { return bytes.get(depth) else 0 }
  u16(256 * (bytes.get(2 * depth) else 0) + (bytes.get(2 * depth + 1) else 0))
}

// These are whole masts, and none is 0.
pub spec fn is_spelling(bytes: [u8], width: Width) -> Bool {
  count = masts_in(bytes, width).size
  bytes.size == size_of(count, width)
    and every depth in 0..count { mast_in(bytes, depth, width) != 0 }
}

// Some people, and the bytes of the ranking of the ground that they're on.
pub spec data Spelled { bytes: List<u8>, crowd: Int }

pub spec fn counted(rankings: [Spelled], width: Width) -> [Counted] {
  rankings.map(ranking => Counted { masts: masts_in(ranking.bytes, width), crowd: ranking.crowd })
}

pub spec fn counts(question: Question, bytes: [u8], width: Width) -> Bool {
  opaque
  question.counts(masts_in(bytes, width))
}

pub spec fn crowd_in(rankings: [Spelled], width: Width, question: Question) -> Int {
  rankings.sum(ranking => if counts(question, ranking.bytes, width) { ranking.crowd } else { 0 })
}

// Whichever masts fail, the two have the same loads, and they have the same crowd in all.
pub spec fn have_same_loads(a: [Spelled], b: [Spelled], width: Width) -> Bool {
  every question: Question { crowd_in(a, width, question) == crowd_in(b, width, question) }
}

// A spelling is at `start`, with a mast of 0 after it.
pub spec fn is_ended_at(bytes: [u8], spelled: [u8], start: Int, width: Width) -> Bool {
  end = start + spelled.size
  appears_at(bytes, spelled, start)
    and end + width <= bytes.size
    and bytes[end] == 0
    and bytes[end + width - 1] == 0
}

// The zeros that end a ranking keep a longer one from passing for it.
pub proof fn only_one_ends_here(bytes: [u8], a: [u8], b: [u8], start: Int, width: Width) {
  require is_spelling(a, width), is_ended_at(bytes, a, start, width)
  require is_spelling(b, width), is_ended_at(bytes, b, start, width)
  claim a == b
}

// A ranking comes after `before` in dictionary order, and begins with just `shared` of its masts.
pub spec fn follows(before: [u8], bytes: [u8], shared: Int, width: Width) -> Bool {
  size = size_of(shared, width)
  0 <= size <= before.size
    and size < bytes.size
    and (every at in 0..size { before[at] == bytes[at] })
    and mast_in(before, shared, width) < mast_in(bytes, shared, width)
}

pub proof fn counted_has_the_same_loads(rankings: [Spelled], width: Width) {
  claim every question: Question {
    rule.crowd_in(counted(rankings, width), question) == crowd_in(rankings, width, question)
  }
}
