// How a ranking is spelled in bytes: each mast in turn, high byte first.
//
// A mast takes one byte if the site has few enough, and otherwise two. No mast is 0, so rankings
// that end with a 0 are in dictionary order when their bytes are.
import ./ranking { Mast }

pub type Width = Int where 1 <= it <= 2

pub fn width_for(mast_count: Mast) -> Width {
  if mast_count <= 255 { 1 } else { 2 }
}

// Returns the mast whose first byte is at `at`.
pub inline fn mast_at(bytes: [u8], at: Size, width: Width) -> Mast {
  require at + width <= bytes.size

  if width == 1 { bytes[at] } else { bytes.load_be16(at) }
}

// The size in bytes of `count` masts.
pub spec fn size_of(count: Int, width: Width) -> Int {
  if width == 1 { count } else { 2 * count }
}

pub spec fn masts_in(bytes: [u8], width: Width) -> [u16] {
  claim result.size == if width == 1 { bytes.size } else { bytes.size / 2 }
  claim every depth in 0..result.size { result[depth] == mast_in(bytes, depth, width) }

  range_list(0, if width == 1 { bytes.size } else { bytes.size / 2 })
    .map(depth => mast_in(bytes, depth, width))
}

pub spec fn mast_in(bytes: [u8], depth: Int, width: Width) -> u16 {
  if width == 1 { return bytes.get(depth) else 0 }
  u16(256 * (bytes.get(2 * depth) else 0) + (bytes.get(2 * depth + 1) else 0))
}

// These are whole masts, and none is 0.
pub spec fn is_spelling(bytes: [u8], width: Width) -> Bool {
  count = masts_in(bytes, width).size
  bytes.size == size_of(count, width)
    and every depth in 0..count { mast_in(bytes, depth, width) != 0 }
}
