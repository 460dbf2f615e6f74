// How a ranking is spelled in bytes: each mast in turn, high byte first.
//
// A mast takes one byte if the site has few enough, and otherwise two. No mast is 0, so rankings
// that end with a 0 are in dictionary order when their bytes are.
import ./ranking { Mast }

pub type Width = Int where 1 <= it <= 2

pub fn width_for(mast_count: Mast) -> Width {
  if mast_count <= 255 { 1 } else { 2 }
}

// Returns the mast whose first byte is at `at`.
pub inline fn mast_at(bytes: [u8], at: Size, width: Width) -> Mast {
  require at + width <= bytes.size

  if width == 1 { bytes[at] } else { bytes.load_be16(at) }
}
