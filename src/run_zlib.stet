// Compresses runs of equal bytes as a zlib stream (RFC 1950 and 1951), without ever expanding them.
//
// There's one block, with the fixed codes. A run is its byte, and then copies from one byte back.
import cursor/low_bits

const adler_modulus = 65_521
const end_of_block = 256
const shortest_copy = 3
const longest_copy = 258

// `width` bits, as they're written from the lowest.
data Code { bits: u32, width: u8 }

const literals: List<Code> = List.filled_by(256, byte => symbol_code(byte))

// `copies[n]` copies `n + shortest_copy` bytes.
const copies: List<Code> = List.filled_by(256, offset => copy_code(offset + shortest_copy))

pub type Compressor { bits: low_bits.Writer, adler_low: Int = 1, adler_high: Int = 0 }

pub fn Compressor.new() -> Compressor {
  var bits = low_bits.Writer.append_to([0x78, 0x01])
  bits.put(0b011, 3)  // This is the last block, and it has the fixed codes.
  Compressor { bits }
}

pub inline fn Compressor.add_run(edit self, byte: u8, length: Size) {
  if length == 0 { return }

  literal = literals[byte]
  @put(literal)
  var left = length - 1
  while left > longest_copy {
    @put(copies[longest_copy - shortest_copy])
    left -= longest_copy
  }

  // Short runs are common and hard to predict, so the two ways to end are chosen with no branch.
  copied = copies[max(left - shortest_copy, 0)]
  twice = literal.bits | (literal.bits << literal.width)
  bits = if left < shortest_copy { twice } else { copied.bits }
  @bits.put(bits, if left < shortest_copy { left * literal.width } else { copied.width })

  // This is what `length` steps of Adler-32 come to, when they all add the same byte.
  steps = length % adler_modulus
  @adler_high = (@adler_high + steps * @adler_low + steps * (steps + 1) / 2 * byte) % adler_modulus
  @adler_low = (@adler_low + steps * byte) % adler_modulus
}

pub fn Compressor.finish(take self) -> List<u8> {
  @put(symbol_code(end_of_block))
  checksum = u32(@adler_high << 16) | u32(@adler_low)
  var stream = (take @bits).finish()
  stream.put_be32(checksum)
  stream
}

inline fn Compressor.put(edit self, code: Code) { @bits.put(code.bits, code.width) }

// A copy ends with five zeros, which say that its distance is 1.
fn copy_code(length: Size) -> Code {
  // After the first eight symbols, each four take one more extra bit.
  offset = length - shortest_copy
  extra_bits = if length == longest_copy { 0 } else { max(u64(offset).bit_width() - 3, 0) }
  symbol = symbol_code(
    if length == longest_copy { 285 } else { 257 + 4 * extra_bits + (offset >> extra_bits) }
  )
  extra = u32(offset % (1 << extra_bits))
  Code { bits: symbol.bits | (extra << symbol.width), width: u8(symbol.width + extra_bits + 5) }
}

fn symbol_code(symbol: Size) -> Code {
  (code, width) = match symbol {
    0..=143 => (0x30 + symbol, 8)
    144..=255 => (0x190 + symbol - 144, 9)
    256..=279 => (symbol - 256, 7)
    else => (0xc0 + symbol - 280, 8)
  }

  // Unlike other fields, a code is written from its highest bit.
  Code { bits: u32(code).reverse_bits() >> (32 - width), width: u8(width) }
}
