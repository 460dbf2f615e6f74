// Compresses runs of equal bytes as a zlib stream (RFC 1950 and 1951), without ever expanding them.
//
// There's one block, with the fixed codes. A run is its byte, and then copies from one byte back.
import cursor/low_bits

const adler_modulus = 65_521
const end_of_block = 256
const shortest_copy = 3
const longest_copy = 258

pub type Compressor { bits: low_bits.Writer, adler_low: Int = 1, adler_high: Int = 0 }

pub fn Compressor.new() -> Compressor {
  var bits = low_bits.Writer.append_to([0x78, 0x01])
  bits.put(0b011, 3)  // This is the last block, and it has the fixed codes.
  Compressor { bits }
}

pub fn Compressor.add_run(edit self, byte: u8, length: Size) {
  var done = 0
  while done < length {
    size = if done == 0 or length - done < shortest_copy {
      1
    } else {
      min(length - done, longest_copy)
    }

    if size == 1 { @put_symbol(byte) } else { @put_copy(size) }

    // This is what `size` steps of Adler-32 come to, when they all add the same byte.
    @adler_high = (@adler_high + size * @adler_low + size * (size + 1) / 2 * byte) % adler_modulus
    @adler_low = (@adler_low + size * byte) % adler_modulus
    done += size
  }
}

pub fn Compressor.finish(take self) -> List<u8> {
  @put_symbol(end_of_block)
  checksum = u32(@adler_high << 16) | u32(@adler_low)
  var stream = (take @bits).finish()
  stream.put_be32(checksum)
  stream
}

fn Compressor.put_copy(edit self, length: Size) {
  if length == longest_copy {
    @put_symbol(285)
  } else {
    // After the first eight symbols, each four take one more extra bit.
    offset = length - shortest_copy
    extra_bits = max(u64(offset).bit_width() - 3, 0)
    @put_symbol(257 + 4 * extra_bits + (offset >> extra_bits))
    @bits.put(offset % (1 << extra_bits), extra_bits)
  }

  @bits.put(0, 5)  // The distance is 1.
}

fn Compressor.put_symbol(edit self, symbol: Size) {
  (code, width) = match symbol {
    0..=143 => (0x30 + symbol, 8)
    144..=255 => (0x190 + symbol - 144, 9)
    256..=279 => (symbol - 256, 7)
    else => (0xc0 + symbol - 280, 8)
  }

  // Unlike other fields, a code is written from its highest bit.
  @bits.put(Int(u32(code).reverse_bits() >> (32 - width)), width)
}
