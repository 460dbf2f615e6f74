// A plain reader of zlib streams that have one block with the fixed codes, written from the RFCs.

const copy_lengths = [
  3, 4, 5, 6, 7, 8, 9, 10, 11, 13, 15, 17, 19, 23, 27, 31, 35, 43, 51, 59, 67, 83, 99, 115, 131,
  163, 195, 227, 258,
]

const extra_bits = [
  0, 0, 0, 0, 0, 0, 0, 0, 1, 1, 1, 1, 2, 2, 2, 2, 3, 3, 3, 3, 4, 4, 4, 4, 5, 5, 5, 5, 0,
]

type Bits { bytes: [u8], at: Size }

pub fn inflate(stream: [u8]) -> List<u8> {
  var bits = Bits { bytes: stream, at: 16 }, out = List<u8>()
  expect stream[0] == 0x78 and stream.load_be16(0) % 31 == 0
  expect bits.number(1) == 1 and bits.number(2) == 1
  loop {
    symbol = bits.symbol()
    if symbol == 256 { break }
    if symbol < 256 {
      out.push(u8(symbol))
    } else {
      length = copy_lengths[symbol - 257] + bits.number(extra_bits[symbol - 257])
      expect bits.number(5) == 0
      out.grow_by(length, out[out.size - 1])
    }
  }

  expect stream[bits.at.ceil_div(8)..] == adler32(out).be_bytes()
  out
}

fn Bits.number(edit self, width: Int) -> Int {
  var number = 0
  for place in 0..width {
    number += Int((@bytes[@at / 8] >> (@at % 8)) & 1) << place
    @at += 1
  }

  number
}

fn Bits.symbol(edit self) -> Int {
  var code = 0
  for _ in 0..7 { code = 2 * code + @number(1) }
  if code <= 0b0010111 { return 256 + code }

  code = 2 * code + @number(1)
  if code <= 0b10111111 { return code - 0b00110000 }
  if code <= 0b11000111 { return 280 + code - 0b11000000 }
  144 + 2 * code + @number(1) - 0b110010000
}

fn adler32(bytes: [u8]) -> u32 {
  var low = 1, high = 0
  for byte in bytes {
    low = (low + byte) % 65_521
    high = (high + low) % 65_521
  }

  u32(high * 65_536 + low)
}
