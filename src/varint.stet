// The numbers that a pack is made of: unsigned LEB128, each checked against its range as it's read.
import leb128

pub const largest = 1 << 56

pub data Damaged {}

pub fn put(edit out: List<u8>, number: Size) { leb128.put(edit out, u64(number)) }

// Reads the number at `at`, and moves past it.
pub inline fn read(bytes: [u8], edit at: Size, low: Size, high: Size) -> Size fails Damaged {
  claim if succeeds { low <= result <= high and old at < at <= bytes.size }

  var end: Int = at
  number = leb128.read(bytes, edit end) else fail Damaged {}
  if number < u64(low) or number > u64(high) { fail Damaged {} }
  at = end
  Int(number)
}

test "a number is read back only if it's whole and in range" {
  var bytes = List<u8>(), at: Size = 0
  put(edit bytes, 300)
  expect read(bytes, edit at, 0, 299) fails Damaged {}
  expect read(bytes, edit at, 301, 400) fails Damaged {}
  expect read(bytes[..1], edit at, 0, 400) fails Damaged {}
  expect read(bytes, edit at, 300, 300) == 300 and at == 2
}
