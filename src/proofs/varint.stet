// Why numbers read back as they were written.
part of varint

proof fn one_byte(bytes: [u8], at: Int) {
  require 0 <= at < bytes.size, bytes[at] < 0x80
  claim number_at(bytes, at) == bytes[at] and number_end(bytes, at) == at + 1
}

pub proof fn reads_back(bytes: [u8], at: Int, number: Int) {
  require 0 <= number <= largest, appears_at(bytes, encoded(number), at)
  claim number_at(bytes, at) == number and number_end(bytes, at) == at + encoded(number).size

  leb128.reads_back(bytes[at..], u64(number))
}

pub proof fn three_read_back(bytes: [u8], at: Int, a: Int, b: Int, c: Int) {
  require 0 <= a <= largest, 0 <= b <= largest, 0 <= c <= largest
  require appears_at(bytes, three_encoded(a, b, c), at)
  claim three_at(bytes, at) == (a, b, c, at + three_encoded(a, b, c).size)
}
