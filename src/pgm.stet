// Parses PGM, the format of the crowd's map and the signal maps.
//
// A file begins with P2 or P5, its width, its height and its maximum value. In P2 the values follow
// as text. In P5 they're a byte each, or two with the high one first if the maximum is over 255.

// This is the longest side that a PNG can have.
pub const max_side = (1 << 31) - 1
pub type Side = Int where 1 <= it <= max_side

pub data Header { is_text: Bool, width: Side, height: Side, max_value: u16, size: Size }

pub table Problem | message: Str {
  not_pgm         | "it isn't a PGM file, which begins with P2 or P5"
  bad_side        | "its width and height have to be from 1 to 2147483647"
  bad_maximum     | "its maximum value has to be from 1 to 65535"
  not_a_number    | "it has something other than a whole number of 0 or more"
  above_maximum   | "it has a value above the maximum in its header"
  too_short       | "it ends before its last patch"
  too_long        | "it goes on after its last patch"
}

const spaces = ascii_set(" \t\r\n\u{b}\u{c}")
const digits = ascii_set("0123456789")
const line_ends = ascii_set("\r\n")

pub const magic_size = 2

pub fn has_magic(bytes: [u8]) -> Bool { bytes.starts_with("P2") or bytes.starts_with("P5") }

// `bytes` may be just the start of a file. If they're too few to tell, it fails with `too_short`.
pub fn read_header(bytes: [u8]) -> Header fails Problem {
  if not has_magic(bytes) { fail :not_pgm }

  var at: Size = magic_size
  if not can_end_field(bytes, at) { fail :not_pgm }

  columns = read_number(bytes, edit at)
  rows = read_number(bytes, edit at)
  max_value = read_number(bytes, edit at)

  // One space ends the header. Any more would be values of a P5 file.
  at = skip_comment(bytes, at)
  if at == bytes.size { fail :too_short }

  // Only now is each number known to have all its digits.
  width = Side.of(columns) else fail :bad_side
  height = Side.of(rows) else fail :bad_side
  if not 1 <= max_value <= 65_535 { fail :bad_maximum }
  Header { is_text: bytes[1] == '2', width, height, max_value: u16(max_value), size: at + 1 }
}

pub fn Header.patch_count(self) -> Int { @width * @height }

pub fn Header.bytes_per_value(self) -> Size {
  if @max_value > 255 { 2 } else { 1 }
}

// Checks that a P5 file has exactly one value for each patch.
pub fn Header.check_file_size(self, file_size: Size) fails Problem {
  needed = @patch_count() * @bytes_per_value()
  if file_size - @size < needed { fail :too_short }
  if file_size - @size > needed { fail :too_long }
}

// Reads all the values of a P2 file, from the bytes after its header.
pub fn Header.text_values(self, bytes: [u8]) -> List<u16> fails Problem {
  var values = List<u16>(), at: Size = 0
  for _ in 0..@patch_count() {
    value = read_number(bytes, edit at)
    if value > @max_value { fail :above_maximum }
    values.push(u16(value))
  }

  if skip_blanks(bytes, at) < bytes.size { fail :too_long }
  values
}

// Value `index` of a P5 file's values.
pub spec fn Header.value_in(self, bytes: [u8], start: Int, index: Int) -> u16 {
  if @max_value <= 255 { return bytes.get(start + index) else 0 }
  u16(256 * (bytes.get(start + 2 * index) else 0) + (bytes.get(start + 2 * index + 1) else 0))
}

// Reads some of the values of a P5 file.
pub simd fn Header.binary_values(self, bytes: [u8], edit values: [u16]) fails Problem {
  require bytes.size == values.size * @bytes_per_value()
  claim every index, value in values { value == @value_in(bytes, 0, index) }
  claim succeeds == every value in values { value <= @max_value }

  if @bytes_per_value() == 1 {
    for i in 0..values.size { values[i] = bytes[i] }
  } else {
    for i in 0..values.size { values[i] = (u16(bytes[2 * i]) << 8) | u16(bytes[2 * i + 1]) }
  }

  var largest = u16(0)
  for value in values { largest = max(largest, value) }
  if largest > @max_value { fail :above_maximum }
}

// Checks some of the values of a P5 file that has a byte for each.
pub simd fn Header.check_bytes(self, values: [u8]) fails Problem {
  claim succeeds == every value in values { value <= @max_value }

  if @max_value >= 255 { return }

  var largest = u8(0)
  for value in values { largest = max(largest, value) }
  if largest > @max_value { fail :above_maximum }
}

// Skips spaces and comments, and reads the number after them.
fn read_number(bytes: [u8], edit at: Size) -> Int fails Problem {
  start = skip_blanks(bytes, at)
  if start == bytes.size { fail :too_short }

  at = bytes.skip(start, digits)
  if not can_end_field(bytes, at) { fail :not_a_number }
  bytes[start..at].parse_digits(10) else fail :not_a_number
}

fn can_end_field(bytes: [u8], at: Size) -> Bool {
  at >= bytes.size or spaces.has(bytes[at]) or bytes[at] == '#'
}

fn skip_blanks(bytes: [u8], start: Size) -> Size {
  var at = bytes.skip(start, spaces)
  while bytes.get(at) == '#' { at = bytes.skip(skip_comment(bytes, at), spaces) }
  at
}

// Returns the end of the line if a comment begins at `at`, and otherwise `at`.
fn skip_comment(bytes: [u8], at: Size) -> Size {
  if bytes.get(at) != '#' { return at }
  if bytes[at..].find_in(line_ends) is some(length) { at + length } else { bytes.size }
}
