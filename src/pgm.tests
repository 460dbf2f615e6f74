fn values_of(file: [u8]) -> List<u16> {
  header = read_header(file)
  if header.is_text { return header.text_values(file[header.size..]) }

  header.check_file_size(file.size)
  var values = List.filled(header.patch_count(), u16(0))
  header.binary_values(file[header.size..], edit values)
  values
}

test "a text map may have comments and any line endings" {
  file = "P2 # crowd\r\n3 2\r\n#\r900# most\n0 1\t2\n\n# south\n30 400 900"
  expect read_header(file) is Header { is_text: true, width: 3, height: 2, max_value: 900, .. }
  expect values_of(file) == [0, 1, 2, 30, 400, 900]
}

test "a binary map's values may look like spaces and comments" {
  expect values_of("P5\n3 1\n255\n\n# ") == [10, 35, 32]
}

test "above a maximum of 255, a value is two bytes with the high one first" {
  expect values_of(concat(["P5 2 1 256\n", [1, 0, 0, 255]])) == [256, 255]
}

test "a header that's cut off anywhere asks for more" {
  header = "P5 # a comment\n120 34\n65535\n"
  for size in 2..header.size { expect read_header(header[..size]) fails :too_short }
}

table Blank | text: Str {
  space     | " "
  tab       | "\t"
  newline   | "\n"
  cr        | "\r"
  comment   | "# 0 x\n"
}

// One of a header's numbers, and how it's written.
data Field { blank: Blank, more_blanks: List<Blank>, zeros: u8, number: Number }
type Number = u16 where it >= 1

fn Field.text(self) -> Text {
  blanks = @more_blanks.map(blank => "{blank.text}").join("")
  "{@blank.text}{blanks}{"0".repeat(@zeros % 4)}{@number}"
}

test "however a header is written, it's read as it was meant, and any part of it asks for more" (
  is_text: Bool,
  width: Field,
  height: Field,
  maximum: Field,
  end: Blank,
) {
  header = "P{if is_text { 2 } else { 5 }}{width.text()}{height.text()}{maximum.text()}{end.text}"
  expect read_header("{header} 7") == Header {
    is_text,
    width: width.number,
    height: height.number,
    max_value: maximum.number,
    size: header.size,
  }

  for size in 2..header.size { expect read_header(header[..size]) fails :too_short }
}

test "only a space or a comment can part two of a header's fields" {
  for gap in [2, 4, 6, 8] {
    for byte in 0..256 {
      var header = copy "P5 1 1 9 ".bytes
      header[gap] = u8(byte)
      if " \t\r\n\u{b}\u{c}".has(u8(byte)) {
        expect read_header(header) succeeds
      } else {
        expect read_header(header) fails _
      }
    }
  }
}

test "a bad header is refused" {
  expect read_header("") fails :not_pgm
  expect read_header("P6 1 1 255\n") fails :not_pgm
  expect read_header("P21 1 255\n") fails :not_pgm
  expect read_header("P2 0 1 255\n") fails :bad_side
  expect read_header("P2 1 2147483648 255\n") fails :bad_side
  expect read_header("P2 1 1 0\n") fails :bad_maximum
  expect read_header("P2 1 1 65536\n") fails :bad_maximum
  expect read_header("P5 1 1 255x") fails :not_a_number
}

test "bad values are refused" {
  expect values_of("P2 2 1 9\n1 -2") fails :not_a_number
  expect values_of("P2 2 1 9\n1.5 2") fails :not_a_number
  expect values_of("P2 2 1 9\n1 10") fails :above_maximum
  expect values_of("P5 2 1 97\nab") fails :above_maximum
}

test "too few or too many values are refused" {
  expect values_of("P2 2 1 9\n1 ") fails :too_short
  expect values_of("P2 2 1 9\n1 2 3") fails :too_long
  expect values_of("P5 2 1 255\na") fails :too_short
  expect values_of("P5 2 1 255\nabc") fails :too_long
  expect values_of("P2 2147483647 2147483647 9\n1") fails :too_short
  expect values_of("P5 2147483647 2147483647 65535\nab") fails :too_short
}
