fn values_of(file: [u8]) -> List<u16> {
  header = read_header(file)
  if header.is_text { return header.text_values(file[header.size..]) }

  header.check_file_size(file.size)
  var values = List.filled(header.patch_count(), u16(0))
  header.binary_values(file[header.size..], edit values)
  values
}

test "a text map may have comments and any line endings" {
  file = "P2 # crowd\r\n3 2\r\n#\r900# most\n0 1\t2\n\n# south\n30 400 900"
  expect read_header(file) is Header { is_text: true, width: 3, height: 2, max_value: 900, .. }
  expect values_of(file) == [0, 1, 2, 30, 400, 900]
}

test "a binary map's values may look like spaces and comments" {
  expect values_of("P5\n3 1\n255\n\n# ") == [10, 35, 32]
}

test "above a maximum of 255, a value is two bytes with the high one first" {
  expect values_of(concat(["P5 2 1 256\n", [1, 0, 0, 255]])) == [256, 255]
}

test "a header that's cut off anywhere asks for more" {
  header = "P5 # a comment\n120 34\n65535\n"
  for size in 2..header.size { expect read_header(header[..size]) fails :too_short }
}

test "a bad header is refused" {
  expect read_header("") fails :not_pgm
  expect read_header("P6 1 1 255\n") fails :not_pgm
  expect read_header("P21 1 255\n") fails :not_pgm
  expect read_header("P2 0 1 255\n") fails :bad_side
  expect read_header("P2 1 2147483648 255\n") fails :bad_side
  expect read_header("P2 1 1 0\n") fails :bad_maximum
  expect read_header("P2 1 1 65536\n") fails :bad_maximum
  expect read_header("P5 1 1 255x") fails :not_a_number
}

test "bad values are refused" {
  expect values_of("P2 2 1 9\n1 -2") fails :not_a_number
  expect values_of("P2 2 1 9\n1.5 2") fails :not_a_number
  expect values_of("P2 2 1 9\n1 10") fails :above_maximum
  expect values_of("P5 2 1 97\nab") fails :above_maximum
}

test "too few or too many values are refused" {
  expect values_of("P2 2 1 9\n1 ") fails :too_short
  expect values_of("P2 2 1 9\n1 2 3") fails :too_long
  expect values_of("P5 2 1 255\na") fails :too_short
  expect values_of("P5 2 1 255\nabc") fails :too_long
  expect values_of("P2 2147483647 2147483647 9\n1") fails :too_short
  expect values_of("P5 2147483647 2147483647 65535\nab") fails :too_short
}
