test "a site's section is checked, even if its checksum is right" {
  expect decode([1, 1, 0, 1, 1, 'a']) == Site { width: 1, height: 1, crowd: 0, names: ["a"] }
  expect decode([0, 1, 0, 1, 1, 'a']) fails Damaged {}
  expect decode([1, 1, 0, 0]) fails Damaged {}
  expect decode([1, 1, 0, 1, 2, 'a']) fails Damaged {}
  expect decode([1, 1, 0, 1, 1, 0xff]) fails Damaged {}
  expect decode([1, 1, 0, 1, 1, 'a', 0]) fails Damaged {}
}
