import ./ground { Painter, Stretch }
import ./inflate { inflate }

// Returns each chunk's contents by its kind, and checks its checksum.
fn chunks_of(png: [u8]) -> Map<Text, List<u8>> {
  expect png[..8] == [137, 80, 78, 71, 13, 10, 26, 10]
  var chunks = Map<Text, List<u8>>(), at = 8
  while at < png.size {
    end = at + 8 + png.load_be32(at)
    expect png.load_be32(end) == crc.crc32(0, png[at + 4..end])
    chunks.get_or_insert(png[at + 4..at + 8].utf8_lossy(), []).extend(png[at + 8..end])
    at = end + 4
  }

  chunks
}

fn draw(width: Side, height: Side, stretches: [(Ground, Size)]) -> List<u8> {
  var painter = Painter(Picture(width, height), width)
  painter.add(stretches.map(((ground, length)) => Stretch { ground, length }))
  painter.finish().finish()
}

fn pixels(colors: [(u8, Size)]) -> List<u8> {
  colors.flat_map(((color, count)) => List.filled(count, color))
}

test "a large site has a pixel for each patch" {
  chunks = chunks_of(draw(1100, 2, [(:never_covered, 1), (:served(5), 1100), (:lost, 1099)]))
  expect chunks.keys() == ["IHDR", "PLTE", "IDAT", "IEND"]
  expect chunks["IHDR"] == [0, 0, 0x04, 0x4c, 0, 0, 0, 2, 8, 3, 0, 0, 0]
  expect inflate(chunks["IDAT"]) == pixels([(0, 1), (0, 1), (7, 1099), (0, 1), (7, 1), (1, 1099)])
}

test "a small site is enlarged" {
  chunks = chunks_of(draw(100, 1, [(:lost, 1), (:served(5), 99)]))
  expect chunks["IHDR"].load_be32(0) == 1000 and chunks["IHDR"].load_be32(4) == 10
  row = pixels([(0, 1), (1, 10), (7, 990)])
  expect inflate(chunks["IDAT"]) == List.filled(10, row).flat_map(line => line)
}

test "the palette has 256 different colors" {
  colors = palette()
  expect colors.size == 3 * 256 and Set.of(colors.chunks(3).map(color => copy color)).size == 256
}
