// Draws the ground without service as a PNG picture.
//
// Lost ground is red, and ground that was never covered is charcoal. The rest has a pale tint for
// its mast, so that the holes stand out.
import crc
import ./ground { Canvas, Ground, Span }
import ./pgm { Side }
import ./run_zlib { Compressor }

// A small site is enlarged by a whole factor, until its longer side is near this many pixels.
const comfortable_side = 1000

const signature: [u8; 8] = [0x89, 'P', 'N', 'G', '\r', '\n', 0x1a, '\n']
const max_chunk_size = 1 << 20
const tint_count = 254

pub type Picture { width: Side, height: Side, zoom: Size, pixels: Compressor }

pub fn Picture.new(width: Side, height: Side) -> Picture {
  zoom = max(comfortable_side / max(width, height), 1)
  Picture { width, height, zoom, pixels: Compressor() }
}

pub Picture is Canvas {
  fn add_row(edit self, spans: [Span]) {
    for _ in 0..@zoom {
      @pixels.add_run(0, 1)  // The row has no filter.
      for span in spans {
        @pixels.add_run(color_index(span.ground), (span.end - span.start) * @zoom)
      }
    }
  }
}

// Returns the PNG file.
pub fn Picture.finish(take self) -> List<u8> {
  var header = List<u8>()
  header.put_be32(u32(@width * @zoom))
  header.put_be32(u32(@height * @zoom))
  header.extend([8, 3, 0, 0, 0])  // A pixel is 8 bits, which index a palette.

  var png = List<u8>()
  png.extend(signature)
  put_chunk(edit png, "IHDR", header)
  put_chunk(edit png, "PLTE", palette())
  stream = (take @pixels).finish()
  for piece in stream.chunks(max_chunk_size) { put_chunk(edit png, "IDAT", piece) }
  put_chunk(edit png, "IEND", [])
  png
}

fn color_index(patch: Ground) -> u8 {
  // Ground without service never gets a mast's color, however many masts there are.
  claim (result >= 2) == (patch is :served(_))

  match patch {
    :never_covered => 0
    :lost => 1
    :served(mast) => u8(2 + mast % tint_count)
  }
}

fn palette() -> List<u8> {
  var colors: List<u8> = [0x30, 0x30, 0x38, 0xe0, 0x28, 0x20]

  // Each channel takes its own stride, so masts with close numbers get tints that are far apart.
  for tint in 0..tint_count {
    colors.extend([u8(140 + tint * 53 % 89), u8(190 + tint * 23 % 59), u8(150 + tint * 73 % 103)])
  }

  colors
}

fn put_chunk(edit png: List<u8>, kind: Str, contents: [u8]) {
  png.put_be32(u32(contents.size))
  start = png.size
  png.extend(kind)
  png.extend(contents)
  png.put_be32(crc.crc32(0, png[start..]))
}
