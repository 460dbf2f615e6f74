// What a pack says about its site.
//
// It's saved as varints: the width, the height, the crowd, the number of masts, and each mast's
// name as a size and then UTF-8.
import ./mast { Mast, max_masts }
import ./pgm { Side }
import ./varint { Damaged }

// `names[0]` is the name of mast 1's map.
pub data Site { width: Side, height: Side, crowd: Size, names: List<Text> }
  where width * height <= varint.largest, names.size <= max_masts

pub fn Site.patch_count(self) -> Size { @width * @height }

pub fn Site.mast_count(self) -> Mast {
  claim result == @names.size

  Mast(@names.size)
}

pub fn Site.put(self, edit out: List<u8>) {
  for number in [@width, @height, @crowd, @names.size] { varint.put(edit out, number) }
  for name in @names {
    varint.put(edit out, name.size)
    out.extend(name)
  }
}

pub fn decode(bytes: [u8]) -> Site fails Damaged {
  var at: Size = 0
  width = varint.read(bytes, edit at, 1, pgm.max_side)
  height = varint.read(bytes, edit at, 1, pgm.max_side)
  if width * height > varint.largest { fail Damaged {} }

  crowd = varint.read(bytes, edit at, 0, varint.largest)

  var names = List<Text>()
  for _ in 0..varint.read(bytes, edit at, 1, max_masts) {
    size = varint.read(bytes, edit at, 0, bytes.size)
    name = bytes.slice(at, at + size)?.utf8() else fail Damaged {}
    names.push(name)
    at += size
  }

  if at != bytes.size { fail Damaged {} }
  Site { width, height, crowd, names }
}
