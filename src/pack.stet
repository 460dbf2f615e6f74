// The file that holds a packed site.
//
//   8 bytes    "MASTPAK1"
//   36 bytes   for each of the three sections, its size (8 bytes) and CRC-32C (4), low byte first
//   site       varints: the width, the height, the crowd, the number of masts, and each mast's name
//              as a size and then UTF-8
//   tree       the nodes, as old_tree.stet describes
//   map        the runs, as run_map.stet describes
//
// Each section has its own checksum, so that loads can be trusted without reading the map.
import crc
import io
import ./ground { Canvas, Legend, Painter }
import ./old_tree { Tree }
import ./pgm { Side }
import ./ranking { Mast }
import ./old_run_map { RunMap }
import ./section { Section }
import ./varint { Damaged }

const magic = "MASTPAK1"
const entry_size = 12
const header_size = magic.size + 3 * entry_size

pub data NotAPack {}

// `names[0]` is the name of mast 1's map.
pub data Site { width: Side, height: Side, crowd: Size, names: List<Text> }

// An open pack. Its tree and its map are only read when they're asked for.
pub type Pack { pub readonly site: Site, file: io.File, tree: Section, map: Section }

// Passes `add` the bytes of a pack.
pub fn write(site: Site, nodes: [u8], runs: [u8], add: fn([u8]) fails io.Error) {
  site_bytes = encode_site(site)
  sections = [site_bytes[..], nodes, runs]
  var header = copy magic.bytes
  for section in sections {
    header.put_le64(u64(section.size))
    header.put_le32(crc.crc32c(0, section))
  }

  add(header)
  for section in sections { add(section) }
}

pub fn open(path: Path) -> Pack {
  file = io.open(path)
  if file.read_exact(0, magic.size) != magic.bytes { fail NotAPack {} }

  header = file.read_exact(0, header_size) else fail Damaged {}
  [site, tree, map] = sections_of(header, file.size()) else panic("a pack has three sections")
  Pack { site: decode_site(site.read(file)), file, tree, map }
}

pub fn Pack.read_tree(self) -> Tree {
  nodes = @tree.read(@file)
  Tree { mast_count: Mast(@site.names.size), crowd: @site.crowd, nodes }
}

pub fn Pack.read_map(self) -> RunMap {
  RunMap { width: @site.width, height: @site.height, runs: @map.read(@file) }
}

// Gives a canvas every row of the map.
pub fn Pack.paint<C: Canvas>(self, legend: Legend, take canvas: C) -> C {
  var painter = Painter(canvas, @site.width)
  painter.add(@read_map().stretches(legend))
  painter.finish()
}

// Checks that the sections fill the rest of the file exactly.
fn sections_of(header: [u8], file_size: Size) -> List<Section> fails Damaged {
  var sections = List<Section>(), start = header_size
  for entry in magic.size..header_size by entry_size {
    size = Size.of(header.load_le64(entry)) else fail Damaged {}
    if size > file_size - start { fail Damaged {} }
    sections.push(Section { start, size, checksum: header.load_le32(entry + 8) })
    start += size
  }

  if start != file_size { fail Damaged {} }
  sections
}

fn encode_site(site: Site) -> List<u8> {
  var out = List<u8>()
  for number in [site.width, site.height, site.crowd, site.names.size] {
    varint.put(edit out, number)
  }

  for name in site.names {
    varint.put(edit out, name.size)
    out.extend(name)
  }

  out
}

fn decode_site(bytes: [u8]) -> Site fails Damaged {
  var at: Size = 0
  width = varint.read(bytes, edit at, 1, pgm.max_side)
  height = varint.read(bytes, edit at, 1, pgm.max_side)
  crowd = varint.read(bytes, edit at, 0, varint.largest)

  var names = List<Text>()
  for _ in 0..varint.read(bytes, edit at, 1, ranking.max_masts) {
    size = varint.read(bytes, edit at, 0, bytes.size)
    name = bytes.slice(at, at + size)?.utf8() else fail Damaged {}
    names.push(name)
    at += size
  }

  if at != bytes.size { fail Damaged {} }
  Site { width, height, crowd, names }
}
