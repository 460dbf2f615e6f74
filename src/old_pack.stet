// Opens packs in the first format, which is no longer written.
//
//   8 bytes    "MASTPAK1"
//   36 bytes   for each of the three sections, its size (8 bytes) and CRC-32C (4), low byte first
//   site       as site.stet describes
//   tree       the nodes, as old_tree.stet describes
//   map        the runs, as old_run_map.stet describes
import io
import ./section { Section }
import ./varint { Damaged }

pub const magic = "MASTPAK1"
const entry_size = 12
const header_size = magic.size + 3 * entry_size

pub data Sections { site: Section, tree: Section, map: Section }

pub fn sections(file: io.File) -> Sections {
  header = file.read_exact(0, header_size) else fail Damaged {}
  [site, tree, map] = sections_of(header, file.size()) else panic("a pack has three sections")
  Sections { site, tree, map }
}

// Checks that the sections fill the rest of the file exactly.
fn sections_of(header: [u8], file_size: Size) -> List<Section> fails Damaged {
  var sections = List<Section>(), start = header_size
  for entry in magic.size..header_size by entry_size {
    size = Size.of(header.load_le64(entry)) else fail Damaged {}
    if size > file_size - start { fail Damaged {} }
    sections.push(Section { start, size, checksum: header.load_le32(entry + 8) })
    start += size
  }

  if start != file_size { fail Damaged {} }
  sections
}
