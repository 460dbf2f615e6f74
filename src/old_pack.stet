// Reads packs in the first format, which is no longer written. The rest of the program only reaches
// that format through this module.
//
//   8 bytes    "MASTPAK1"
//   36 bytes   for each of the three sections, its size (8 bytes) and CRC-32C (4), low byte first
//   site       as site.stet describes
//   tree       the nodes, as old_tree.stet describes
//   map        the runs, as old_run_map.stet describes
import io
import ./ground { Legend }
import ./old_run_map { RunMap }
import ./old_tree { Tree }
import ./section { Section }
import ./share { Share }
import ./site { Site }
import ./varint { Damaged }

pub const magic = "MASTPAK1"
const entry_size = 12
const header_size = magic.size + 3 * entry_size

pub data Sections { site: Section, tree: Section, map: Section }

pub fn sections(file: io.File) -> Sections {
  header = file.read_exact(0, header_size) else fail Damaged {}
  [site, tree, map] = sections_of(header, file.size()) else panic("a pack has three sections")
  Sections { site, tree, map }
}

pub fn Sections.read_tree(self, file: io.File, found: Site) -> Tree {
  Tree { mast_count: found.mast_count(), crowd: found.crowd, nodes: @tree.read(file) }
}

pub fn Sections.read_map(self, file: io.File, found: Site) -> RunMap {
  RunMap { patch_count: found.patch_count(), runs: @map.read(file) }
}

// Reads the whole tree, and then the map with a legend that has the tree's number of rankings.
pub fn Sections.check(self, file: io.File, found: Site) {
  rankings_end = @read_tree(file, found).check()
  everybody = Share { server: none, rankings_end, crowd: found.crowd }
  _ = @read_map(file, found).stretches(Legend([everybody], tells_masts_apart: false))
}

// Checks that the sections fill the rest of the file exactly.
fn sections_of(header: [u8], file_size: Size) -> List<Section> fails Damaged {
  var sections = List<Section>(), start = header_size
  for entry in magic.size..header_size by entry_size {
    size = Size.of(header.load_le64(entry)) else fail Damaged {}
    if size > file_size - start { fail Damaged {} }
    sections.push(Section { start, size, checksum: header.load_le32(entry + 8) })
    start += size
  }

  if start != file_size { fail Damaged {} }
  sections
}
