// The file that holds a packed site.
//
//   8 bytes    "MASTPAK2"
//   tree       the pages, as tree.stet describes, with the root's last
//   map        the bands, as run_map.stet describes
//   contents   the tree: the crowd that has no mast, the number of rankings, and the sizes of the
//                pages below the root and of the root's, with the root's checksum
//              the number of bands, and each one's patches, size and checksum
//              the site, as site.stet describes
//   12 bytes   the size of the contents (8 bytes) and their checksum (4), low byte first
//
// The numbers in the contents are varints, apart from checksums. Whatever is read is checked
// against a checksum that was itself checked, so an answer can be trusted without reading the rest.
import bitset { BitSet }
import cores
import crc
import io
import ./branch { Branch, Node, rankings_in }
import ./fallback { Fallbacks }
import ./ground { Canvas, Legend, Painter, ground_for }
import ./old_pack
import ./outage { Scope }
import ./output { Output }
import ./pgm { Side }
import ./rule { Counted, first_working }
import ./run_map
import ./section { Section }
import ./share { Loads, Share }
import ./site { Site }
import ./tree { Subtree, Tree }
import ./varint { Damaged }

// A pack in any format begins with this.
pub const magic_stem = "MASTPAK"

const magic = "MASTPAK2"
const trailer_size = 12

pub data NotAPack {}

data Band { section: Section, patch_count: Size }

type Layout = paged(tree: Tree, bands: List<Band>) | first_format(old_pack.Sections)

// An open pack. Its tree and its map are only read as they're needed.
pub type Pack { pub readonly site: Site, file: io.File, layout: Layout }
  claim fits(@layout, @site)

spec fn fits(layout: Layout, found: Site) -> Bool {
  if layout is :paged(top, bands) {
    top.uncovered + top.root.crowd == found.crowd
      and top.mast_count == found.mast_count()
      and bands.sum(band => band.patch_count) == found.width * found.height
  } else {
    true
  }
}

pub fn open(path: Path) -> Pack {
  // No file, however damaged, can crash it.
  claim never panics

  file = io.open(path)
  start = file.read_exact(0, magic.size)
  if start == old_pack.magic.bytes {
    sections = old_pack.sections(file)
    return Pack {
      site: site.decode(sections.site.read(file)),
      file,
      layout: :first_format(sections),
    }
  }

  if start != magic.bytes { fail NotAPack {} }

  contents = find_contents(file)
  (found, layout) = decode_contents(contents.read(file), contents.start)
  Pack { site: found, file, layout }
}

// The pack's file holds `contents`, which has a whole tree in the paged format.
pub spec fn Pack.holds(self, contents: [u8]) -> Bool {
  io.holds(@file.name, contents) and @layout is :paged(top, _) and top.is_in(contents)
}

pub spec fn Pack.rankings(self, contents: [u8]) -> [Counted] {
  if @layout is :paged(top, _) { top.rankings(contents) } else { [] }
}

pub fn Pack.loads(self, failed: BitSet) -> Loads {
  claim never uses files except [files.read]

  // Each mast carries just the people whose first working mast it is, and the rest have no service.
  claim every contents: List<u8> {
    if succeeds and @holds(contents) { result.are_for(@rankings(contents), failed) }
  }

  // The loads and the people without service add up to the crowd that's printed with them.
  claim if succeeds { result.total() == @site.crowd }
  claim if succeeds { result.is_sound(@site.mast_count(), failed) }

  match @layout {
    :paged(root, _) => {
      loads = root.loads(failed, (page, edit bytes) => page.read_into(@file, edit bytes))
      prove every contents: List<u8> {
        if io.holds(@file.name, contents) { tree.pages_are_from(contents) }
      }

      loads
    }
    :first_format(sections) => sections.read_tree(@file, @site).loads(failed)
  }
}

pub fn Pack.shares(self, failed: BitSet) -> List<Share> {
  // Each ranking goes to its first working mast, and the shares add up to the very same loads.
  claim every contents: List<u8> {
    if succeeds and @holds(contents) { share.are_for(result, @rankings(contents), failed) }
  }

  // In either format, everybody is in a share, and none is a failed mast's.
  claim if succeeds {
    result.sum(found => found.crowd) == @site.crowd and share.are_in_order(result)
  }

  claim if succeeds {
    every found in result { share.can_serve(found.server, @site.mast_count(), failed) }
  }

  match @layout {
    :paged(root, _) => {
      shares = root.shares(failed, (page, edit bytes) => page.read_into(@file, edit bytes))
      prove every contents: List<u8> {
        if io.holds(@file.name, contents) { tree.pages_are_from(contents) }
      }

      prove every contents: List<u8> {
        if io.holds(@file.name, contents) and root.is_in(contents) {
          share.are_for(shares, root.rankings(contents), failed)
        }
      }

      shares
    }
    :first_format(sections) => sections.read_tree(@file, @site).shares(failed)
  }
}

pub fn Pack.fallbacks(self, scope: Scope) -> Fallbacks {
  claim never uses files except [files.read]

  // In every outage of the scope, each mast gets just the people whose first working mast it is.
  claim if succeeds { identical(result.scope, scope) }
  claim every contents: List<u8> {
    if succeeds and @holds(contents) { result.are_for(@rankings(contents)) }
  }

  match @layout {
    :paged(root, _) => {
      fallbacks = root.fallbacks(scope, (page, edit bytes) => page.read_into(@file, edit bytes))
      prove every contents: List<u8> {
        if io.holds(@file.name, contents) { tree.pages_are_from(contents) }
      }

      fallbacks
    }
    :first_format(sections) => sections.read_tree(@file, @site).fallbacks(scope)
  }
}

pub fn Pack.legend(self, failed: BitSet, tells_masts_apart: Bool) -> Legend {
  claim never uses files except [files.read]

  // A ranking is drawn as served just if it has a working mast, and then as the first one's. That's
  // the mast whose load has its crowd.
  claim every contents: List<u8> {
    if succeeds and @holds(contents) {
      result.ranking_count() == @rankings(contents).size
        and every number, ranking in @rankings(contents) {
          result.ground_at(number)
            == ground_for(number, first_working(ranking.masts, failed), tells_masts_apart)
        }
    }
  }

  Legend(@shares(failed), tells_masts_apart)
}

// Reads the map, and gives a canvas every row of it.
pub fn Pack.paint<C: Canvas + Owned>(self, legend: Legend, take canvas: C) -> C {
  proved require canvas.shows([], @site.width)

  var painter = Painter(canvas, @site.width)
  match @layout {
    :paged(_, bands) => {
      painter = cores.fold(
        bands,
        :in_order,
        painter,
        band => run_map.stretches(band.section.read(@file), band.patch_count, legend),
        (edit so_far, take stretches) => so_far.add(stretches),
      )
    }
    :first_format(sections) => painter.add(sections.read_map(@file, @site).stretches(legend))
  }

  painter.finish()
}

// Reads every byte that `open` didn't, and refuses whatever an answer could refuse. Failures change
// a legend's ground but not its number of rankings, so a map that fits one legend fits them all.
pub fn Pack.check(self) {
  claim never uses files except [files.read]

  match @layout {
    :paged(_, bands) => {
      // With every mast down, the walk reads each page, and each mast that's spelled in it.
      legend = @legend(BitSet().complement(Int(@site.mast_count()) + 1), tells_masts_apart: false)
      _ = cores.map(bands, band => {
        _ = run_map.stretches(band.section.read(@file), band.patch_count, legend)
      })
    }
    :first_format(sections) => sections.check(@file, @site)
  }
}

fn find_contents(file: io.File) -> Section {
  end = file.size() - trailer_size
  if end < magic.size { fail Damaged {} }

  trailer = file.read_exact(end, trailer_size) else fail Damaged {}
  size = Size.of(trailer.load_le64(0)) else fail Damaged {}
  if size > end - magic.size { fail Damaged {} }
  Section { start: end - size, size, checksum: trailer.load_le32(8) }
}

// Checks that the tree and the map fill the file exactly, up to `end`.
fn decode_contents(bytes: [u8], end: Size) -> (Site, Layout) fails Damaged {
  claim if succeeds { fits(result.1, result.0) }

  var at: Size = 0
  uncovered = varint.read(bytes, edit at, 0, varint.largest)
  ranking_count = varint.read(bytes, edit at, 1, 1 << 32)
  var next: Size = magic.size + varint.read(bytes, edit at, 0, end - magic.size)
  page = decode_section(bytes, edit at, edit next, end)

  var bands = List<Band>(), patch_count = 0
  for _ in 0..varint.read(bytes, edit at, 1, bytes.size) {
    patches = varint.read(bytes, edit at, 1, varint.largest - patch_count)
    bands.push(Band {
      section: decode_section(bytes, edit at, edit next, end),
      patch_count: patches,
    })

    patch_count += patches
  }

  found = site.decode(bytes[at..])
  if next != end or patch_count != found.patch_count() { fail Damaged {} }

  crowd = Size.of(found.crowd - uncovered) else fail Damaged {}
  root = Subtree { page, start: magic.size, first: 1, ranking_count: ranking_count - 1, crowd }
  layout: Layout = :paged(Tree { mast_count: found.mast_count(), uncovered, root }, bands)
  (found, layout)
}

// Reads the size and checksum of the section that starts at `next`, and moves `next` past it.
fn decode_section(bytes: [u8], edit at: Size, edit next: Size, end: Size) -> Section fails Damaged {
  size = varint.read(bytes, edit at, 0, end - next)
  section = Section { start: next, size, checksum: bytes.le32(at) else fail Damaged {} }
  (at, next) = (at + 4, next + size)
  section
}

// Writes a pack from front to back: the branches in order, then the root, and then the bands.
pub type Builder {
  out: Output,
  pub readonly ranking_count: Size = 1,
  uncovered: Size = 0,
  pub readonly crowd: Size = 0,
  pages_size: Size = 0,
  root: List<u8> = [],
  band_count: Size = 0,
  band_list: List<u8> = [],

  // The branches so far.
  nodes: ProofOnly<List<Node>> = proof_only([]),
}
  // The totals that the pack records are those of the rankings in its tree.
  claim @crowd == @uncovered + rule.crowd_in(rankings_in(@nodes), :whole_crowd)
  claim @ranking_count == 1 + rankings_in(@nodes).size
  claim @root == branch.entries_of(@nodes) and @pages_size == branch.pages_of(@nodes).size

pub fn Builder.new(take out: Output) -> Builder {
  claim if succeeds { result.crowd == 0 }

  out.add(magic)
  Builder { out }
}

pub fn Builder.add_uncovered(edit self, crowd: Size) {
  @uncovered += crowd
  @crowd += crowd
}

pub fn Builder.add_branch(edit self, written: Branch) {
  claim if succeeds {
    rankings_in(@nodes) == rankings_in(old @nodes) + rankings_in(written.nodes)
  }

  @out.add(written.pages)
  @pages_size += written.pages.size
  @root.extend(written.entries)
  @ranking_count += written.ranking_count
  @crowd += written.crowd
  @nodes = proof_only(@nodes + written.nodes)
}

pub fn Builder.end_tree(take self) -> Builder {
  @out.add(@root)
  self
}

pub fn Builder.add_band(edit self, patch_count: Size, runs: [u8]) {
  @out.add(runs)
  @band_count += 1
  varint.put(edit @band_list, patch_count)
  put_section(edit @band_list, runs)
}

pub fn Builder.finish(take self, width: Side, height: Side, take names: List<Text>) -> Output {
  var contents = List<u8>()
  for number in [@uncovered, @ranking_count, @pages_size] { varint.put(edit contents, number) }
  put_section(edit contents, @root)
  varint.put(edit contents, @band_count)
  contents.extend(@band_list)
  Site { width, height, crowd: @crowd, names }.put(edit contents)
  @out.add(concat([contents, u64(contents.size).le_bytes(), crc.crc32c(0, contents).le_bytes()]))
  take @out
}

fn put_section(edit contents: List<u8>, bytes: [u8]) {
  varint.put(edit contents, bytes.size)
  contents.put_le32(crc.crc32c(0, bytes))
}
