import system { FakeDisk }
import ./branch { Leaf, Sorted }
import ./ground { Span }
import ./scopes

with Fs, Disk, FileInfo, FileControl = FakeDisk.new()

const sample_site = Site { width: 300, height: 2, crowd: 70_000, names: ["gate.pgm", "café.pgm"] }

// The rankings are [], [1] and [1, 2]. The last two have a page of their own, and each row is a
// band.
fn sample(crowd: Size = 70_000, height: Side = 2) -> List<u8> {
  leaves = [Leaf { start: 0, size: 1, crowd: 9000 }, Leaf { start: 0, size: 2, crowd: 60_000 }]
  sorted = Sorted { bytes: concat([[1, 2], [0; 64]]), width: 1, leaves, shared: [0, 1] }
  var builder = Builder(:held([]))
  builder.add_uncovered(1000)
  builder.add_branch(branch.write(sorted, listed: 1))
  builder.crowd = crowd
  builder = builder.end_tree()
  builder.add_band(300, [43, 1, 0, 0])
  builder.add_band(300, [99, 0, 1, 0, 199, 0, 2, 0])
  :held(bytes) = builder.finish(300, height, sample_site.names) else panic("it's held")
  bytes
}

// The same site in the first format.
fn old_sample() -> List<u8> {
  var site_bytes = List<u8>()
  sample_site.put(edit site_bytes)
  nodes: List<u8> = [1, 1, 0xe8, 7, 3, 5, 1, 2, 0x90, 0x4e, 1]
  old_pack_of([site_bytes, nodes, [0, 0xac, 2, 1, 100, 2, 0xc8, 1]])
}

fn old_pack_of(sections: [List<u8>]) -> List<u8> {
  var bytes = copy old_pack.magic.bytes
  for piece in sections {
    bytes.put_le64(u64(piece.size))
    bytes.put_le32(crc.crc32c(0, piece))
  }

  bytes + sections.flatten()
}

type Spans { spans: List<Span> = [] }

Spans is Canvas {
  fn add_row(edit self, spans: [Span]) { @spans.extend(spans) }
}

// With mast 1 down, this reads every byte of a sample.
fn read_whole(bytes: [u8]) -> (Site, Loads, List<Span>) {
  io.save("pack", bytes)
  (pack, failed) = (open("pack"), BitSet.of([1]))
  legend = pack.legend(failed, tells_masts_apart: true)
  (pack.site, pack.loads(failed), pack.paint(legend, Spans {}).spans)
}

test "a pack reads back as it was written" {
  (found, loads, spans) = read_whole(if each(true, false) { sample() } else { old_sample() })
  expect found == sample_site and loads == Loads { by_mast: [0, 60_000], unserved: 10_000 }
  expect spans == [
    Span { ground: :never_covered, start: 0, end: 300 },
    Span { ground: :lost, start: 0, end: 100 },
    Span { ground: :served(2), start: 100, end: 300 },
  ]
}

test "any flipped bit is noticed" {
  whole = if each(true, false) { sample() } else { old_sample() }
  for at in 0..whole.size {
    for bit in 0..8 {
      var bytes = copy whole
      bytes[at] ^= u8(1) << bit
      if at < magic.size {
        expect read_whole(bytes) fails NotAPack {}
      } else {
        expect read_whole(bytes) fails Damaged {}
      }
    }
  }
}

test "a pack that's cut short or added to is refused" {
  whole = if each(true, false) { sample() } else { old_sample() }
  for size in 0..magic.size { expect read_whole(whole[..size]) fails NotAPack {} }
  for size in magic.size..whole.size { expect read_whole(whole[..size]) fails Damaged {} }
  expect read_whole(whole + [0]) fails Damaged {}
}

test "the tree and the map have to fit the site, even if every checksum is right" {
  for crowd in [999, 69_999, 70_001] { expect read_whole(sample(crowd)) fails Damaged {} }

  expect read_whole(sample(height: 3)) fails Damaged {}
}

fn varints(numbers: [Size]) -> List<u8> {
  var bytes = List<u8>()
  for number in numbers { varint.put(edit bytes, number) }
  bytes
}

test "a pack in the first format is refused if its patches are too many to count" {
  huge_site = varints([pgm.max_side, pgm.max_side, 0, 1, 0])
  runs = varints([0, varint.largest, 0, varint.largest])
  expect read_whole(old_pack_of([huge_site, [], runs])) fails Damaged {}
}

test "loads that don't reach a flipped bit are still right" {
  whole = sample()
  var answered = 0
  for at in magic.size..whole.size {
    var bytes = copy whole
    bytes[at] ^= 1
    io.save("pack", bytes)
    loads = open("pack").loads(BitSet()) catch Damaged {} { continue }
    expect loads == Loads { by_mast: [69_000, 0], unserved: 1000 }
    answered += 1
  }

  // These are the bytes of the page below mast 1, and of the map.
  expect answered == 10 + 12
}

const deep_site = Site { width: 7, height: 2, crowd: 63, names: ["a", "b", "c"] }

// Number  0   1    2       3          4       5
// Ranking []  [1]  [1, 2]  [1, 2, 3]  [1, 3]  [3, 2]
// Crowd   1   2    4       8          16      32
//
// There's a page below mast 1, and another that's only reached if mast 2 fails too.
fn deep_sample() -> List<u8> {
  places: List<(Size, u16, Size)> = [(0, 1, 2), (0, 2, 4), (0, 3, 8), (3, 2, 16), (5, 2, 32)]
  sorted = Sorted {
    bytes: concat([[1, 2, 3, 1, 3, 3, 2], [0; 64]]),
    width: 1,
    leaves: places.map(((start, size, crowd)) => Leaf { start, size, crowd }),
    shared: [0, 1, 2, 1, 0],
  }

  var builder = Builder(:held([]))
  builder.add_uncovered(1)
  builder.add_branch(branch.write(sorted, listed: 1))
  builder = builder.end_tree()
  builder.add_band(7, [0, 0, 0, 0, 1, 0, 1, 0, 3, 0, 2, 0])
  builder.add_band(7, [0, 0, 3, 0, 1, 0, 4, 0, 3, 0, 5, 0])
  :held(bytes) = builder.finish(7, 2, deep_site.names) else panic("it's held")
  bytes
}

fn old_deep_sample() -> List<u8> {
  var site_bytes = List<u8>()
  deep_site.put(edit site_bytes)
  nodes: List<u8> = [
    1, 1, 1, 7, 13,  // [1]
    1, 2, 3, 3, 4,   // [1, 2]
    1, 3, 7, 1,      // [1, 2, 3]
    1, 3, 15, 1,     // [1, 3]
    2, 3, 2, 31, 1,  // [3, 2]
  ]

  old_pack_of([site_bytes, nodes, [0, 1, 1, 2, 2, 4, 3, 1, 4, 2, 5, 4]])
}

fn opened(bytes: [u8]) -> Pack {
  io.save("pack", bytes, durable: false)
  open("pack")
}

fn check_bytes(bytes: [u8]) { opened(bytes).check() }

// What a pack says for each set of failures among its first three masts.
fn all_answers(pack: Pack) -> List<(Loads, List<Span>)> {
  List.filled_by(8, bits => {
    failed = BitSet.of_words([u64(bits) << 1])
    legend = pack.legend(failed, tells_masts_apart: true)
    (pack.loads(failed), pack.paint(legend, Spans {}).spans)
  })
}

test "a sound pack passes a check, in either format" {
  for bytes in [sample(), old_sample(), deep_sample(), old_deep_sample()] { check_bytes(bytes) }
  expect all_answers(opened(deep_sample())) == all_answers(opened(old_deep_sample()))
}

test "a check catches any changed, missing or added byte" {
  whole = if each(true, false) { deep_sample() } else { old_deep_sample() }
  for at in 0..=whole.size {
    var copies = [0, 1, 0x80, 0xff].map(byte => concat([whole[..at], [u8(byte)], whole[at..]]))
    if at < whole.size {
      copies.push(copy whole[..at])
      copies.push(concat([whole[..at], whole[at + 1..]]))
      for flips in [1, 2, 3, 4, 8, 16, 32, 64, 128, 255] {
        copies.push(concat([whole[..at], [whole[at] ^ u8(flips)], whole[at + 1..]]))
      }
    }

    for bytes in copies {
      if bytes.starts_with(magic) or bytes.starts_with(old_pack.magic) {
        expect check_bytes(bytes) fails Damaged {}
      } else {
        expect check_bytes(bytes) fails NotAPack {}
      }
    }
  }
}

// A sound pack's sections, in the order of the file.
fn sections_in(pack: Pack) -> List<Section> {
  match pack.layout {
    :paged(top, bands) => {
      var sections = bands.map(band => band.section) + [find_contents(pack.file)]
      _ = top.loads(BitSet.of([1, 2, 3]), (page, edit bytes) => {
        sections.push(page)
        page.read_into(pack.file, edit bytes)
      })

      sections.sorted_by(piece => piece.start)
    }
    :first_format(sections) => [sections.site, sections.tree, sections.map]
  }
}

// Changes some bytes of a sound pack, and makes its checksums right again.
fn forged(whole: [u8], changes: [(Int, u8)]) -> List<u8> {
  var bytes = copy whole
  for (at, byte) in changes { bytes[at] = byte }
  for piece in sections_in(opened(whole)) {
    at = whole.find_bytes(piece.checksum.le_bytes()) else panic("each checksum is in the pack")
    bytes.store_le32(at, crc.crc32c(0, bytes[piece.start..piece.start + piece.size]))
  }

  bytes
}

// Returns whether a pack passes a check, and then asks it for every answer.
fn answers_if_it_passes(bytes: [u8]) -> Bool {
  check_bytes(bytes) catch Damaged {} {
    damaged = opened(bytes) catch Damaged {} { return false }
    for size in 1..=3 { _ = can_search(damaged, size) }
    return false
  }

  _ = all_answers(opened(bytes))
  for size in 1..=3 { expect can_search(opened(bytes), size) }
  true
}

// Returns false if a search is refused. Otherwise it has to agree with the loads of every outage.
fn can_search(pack: Pack, size: Int) -> Bool {
  scope = Scope { mast_count: pack.site.mast_count(), failed: BitSet(), safe: BitSet(), size }
  fallbacks = pack.fallbacks(scope) catch Damaged {} { return false }
  for set in scopes.sets_in(scope) {
    loads = pack.loads(BitSet.of(set.map(mast => Size(mast))))
    expect scopes.loads_in(fallbacks, set) == [loads.unserved] + loads.by_mast
  }

  true
}

test "a made-up pack that passes a check is never refused, whichever masts fail" {
  whole = if each(true, false) { deep_sample() } else { old_deep_sample() }
  var passed = 0
  for at in magic.size..whole.size {
    for byte in [0, 1, 2, 3, 4, 5, 6, 7, 8, 9, 13, 18, 32, 64, 128, 255] {
      bytes = forged(whole, [(at, u8(byte))])
      if bytes != whole and answers_if_it_passes(bytes) { passed += 1 }
    }
  }

  // Dozens are sound packs of other sites, so the answers were really asked for.
  expect passed > 50
}

test "a pack with several made-up bytes fails a check, or else gives every answer" (
  is_old: Bool,
  changes: List<(u8, u8)>,
) {
  whole = if is_old { old_deep_sample() } else { deep_sample() }
  places = whole.size - magic.size
  few = changes.first_items(3).map(((at, byte)) => (magic.size + Int(at) % places, byte % 20))
  _ = answers_if_it_passes(forged(whole, few))
}

test "a check is quick on a small pack of a huge site" {
  huge_site = varints([1 << 28, 1 << 28, 0, 1, 0])
  check_bytes(old_pack_of([huge_site, [], varints([0, 1 << 56])]))
}

test "a search is refused just if a flipped bit is in a page that one of its outages reaches" {
  (whole, size) = (if each(true, false) { deep_sample() } else { old_deep_sample() }, each(1..=3))
  for at in magic.size..whole.size {
    var bytes = copy whole
    bytes[at] ^= 1
    pack = opened(bytes) catch Damaged {} { continue }
    scope = Scope { mast_count: 3, failed: BitSet(), safe: BitSet(), size }
    expect can_search(pack, size) == scopes.sets_in(scope).all(set => {
      _ = pack.loads(BitSet.of(set.map(mast => Size(mast)))) catch Damaged {} { return false }
      true
    })
  }
}
