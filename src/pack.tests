import system { FakeDisk }
import ./branch { Leaf, Sorted }
import ./ground { Span }

with Fs, Disk, FileInfo, FileControl = FakeDisk.new()

const sample_site = Site { width: 300, height: 2, crowd: 70_000, names: ["gate.pgm", "café.pgm"] }

// The rankings are [], [1] and [1, 2]. The last two have a page of their own, and each row is a
// band.
fn sample(crowd: Size = 70_000, height: Side = 2) -> List<u8> {
  leaves = [Leaf { start: 0, size: 1, crowd: 9000 }, Leaf { start: 0, size: 2, crowd: 60_000 }]
  sorted = Sorted { bytes: concat([[1, 2], [0; 64]]), width: 1, leaves, shared: [0, 1] }
  var builder = Builder(:held([]))
  builder.add_uncovered(1000)
  builder.add_branch(branch.write(sorted, listed: 1))
  builder.crowd = crowd
  builder = builder.end_tree()
  builder.add_band(300, [43, 1, 0, 0])
  builder.add_band(300, [99, 0, 1, 0, 199, 0, 2, 0])
  :held(bytes) = builder.finish(300, height, sample_site.names) else panic("it's held")
  bytes
}

// The same site in the first format.
fn old_sample() -> List<u8> {
  var site_bytes = List<u8>()
  sample_site.put(edit site_bytes)
  nodes: List<u8> = [1, 1, 0xe8, 7, 3, 5, 1, 2, 0x90, 0x4e, 1]
  old_pack_of([site_bytes, nodes, [0, 0xac, 2, 1, 100, 2, 0xc8, 1]])
}

fn old_pack_of(sections: [List<u8>]) -> List<u8> {
  var bytes = copy old_pack.magic.bytes
  for piece in sections {
    bytes.put_le64(u64(piece.size))
    bytes.put_le32(crc.crc32c(0, piece))
  }

  bytes + sections.flatten()
}

type Spans { spans: List<Span> = [] }

Spans is Canvas {
  fn add_row(edit self, spans: [Span]) { @spans.extend(spans) }
}

// With mast 1 down, this reads every byte of a sample.
fn read_whole(bytes: [u8]) -> (Site, Loads, List<Span>) {
  io.save("pack", bytes)
  (pack, failed) = (open("pack"), BitSet.of([1]))
  legend = pack.legend(failed, tells_masts_apart: true)
  (pack.site, pack.loads(failed), pack.paint(legend, Spans {}).spans)
}

test "a pack reads back as it was written" {
  (found, loads, spans) = read_whole(if each(true, false) { sample() } else { old_sample() })
  expect found == sample_site and loads == Loads { by_mast: [0, 60_000], unserved: 10_000 }
  expect spans == [
    Span { ground: :never_covered, start: 0, end: 300 },
    Span { ground: :lost, start: 0, end: 100 },
    Span { ground: :served(2), start: 100, end: 300 },
  ]
}

test "any flipped bit is noticed" {
  whole = if each(true, false) { sample() } else { old_sample() }
  for at in 0..whole.size {
    for bit in 0..8 {
      var bytes = copy whole
      bytes[at] ^= u8(1) << bit
      if at < magic.size {
        expect read_whole(bytes) fails NotAPack {}
      } else {
        expect read_whole(bytes) fails Damaged {}
      }
    }
  }
}

test "a pack that's cut short or added to is refused" {
  whole = if each(true, false) { sample() } else { old_sample() }
  for size in 0..magic.size { expect read_whole(whole[..size]) fails NotAPack {} }
  for size in magic.size..whole.size { expect read_whole(whole[..size]) fails Damaged {} }
  expect read_whole(whole + [0]) fails Damaged {}
}

test "the tree and the map have to fit the site, even if every checksum is right" {
  for crowd in [999, 69_999, 70_001] { expect read_whole(sample(crowd)) fails Damaged {} }

  expect read_whole(sample(height: 3)) fails Damaged {}
}

fn varints(numbers: [Size]) -> List<u8> {
  var bytes = List<u8>()
  for number in numbers { varint.put(edit bytes, number) }
  bytes
}

test "a pack in the first format is refused if its patches are too many to count" {
  huge_site = varints([pgm.max_side, pgm.max_side, 0, 1, 0])
  runs = varints([0, varint.largest, 0, varint.largest])
  expect read_whole(old_pack_of([huge_site, [], runs])) fails Damaged {}
}

test "loads that don't reach a flipped bit are still right" {
  whole = sample()
  var answered = 0
  for at in magic.size..whole.size {
    var bytes = copy whole
    bytes[at] ^= 1
    io.save("pack", bytes)
    loads = open("pack").loads(BitSet()) catch Damaged {} { continue }
    expect loads == Loads { by_mast: [69_000, 0], unserved: 1000 }
    answered += 1
  }

  // These are the bytes of the page below mast 1, and of the map.
  expect answered == 10 + 12
}
