import system { FakeDisk }

with Fs, Disk, FileInfo, FileControl = FakeDisk.new()

const site = Site { width: 300, height: 2, crowd: 70_000, names: ["gate.pgm", "café.pgm"] }

fn sample() -> List<u8> {
  var bytes = List<u8>()
  write(site, "nodes", "runs", piece => bytes.extend(piece)) catch _ { panic("nothing can fail") }
  bytes
}

fn read_whole(bytes: [u8]) -> (Site, Tree, RunMap) {
  io.save("pack", bytes)
  pack = open("pack")
  (pack.site, pack.read_tree(), pack.read_map())
}

test "a pack reads back as it was written" {
  tree = Tree { mast_count: 2, crowd: 70_000, nodes: "nodes".bytes }
  expect read_whole(sample()) == (site, tree, RunMap { width: 300, height: 2, runs: "runs".bytes })
}

test "any flipped bit is noticed" {
  for at in 0..sample().size {
    for bit in 0..8 {
      var bytes = sample()
      bytes[at] ^= u8(1) << bit
      if at < magic.size {
        expect read_whole(bytes) fails NotAPack {}
      } else {
        expect read_whole(bytes) fails Damaged {}
      }
    }
  }
}

test "a pack that's cut short or added to is refused" {
  for size in 0..magic.size { expect read_whole(sample()[..size]) fails NotAPack {} }
  for size in magic.size..sample().size { expect read_whole(sample()[..size]) fails Damaged {} }
  expect read_whole(sample() + [0]) fails Damaged {}
}

test "a site's section is checked, even if its checksum is right" {
  expect decode_site([1, 1, 0, 1, 1, 'a']) == Site { width: 1, height: 1, crowd: 0, names: ["a"] }
  expect decode_site([0, 1, 0, 1, 1, 'a']) fails Damaged {}
  expect decode_site([1, 1, 0, 0]) fails Damaged {}
  expect decode_site([1, 1, 0, 1, 2, 'a']) fails Damaged {}
  expect decode_site([1, 1, 0, 1, 1, 0xff]) fails Damaged {}
  expect decode_site([1, 1, 0, 1, 1, 'a', 0]) fails Damaged {}
}
