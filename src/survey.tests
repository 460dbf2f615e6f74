import system { FakeDisk }
import tasks
import ./model
import ./spelled

with Fs, Disk, FileInfo, FileControl = FakeDisk.new()

fn grid(name: Str, contents: [u8]) -> Grid {
  io.save("./{name}", contents)
  open("./{name}", name)
}

test "however the site is cut up, each patch has the model's ranking" (
  seed: u64,
  part_size: u8,
  strip_size: u8,
) {
  site = model.random_site(seed)
  crowd = grid("crowd", site.pgm(site.crowd, is_text: seed % 2 == 0))
  var signals = List<Grid>()
  for index, signal in site.signals {
    signals.push(grid("mast{index}", site.pgm(signal, is_text: index % 3 == 2)))
  }

  pace = Pace { part_size: 1 + Int(part_size), strip_size: 1 + Int(strip_size) }
  var rankings = List<List<Int>>(), people = 0
  for part in tally_site(crowd, signals, site.threshold, pace) {
    people += part.buckets.sum(each_one => each_one.crowd)
    rankings.append(spelled.patch_rankings(part, 1))
  }

  expect rankings == List.filled_by(site.crowd.size, patch => site.ranking(patch))
  expect people == site.crowd.sum(patch => Int(patch))
}

test "a header may be longer than one read" {
  expect grid("a", "P5\n#{"x".repeat(100_000)}\n2 1 255\nab").header.width == 2
}

// A file's first read is 8 KB.
test "a read may end among the zeros that pad a side" {
  expect grid("a", "P5\n#{"x".repeat(each(8170..8190))}\n0002 0001 255\nab").header.width == 2
}

test "a map of another shape is refused, even with as many patches" {
  expect tally_site(
    grid("crowd", "P5 2 1 255\nab"),
    [grid("a", "P5 1 2 255\nab")],
    0,
  ) fails BadMap { name: "a", reason: "it's 1 by 2 patches, but the crowd's map is 2 by 1" }
}

test "a bad map is named, whether that's found as it's opened or as it's read" {
  expect grid("a", "P5 2 1") fails BadMap { name: "a", reason: "it ends before its last patch" }
  expect tally_site(grid("crowd", "P5 2 1 255\nab"), [grid("b", "P5 2 1 97\nab")], 0) fails BadMap {
    name: "b",
    reason: "it has a value above the maximum in its header",
  }
}

test "a map that shrinks while it's open is refused" {
  (crowd, signals) = (grid("crowd", "P5 2 1 255\nab"), [grid("a", "P5 2 1 255\nab")])
  io.open_to_write("./a").resize(12)
  expect tally_site(crowd, signals, 0) fails io.Error { reason: :changed, .. }
}

test "a map that's rewritten at the same size while it's open is refused" {
  (crowd, signals) = (grid("crowd", "P5 2 1 255\nab"), [grid("a", "P5 2 1 255\nab")])
  _ = tasks.sleep(1s)
  io.open_to_write(if each(true, false) { "./crowd" } else { "./a" }).write_at(11, "xy")
  expect tally_site(crowd, signals, 0) fails io.Error { reason: :changed, .. }
}

test "no level of one byte is above a threshold of two" {
  (crowd, signals) = (grid("crowd", "P2 2 1 9\n1 2"), [grid("a", "P2 2 1 255\n1 255")])
  for (threshold, last) in [(254, [1].list()), (255, []), (256, []), (65_535, [])] {
    expect spelled.patch_rankings(tally_site(crowd, signals, u16(threshold))[0], 1) == [[], last]
  }
}

test "cores that share workspaces give the tallies that one core does" {
  site = model.random_site(3)
  crowd = grid("crowd", site.pgm(site.crowd, is_text: false))
  signals = List.filled_by(site.signals.size, index => {
    grid("mast{index}", site.pgm(site.signals[index], is_text: false))
  })

  pace = Pace { part_size: site.crowd.size.ceil_div(6) }
  expected = List.filled_by(site.crowd.size, patch => site.ranking(patch))
  simulate(() => {
    parts = tally_site(crowd, signals, site.threshold, pace) catch io.Error(_) { return }
    expect parts.flat_map(part => spelled.patch_rankings(part, 1)) == expected
  })
}
