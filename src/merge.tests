import bitset { BitSet }
import io
import leb128
import random
import system { FakeDisk }
import ./ground { Canvas, Ground, Span }
import ./model { Site }
import ./spelled

with Fs, Disk, FileInfo, FileControl = FakeDisk.new()

fn pack_in_parts(site: Site, part_size: Size) -> List<u8> {
  tallies = List.filled_by(site.crowd.size.ceil_div(part_size), part => {
    spelled.tally_part(site, part * part_size, min((part + 1) * part_size, site.crowd.size))
  })

  builder = write(tallies, Mast(site.signals.size), Builder(:held([])))
  :held(bytes) = builder.finish(site.width, site.height, site.signals.map(_ => "")) else {
    panic("it's held")
  }

  bytes
}

// What a pack's bytes hold. A run is its ranking's number and its length.
data Layout { uncovered: Int, ranking_count: Int, root: List<u8>, runs: List<(Int, Int)> }

fn layout_of(bytes: [u8]) -> Layout {
  contents_start = bytes.size - 12 - Int(bytes.load_le64(bytes.size - 12))
  var at = contents_start
  [uncovered, ranking_count, pages_size, root_size] =
    List.filled_by(4, _ => Int(leb128.read(bytes, edit at) else 0)) else panic("there are four")
  root_end = 8 + pages_size + root_size
  runs =
    bytes[root_end..contents_start].load_le32s(word => (Int(word >> 16), Int(word % 65_536) + 1))
  Layout { uncovered, ranking_count, root: copy bytes[8 + pages_size..root_end], runs }
}

fn loads_without(site: Site, part_size: Size, failed: [Size]) -> List<Int> {
  io.save("pack", pack_in_parts(site, part_size))
  loads = pack.open("pack").loads(BitSet.of(failed))
  [loads.unserved] + loads.by_mast
}

test "a tree worked by hand" {
  // The rankings are [3, 2], [1, 3], [1], [], [1, 2, 3] and [1] again.
  signals: List<List<u16>> = [[0, 9, 9, 0, 9, 1], [1, 0, 0, 0, 8, 0], [2, 5, 0, 0, 7, 0]]
  site = Site { width: 6, height: 1, threshold: 0, crowd: [16, 8, 1, 1, 4, 1], signals }
  merged = layout_of(pack_in_parts(site, 3))
  expect merged.runs == [(4, 1), (3, 1), (1, 1), (0, 1), (2, 1), (1, 1)]
  expect loads_without(site, 3, []).sum() == 31 and merged.uncovered == 1
  expect merged.root == [
    0, 1, 2, 1,      // [1]
    2, 2, 4, 2, 3,   // [1] and then [2, 3]
    2, 1, 8, 3,      // [1] and then [3]
    0, 2, 16, 3, 2,  // [3, 2]
  ]
}

test "a site with no signal has an empty tree" {
  site = Site { width: 2, height: 1, threshold: 5, crowd: [3, 4], signals: [[5, 0]] }
  expect layout_of(pack_in_parts(site, 1)).ranking_count == 1
    and loads_without(site, 1, []) == [7, 0]
}

test "the loads are the model's" (seed: u64, part_size: u8, failures: u16) {
  site = model.random_site(seed)
  failed = site.some_masts(failures)
  expect loads_without(site, 1 + Int(part_size), failed)
    == site.loads(failed.map(mast => Int(mast)))
}

// Each of three masts is out of reach or has one of three levels, which gives every ranking.
test "every set of failures, on a site that has every ranking" {
  signals = List.filled_by(3, mast => List.filled_by(64, patch => u16((patch >> (2 * mast)) % 4)))
  crowd = List.filled_by(64, patch => u16(patch * patch + 1))
  site = Site { width: 8, height: 8, threshold: 0, crowd, signals }
  failed = site.some_masts(u16(each(0..8)))
  expect loads_without(site, 10, failed) == site.loads(failed.map(mast => Int(mast)))
}

test "identical rankings get one number, in dictionary order" (seed: u64, part_size: u8) {
  site = model.random_site(seed)
  var distinct = List.filled_by(site.crowd.size, patch => site.ranking(patch))
  distinct.push([])
  distinct.sort()
  distinct.dedup()

  merged = layout_of(pack_in_parts(site, 1 + Int(part_size)))
  expect merged.ranking_count == distinct.size
  expect merged.runs.flat_map(((number, length)) => List.filled(length, distinct[number]))
    == List.filled_by(site.crowd.size, patch => site.ranking(patch))
}

test "a run goes on across blocks" {
  signals: List<List<u16>> = [List.filled(150, 1)]
  site = Site { width: 150, height: 1, threshold: 0, crowd: List.filled(150, 65_535), signals }
  expect layout_of(pack_in_parts(site, 150)).runs == [(1, 150)]
  expect loads_without(site, 150, []) == [0, 150 * 65_535]
}

// Mast 1 is usually the strongest, so its branch has pages below pages.
test "a noisy site's loads are the model's, with one byte for a mast or two" {
  set_time_limit(120s)
  var rng = random.new(1)
  (mast_count, size) = (each(9, 255, 256), 3000)
  heard: List<Size> = [1, 2, 3, 4, 5, 6, mast_count - 2, mast_count - 1, mast_count]
  signals = List.filled_by(mast_count, index => {
    levels = if index == 0 { 40 } else if heard.has(index + 1) { 6 } else { 1 }
    List.filled_by(size, _ => u16(rng.below(levels)))
  })

  crowd = List.filled_by(size, _ => u16(rng.below(300)))
  site = Site { width: size, height: 1, threshold: 0, crowd, signals }
  io.save("pack", pack_in_parts(site, 1000))
  for count in [0, 1, 3, 8] {
    loads = pack.open("pack").loads(BitSet.of(heard[..count]))
    expect [loads.unserved] + loads.by_mast == site.loads(heard[..count].map(mast => Int(mast)))
  }
}

type Patches { all: List<Ground> = [] }

Patches is Canvas {
  fn add_row(edit self, spans: [Span]) {
    for span in spans { @all.grow_by(span.end - span.start, span.ground) }
  }
}

// No proof follows the folds that join branches and bands, or the pack's list of contents.
fn check_every_patch(site: Site, failed: [Size]) {
  (packed, down) = (pack.open("pack"), failed.map(mast => Int(mast)))
  legend = packed.legend(BitSet.of(failed), tells_masts_apart: true)
  expect packed.paint(legend, Patches {}).all == List.filled_by(site.crowd.size, patch => {
    unserved: Ground = if site.server(patch, []) is none { :never_covered } else { :lost }
    if site.server(patch, down) is some(mast) { :served(Mast(mast)) } else { unserved }
  })

  loads = packed.loads(BitSet.of(failed))
  expect [loads.unserved] + loads.by_mast == site.loads(down)
  expect packed.site.crowd == site.crowd.sum(people => Int(people))
}

test "each patch is drawn with the model's mast, with one byte for a mast or two" (
  seed: u64,
  part_size: u8,
  failures: u16,
  is_wide: Bool,
) {
  // The masts that can be heard are numbered on both sides of 256.
  var site = model.random_site(seed)
  silent = if is_wide { 255 } else { 0 }
  failed = site.some_masts(failures).map(mast => Size(if mast == 1 { 1 } else { mast + silent }))
  for _ in 0..silent { site.signals.insert(1, List.filled(site.crowd.size, 0)) }

  io.save("pack", pack_in_parts(site, 1 + Int(part_size) % 70))
  check_every_patch(site, failed)
}

test "whichever core finishes first, branches and bands are joined in order" {
  signals = List.filled_by(3, mast => List.filled_by(64, patch => u16((patch >> (2 * mast)) % 4)))
  crowd = List.filled_by(64, patch => u16(patch * patch + 1))
  site = Site { width: 8, height: 8, threshold: 0, crowd, signals }
  simulate(only: [], () => {
    io.save("pack", pack_in_parts(site, 13))
    check_every_patch(site, [2])
  })
}
