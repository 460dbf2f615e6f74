// Helpers that put rankings into the forms that packing uses, and take them out again.
import ./block { Block }
import ./bucket { Bucket, Ranking, slack }
import ./model { Site }
import ./spelling { Width }
import ./tally { Counter, Tally }
import ./wide

// Returns each ranking's bytes and crowd.
pub fn contents(full: Bucket) -> List<(List<u8>, Int)> {
  var out = List.filled(full.spelled_size + 3 * full.count + slack, u8(0xee)), at: Size = 0
  var rankings = List<Ranking>(), cursor = bucket.Cursor()
  for index in 0..full.count {
    rankings.push(full.spell_next(edit cursor, index, edit out, at + 1, 2))
    at += 1 + rankings[index].size + 2
  }

  expect at == out.size - slack
  rankings.map(ranking => {
    end = ranking.start + ranking.size
    expect out[end..end + 2] == [0, 0]
    (copy out[ranking.start..end], Int(ranking.crowd))
  })
}

pub fn bucket_of(spelled: [(List<u8>, Int)]) -> Bucket {
  var bytes = List<u8>(), rankings = List<Ranking>(), scratch = List<u8>()
  for (masts, crowd) in spelled {
    rankings.push(Ranking { start: bytes.size, size: u32(masts.size), crowd: u32(crowd) })
    bytes.extend(masts)
  }

  bytes.grow_by(slack, 1)
  bucket.fill(1, bytes, rankings, List.filled_by(rankings.size, index => u16(index)), edit scratch)
}

pub fn put_mast(edit out: List<u8>, mast: u16, width: Width) {
  if width == 1 { out.push(u8(mast)) } else { out.put_be16(mast) }
}

fn masts_of(bytes: [u8], width: Width) -> List<Int> {
  bytes.chunks(width).map(mast => Int(spelling.mast_at(mast, 0, width)))
}

// Returns each patch's ranking, and checks the block's sizes, padding and ends of runs.
pub fn block_rankings(ranked: Block, width: Width) -> List<List<Int>> {
  rankings = List.filled_by(ranked.patch_count, lane => {
    bytes = ranked.words[..ranked.word_count].flat_map(row => row[lane].le_bytes().list())
    size = ranked.sizes[lane] * width
    expect bytes.size >= size + width and bytes[size..].all(byte => byte == 0)
    masts_of(bytes[..size], width)
  })

  for lane in 0..block.lanes {
    is_end = lane < rankings.size and rankings.get(lane + 1) != rankings[lane]
    expect ((ranked.run_ends >> lane) & 1 == 1) == is_end
  }

  rankings
}

// Returns each of a tally's rankings, by its number, with its crowd.
pub fn tally_rankings(counted: Tally, width: Width) -> List<(List<Int>, Int)> {
  counted.buckets.flat_map(contents).map(((bytes, crowd)) => (masts_of(bytes, width), crowd))
}

pub fn patch_rankings(counted: Tally, width: Width) -> List<List<Int>> {
  by_number = tally_rankings(counted, width)
  var rankings = List<List<Int>>(), run = 0
  for ends in counted.runs.ends {
    for lane in 0..ends.bit_width() {
      rankings.push(by_number[counted.runs.numbers[run]].0)
      run += Int((ends >> lane) & 1)
    }
  }

  expect run == counted.runs.numbers.size
  rankings
}

// Ranks `size` patches by the wide ranking, and passes `visit` each block's start and rankings.
pub fn each_block(signals: [List<u16>], size: Size, threshold: u16, visit: fn(Size, Block)) {
  var scratch = wide.Scratch(), ranked = Block {}
  for start in 0..size by block.lanes {
    wide.rank_block(
      signals,
      start,
      min(block.lanes, size - start),
      threshold,
      edit scratch,
      edit ranked,
    )
    visit(start, ranked)
  }
}

// Tallies the patches `start..end`.
pub fn tally_part(site: Site, start: Size, end: Size) -> Tally {
  var counter = Counter(u16(site.signals.size))
  signals = site.signals.map(signal => copy signal[start..end])
  each_block(signals, end - start, site.threshold, (at, ranked) => {
    counter.add(ranked, site.crowd[start + at..start + at + ranked.patch_count])
  })

  counter.take_tally()
}
