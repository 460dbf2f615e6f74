import random

// Returns each ranking's bytes and crowd.
pub fn contents(bucket: Bucket) -> List<(List<u8>, Int)> {
  var out = List.filled(bucket.spelled_size + 3 * bucket.count + slack, u8(0xee)), at: Size = 0
  var rankings = List<Ranking>()
  bucket.spell_out(edit out, edit at, 1, 2, (edit _, ranking) => rankings.push(ranking))
  expect at == out.size - slack
  rankings.map(ranking => {
    end = ranking.start + ranking.size
    expect out[end..end + 2] == [0, 0]
    (copy out[ranking.start..end], Int(ranking.crowd))
  })
}

pub fn bucket_of(spelled: [(List<u8>, Int)]) -> Bucket {
  var bytes = List<u8>(), rankings = List<Ranking>(), scratch = List<u8>()
  for (masts, crowd) in spelled {
    rankings.push(Ranking { start: bytes.size, size: u32(masts.size), crowd: u32(crowd) })
    bytes.extend(masts)
  }

  bytes.grow_by(slack, 1)
  fill(1, bytes, rankings, List.filled_by(rankings.size, index => u16(index)), edit scratch)
}

test "a ranking is kept as a change to the one before it" {
  bucket = bucket_of([([1, 2, 3], 5), ([1, 2, 4, 3], 128), ([1], 0)])
  expect bucket.changes[..bucket.changes.size - slack]
    == [0, 3, 5, 1, 2, 3, 2, 2, 128, 1, 4, 3, 1, 0, 0]
  expect bucket.count == 3 and bucket.crowd == 133
}

expect contents(bucket_of([])).is_empty()

test "rankings of any length come back as they went in" (seed: u64) {
  var rng = random.new(seed), spelled = List<(List<u8>, Int)>(), masts = List<u8>()
  growth = 1 + rng.below(150)
  for _ in 0..rng.below(100) {
    masts.truncate(rng.below(masts.size + 2))
    for _ in 0..rng.below(growth) { masts.push(u8(rng.below(3))) }
    spelled.push((masts, rng.below(1 << rng.below(33))))
  }

  expect contents(bucket_of(spelled)) == spelled
}
