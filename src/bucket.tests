import random
import ./spelled { bucket_of, contents }

test "a ranking is kept as a change to the one before it" {
  bucket = bucket_of([([1, 2, 3], 5), ([1, 2, 4, 3], 128), ([1], 0)])
  expect bucket.changes[..bucket.changes.size - slack]
    == [0, 3, 5, 1, 2, 3, 2, 2, 128, 1, 4, 3, 1, 0, 0]
  expect bucket.count == 3 and bucket.crowd == 133
}

expect contents(bucket_of([])).is_empty()

test "rankings of any length come back as they went in" (seed: u64) {
  var rng = random.new(seed), spelled = List<(List<u8>, Int)>(), masts = List<u8>()
  growth = 1 + rng.below(150)
  for _ in 0..rng.below(100) {
    masts.truncate(rng.below(masts.size + 2))
    for _ in 0..rng.below(growth) { masts.push(u8(rng.below(3))) }
    spelled.push((masts, rng.below(1 << rng.below(33))))
  }

  expect contents(bucket_of(spelled)) == spelled
}
