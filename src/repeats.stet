// Words that the claims about runs share.

pub spec fn repeated<T: Exact>(item: T, count: Int) -> [T] {
  claim result.size == max(count, 0) and every at in 0..count { identical(result[at], item) }

  range_list(0, count).map(_ => item)
}

pub proof fn repeats_join<T: Exact>(item: T, first: Int, second: Int) {
  require first >= 0, second >= 0
  claim identical(repeated(item, first) + repeated(item, second), repeated(item, first + second))
}

// Each item, as many times as its length says.
pub spec fn expanded<T: Exact>(items: [T], lengths: [Int]) -> [T] {
  if items.is_empty() or lengths.is_empty() { return [] }

  (last, last_length) = (items.size - 1, lengths.size - 1)
  expanded(items[..last], lengths[..last_length]) + repeated(items[last], lengths[last_length])
}

pub proof fn expansions_join<T: Exact>(a: [T], a_lengths: [Int], b: [T], b_lengths: [Int]) {
  require b.size == b_lengths.size
  decreases b.size
  claim identical(
    expanded(a + b, a_lengths + b_lengths),
    expanded(a, a_lengths) + expanded(b, b_lengths),
  )

  last = b.size - 1
  if last >= 0 { expansions_join(a, a_lengths, b[..last], b_lengths[..last]) }
}
