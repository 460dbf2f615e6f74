// A word that the claims about runs share.

pub spec fn repeated<T: Exact>(item: T, count: Int) -> [T] {
  claim result.size == max(count, 0) and every at in 0..count { identical(result[at], item) }

  range_list(0, count).map(_ => item)
}

pub proof fn repeats_join<T: Exact>(item: T, first: Int, second: Int) {
  require first >= 0, second >= 0
  claim identical(repeated(item, first) + repeated(item, second), repeated(item, first + second))
}
