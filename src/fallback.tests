import bitset { BitSet }
import ./outage { OutageSize }

// Files one ranking of nine people, and returns each outage with the mast that they then reach.
fn filed(masts: [Mast], size: OutageSize, failed: [Size] = [], safe: [Size] = []) -> List<Text> {
  scope = Scope { mast_count: 9, failed: BitSet.of(failed), safe: BitSet.of(safe), size }
  var fallbacks = Fallbacks(scope), lines = List<Text>()
  if fallbacks.add_masts(Outage {}, masts, 9) is some(down) { fallbacks.add_unserved(down, 9) }
  for down, crowds in fallbacks.by_outage {
    for mast, crowd in crowds {
      expect crowd == 9
      lines.push("{down.first}{down.second}{down.third}>{mast}")
    }
  }

  lines
}

test "a ranking is filed under each outage that it begins with, up to the scope's size" {
  expect filed([4, 2, 7], 3) == ["000>4", "400>2", "240>7", "247>0"]
  expect filed([4, 7, 5, 1, 2], 3) == ["000>4", "400>7", "470>5", "457>1"]
  expect filed([4, 2, 7], 1) == ["000>4", "400>2"]
  expect filed([], 1) == ["000>0"]
}

test "people pass a failed mast, and never pass a safe one" {
  expect filed([4, 2, 7], 2, failed: [4]) == ["000>2", "200>7", "270>0"]
  expect filed([4, 2, 7], 3, safe: [2]) == ["000>4", "400>2"]
}

test "a mast that a ranking has twice counts once" {
  expect filed([4, 4, 2, 4], 2) == filed([4, 2], 2)
}

test "rankings that begin with the same masts in any order are added up" {
  var fallbacks = Fallbacks(Scope { mast_count: 3, failed: BitSet(), safe: BitSet(), size: 2 })
  expect fallbacks.add_masts(Outage {}, [1, 2, 3], 5) is none
  expect fallbacks.add_masts(Outage { first: 2 }, [1, 3], 7) is none
  expect fallbacks.under(Outage { first: 1, second: 2 })?.get(3) == 12
}
