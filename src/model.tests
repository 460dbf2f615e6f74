// The spec, worked out slowly from the maps. It calls nothing of the program's.
import random

pub data Site {
  width: Size,
  height: Size,
  threshold: u16,
  crowd: List<u16>,
  signals: List<List<u16>>,
}

// Returns the strongest working mast above the threshold. A tie goes to the lower number.
pub fn Site.server(self, patch: Int, failed: [Int]) -> Int? {
  var best: Int? = none, best_level = @threshold
  for mast in 1..=@signals.size {
    level = @signals[mast - 1][patch]
    if level > best_level and not failed.has(mast) { (best, best_level) = (mast, level) }
  }

  best
}

// Returns the masts that would serve a patch, if each failed in turn.
pub fn Site.ranking(self, patch: Int) -> List<Int> {
  var ranking = List<Int>()
  while @server(patch, ranking) is some(mast) { ranking.push(mast) }
  ranking
}

// Returns the crowd of each ranking. The empty ranking is always there, as it is in a tree.
pub fn Site.crowds_by_ranking(self) -> Map<List<Int>, Int> {
  var crowds = Map<List<Int>, Int>.of_pairs([([], 0)])
  for patch, people in @crowd { crowds.get_or_insert(@ranking(patch), 0) += people }
  crowds
}

// Makes up a site. It has few different levels, so that ties and signals right at the threshold are
// common, and its signals stay level for a while, so that neighbors often share a ranking.
pub fn random_site(seed: u64) -> Site {
  var rng = random.new(seed)
  (width, height, mast_count) = (1 + rng.below(40), 1 + rng.below(5), 1 + rng.below(9))
  levels: List<u16> = if rng.below(2) == 0 {
    [0, 1, 2, 3, 255]
  } else {
    [0, 1, 256, 32_768, 65_535]
  }

  crowds: List<u16> = [0, 1, 7, 65_535]
  steadiness = 1 + rng.below(60)

  var signals = List<List<u16>>()
  for _ in 0..mast_count {
    var signal = List<u16>(), level = levels[rng.below(levels.size)]
    for _ in 0..width * height {
      if rng.below(steadiness) == 0 { level = levels[rng.below(levels.size)] }
      signal.push(level)
    }

    signals.push(signal)
  }

  crowd = List.filled_by(width * height, _ => crowds[rng.below(crowds.size)])
  Site { width, height, threshold: levels[rng.below(3)], crowd, signals }
}

// Returns the people without service, and then each mast's load.
pub fn Site.loads(self, failed: [Int]) -> List<Int> {
  var loads = List.filled(@signals.size + 1, 0)
  for patch, people in @crowd { loads[@server(patch, failed) else 0] += people }
  loads
}

// Scales what `Site.loads` returns. Each figure is rounded to the nearest person. Then, only while
// they don't add up, the one that's furthest off in that direction is moved by a person.
pub fn scaled(loads: [Int], attendance: Int) -> List<Int> {
  crowd = loads.sum()
  var shown = loads.map(load => Int((2 * i128(load) * attendance + crowd) / (2 * crowd)))
  while shown.sum() != attendance {
    table_order = List.filled_by(loads.size, row => (row + 1) % loads.size)
    shortest_first =
      table_order.sorted_by(at => i128(shown[at]) * crowd - i128(loads[at]) * attendance)
    if shown.sum() < attendance {
      shown[shortest_first[0]] += 1
    } else {
      shown[shortest_first[loads.size - 1]] -= 1
    }
  }

  shown
}

// Returns the masts whose bits are set, where the lowest bit stands for mast 1.
pub fn Site.some_masts(self, bits: u16) -> List<Size> {
  var masts = List<Size>()
  for mast in 1..=@signals.size {
    if (bits >> (mast - 1)) & 1 == 1 { masts.push(mast) }
  }

  masts
}

// The maximum in the header of a map with these values.
pub fn maximum_for(values: [u16]) -> u16 { max(values.max() else 1, 1) }

// Writes one of the site's maps as a PGM file, with the least maximum that will do.
pub fn Site.pgm(self, values: [u16], is_text: Bool) -> List<u8> {
  maximum = maximum_for(values)
  var file = concat(["P{if is_text { 2 } else { 5 }}\n{@width} {@height}\n{maximum}\n"])
  for value in values {
    if is_text {
      file.extend("{value}\n")
    } else if maximum > 255 {
      file.put_be16(value)
    } else {
      file.push(u8(value))
    }
  }

  file
}

// Returns the lines of a drawing that's at most `columns` wide.
pub fn Site.sketch(self, failed: [Int], columns: Int) -> List<Text> {
  var across = 1
  while across * columns < @width { across += 1 }
  down = if across == 1 { 1 } else { 2 * across }

  var lines = List<Text>()
  for top in 0..@height by down {
    var line = ""
    for left in 0..@width by across {
      var served = List<Bool>()
      for y in top..min(top + down, @height) {
        for x in left..min(left + across, @width) {
          served.push(@server(y * @width + x, failed) is not none)
        }
      }

      line.add(if not served.has(false) { "." } else if served.has(true) { "+" } else { "#" })
    }

    lines.push(line)
  }

  lines
}

// Returns every set of at most `most` of the masts.
pub fn subsets(masts: [Int], most: Int) -> List<List<Int>> {
  var sets: List<List<Int>> = [[]]
  for mast in masts {
    sets += sets.filter(set => set.size < most).map(set => set + [mast])
  }

  sets
}

// What happens when `down` fail on top of some others.
pub data Row { down: List<Int>, hurt: Int, unserved: Int, over: Int, overloaded: List<Int> }

pub fn Site.row(self, failed: [Int], down: [Int], capacities: [Int?]) -> Row {
  loads = @loads(failed + down)
  var over = 0, overloaded = List<Int>()
  for mast in 1..loads.size {
    if capacities[mast - 1] is some(capacity) and loads[mast] > capacity {
      over += loads[mast] - capacity
      overloaded.push(mast)
    }
  }

  Row { down, hurt: loads[0] + over, unserved: loads[0], over, overloaded }
}

// Returns a row for every set of `size` more failures, with the worst first.
pub fn Site.worst(self, failed: [Int], safe: [Int], capacities: [Int?], size: Int) -> List<Row> {
  left = List.filled_by(@signals.size, at => at + 1).filter(mast => not (failed + safe).has(mast))
  rows =
    subsets(left, size).filter(set => set.size == size).map(set => @row(failed, set, capacities))
  rows.sorted_by(row => (-row.hurt, -row.unserved, row.down))
}

// Makes up capacities. Many are at or next to a load that their mast can have.
pub fn Site.random_capacities(self, seed: u64) -> List<Int?> {
  var rng = random.new(seed)
  List.filled_by(@signals.size, index => {
    load = @loads([1 + rng.below(@signals.size)])[index + 1]
    choices: List<Int?> = [none, 0, max(load - 1, 0), load, load + 1, rng.below(2 * load + 1)]
    choices[rng.below(choices.size)]
  })
}
