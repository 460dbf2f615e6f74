import random
import ./model

// Takes and returns the people without service, and then each mast's load, as the model does.
fn scaled(figures: [Int], attendance: Attendance) -> List<Int> {
  loads = scale(Loads { by_mast: figures[1..], unserved: figures[0] }, attendance)
  [loads.unserved] + loads.by_mast
}

test "figures are rounded to the nearest person where those add up" {
  expect scaled([0, 1, 2], 100) == [0, 33, 67]
  expect scaled([2, 0, 1], 100) == [67, 0, 33]
}

test "where the nearest figures don't add up, those closest to a half give way" {
  expect scaled([33, 34, 33], 10) == [3, 4, 3]
  expect scaled([27, 26, 47], 10) == [3, 2, 5]
  expect scaled([34, 33, 33], 1) == [1, 0, 0]
}

test "of equal fractions, lower masts are rounded up first and no service last" {
  expect scaled([0, 1, 1, 1], 100) == [0, 34, 33, 33]
  expect scaled([1, 0, 1, 1], 200) == [66, 0, 67, 67]
  expect scaled([1, 1], 1) == [0, 1]
}

test "the largest crowd is scaled exactly" {
  half = 1 << 55
  expect scaled([half + 1, half - 1], 999_999_999) == [500_000_000, 499_999_999]
  expect scaled([1, 2 * half - 1], 1_000_000_000) == [0, 1_000_000_000]
}

test "nobody can't be scaled" { expect scaled([0, 0, 0], 500) fails NoCrowd {} }

test "scaled figures are the model's, for crowds of any size" (seed: u64) {
  var rng = random.new(seed)
  most = 1 << rng.below(53)
  var figures = List.filled_by(2 + rng.below(14), _ => rng.below(most + 1) * rng.below(2))
  figures[rng.below(figures.size)] += 1
  attendance = Attendance(1 + rng.below(10.pow(rng.below(10))))
  expect scaled(figures, attendance) == model.scaled(figures, attendance)
}
