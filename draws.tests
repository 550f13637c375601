import random
import ./helpers { expect_counts }

test "items are drawn in proportion to their weights" {
  var rng = random.new(1), counts = [0, 0, 0, 0]
  for _ in 0..6000 {
    counts[try weighted([1, 0, 3, 2], item => item, edit rng)] += 1
  }

  expect counts[0] == 0
  expect_counts(counts, [0, 1000, 2000, 3000], margin: 150)
}

test "nothing is drawn when there's no weight" {
  var rng = random.new(1)
  expect weighted([5, 6], _ => 0, edit rng) is none
  expect weighted(List<Int>(), _ => 1, edit rng) is none
}
