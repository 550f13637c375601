// Times builds under random rules. Each list comes from a network that uses only some of the pairs
// that the rules allow, so a builder is likely to make links that it has to take back.

import netgrow { Network, Pairing }
import random { Rng }
import ./support { check }

const node_count = 20_000
const link_count = 40_000

fn all_pairs(kind_count: Int) -> List<(Int, Int)> {
  var pairs = List<(Int, Int)>()
  for a in 0..kind_count {
    for b in a..kind_count { pairs.push((a, b)) }
  }

  pairs
}

// The higher a kind's skew, the more of its links go to a few hubs.
fn random_node(kind: Int, skews: [Int], edit rng: Rng) -> Int {
  var rank = node_count / skews.size - 1
  for _ in 0..skews[kind] { rank = rng.between(0, rank) }
  rank * skews.size + kind
}

// The degrees of a random network that links just these pairs of kinds.
fn random_degrees(pairs: [(Int, Int)], kind_count: Int, edit rng: Rng) -> List<Int> {
  skews = List.filled_by(kind_count, _ => rng.between(1, 8))
  var links = Set<(Int, Int)>(), degrees = List.filled(node_count, 0)
  for _ in 0..link_count {
    (first, second) = rng.choice(pairs) else break
    a = random_node(first, skews, edit rng)
    b = random_node(second, skews, edit rng)
    if a == b or not links.add((min(a, b), max(a, b))) { continue }
    degrees[a] += 1
    degrees[b] += 1
  }

  degrees
}

fn try_random_rules(seed: Int) {
  var rng = random.new(seed)
  kind_count = rng.between(3, 20)
  allowed = all_pairs(kind_count).filter(_ => rng.chance(2.5 / F64(kind_count)))
  used = allowed.filter(_ => rng.chance(0.6))
  kinds = List.filled_by(node_count, node => Int(node) % kind_count)
  degrees = random_degrees(used, kind_count, edit rng)

  start = Clock.monotonic()
  var network = Network.from_degrees(Pairing.only(allowed), kinds, degrees, edit rng)
  built_at = Clock.monotonic()

  // Every build ends with a shuffle, so that's the yardstick, to suit any machine.
  network.shuffle(edit rng)
  (building, shuffling) = (built_at - start, Clock.monotonic() - built_at)
  Console.print("seed {seed}, with {kind_count} kinds: {building}, against {shuffling}")
  check(building <= shuffling * 4 + 500ms, "a search doesn't make a build many times slower")
}

fn main() {
  for seed in 1..=30 { try_random_rules(seed) }
}
