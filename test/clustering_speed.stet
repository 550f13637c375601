// Times average clustering, in dense networks and in sparse ones.

import netgrow { Network, Newcomer, Pairing, Recipe }
import random

fn check(holds: Bool, rule: Str) {
  if not holds { panic("broken: {rule}") }
}

fn grown(count: Size, links: Size) -> Network<Text> {
  var network = Network.new(Pairing<Text>.unrestricted()), rng = random.new(1)
  network.grow(count, Recipe { newcomers: [Newcomer { kind: "person", links }] }, edit rng)
  network
}

fn measure_within(limit: Duration, network: Network<Text>) -> F64 {
  start = Clock.monotonic()
  clustering = network.average_clustering()
  taken = Clock.monotonic() - start
  Console.print("{network.present_count()} nodes: {clustering} in {taken}, of {limit} allowed")
  check(taken < limit, "clustering is measured within {limit}")
  clustering
}

fn main() {
  check(measure_within(5s, grown(20_000, 150)).to_fixed(9) == "0.050093646", "the answer is right")
  check(measure_within(20s, grown(10_000, 500)).to_fixed(9) == "0.192743323", "the answer is right")
  _ = measure_within(4s, grown(1_000_000, 3))
}
