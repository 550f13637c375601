// Says which kinds of node may be linked.

// The order within a pair doesn't matter, since a link has no direction.
pub type Pairing<K: Key + Copy + Owned> { listed: Map<K, Set<K>>, allows_listed: Bool }

// Lets any two kinds be linked.
pub fn Pairing.unrestricted() -> Pairing<K> {
  claim result.is_unrestricted()

  Pairing { listed: Map(), allows_listed: false }
}

// Allows just these pairs. To link nodes of one kind to each other, pair it with itself.
pub fn Pairing.only(pairs: [(K, K)]) -> Pairing<K> {
  claim every a: K, b: K {
    result.allows(a, b) == (pairs.has((a, b)) or pairs.has((b, a)))
  }

  Pairing { listed: by_first_kind(pairs), allows_listed: true }
}

// Allows all but these pairs.
pub fn Pairing.except(pairs: [(K, K)]) -> Pairing<K> {
  claim every a: K, b: K {
    result.allows(a, b) != (pairs.has((a, b)) or pairs.has((b, a)))
  }

  claim if pairs.is_empty() { result.is_unrestricted() }

  Pairing { listed: by_first_kind(pairs), allows_listed: false }
}

pub fn Pairing.allows(self, a: K, b: K) -> Bool {
  claim if @is_unrestricted() { result }

  (lists(@listed, a, b) or lists(@listed, b, a)) == @allows_listed
}

// Whether this forbids nothing, whatever the kinds are.
pub fn Pairing.is_unrestricted(self) -> Bool { @listed.is_empty() and not @allows_listed }

fn lists<K: Key + Copy + Owned>(listed: Map<K, Set<K>>, first: K, second: K) -> Bool {
  listed.get(first) is some(seconds) and seconds.has(second)
}

fn by_first_kind<K: Key + Copy + Owned>(pairs: [(K, K)]) -> Map<K, Set<K>> {
  claim every a: K, b: K { lists(result, a, b) == pairs.has((a, b)) }

  var listed = Map<K, Set<K>>()
  for at, (first, second) in pairs {
    invariant every a: K, b: K { lists(listed, a, b) == pairs[..at].has((a, b)) }

    listed.get_or_insert(first, Set()).add(second)
  }

  listed
}
