// Random choices. Their weights are whole numbers, so a seed gives the same choice on every
// machine.

import random { Rng }

// How many random candidates a search looks at before it tries something else. If a quarter of
// them would do, it misses about once in 10,000 searches.
pub const draws_per_search = 32

// Picks an item, each as likely as its share of the weights. Returns none if they're all 0.
pub fn weighted<T: Copy>(items: [T], weight: fn(T) -> Size, edit rng: Rng) -> T? {
  claim if result is some(chosen) {
    any item in items { identical(item, chosen) and weight(item) > 0 }
  } else {
    every item in items { weight(item) == 0 }
  }

  total = items.sum(weight)
  if total == 0 { return none }

  var ticket = rng.below(total)
  for at, item in items {
    invariant 0 <= ticket < items[at..].sum(weight)

    ticket -= weight(item)
    if ticket < 0 { return item }
  }

  panic("the weights add up to the total")
}

// Picks a number from the lists at these positions. Each item of each list is equally likely.
pub fn from_lists(lists: [List<Size>], among: [Size], edit rng: Rng) -> Size? {
  proved require every at in among { at < lists.size }
  claim if result is some(item) {
    any list in lists { list.has(item) }
  } else {
    every at in among { lists[at].is_empty() }
  }

  claim never panics except [prelude.Slice.sum]

  at = try weighted(among, each => lists[each].size, edit rng)
  lists[at][rng.below(lists[at].size)]
}
