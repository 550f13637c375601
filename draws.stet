// Weighted random choices. The weights are whole numbers, so a seed gives the same choice on every
// machine.

import random { Rng }

// Picks an item, each as likely as its share of the weights. Returns none if they're all 0.
pub fn weighted<T: Copy>(items: [T], weight: fn(T) -> Size, edit rng: Rng) -> T? {
  claim if result is some(chosen) {
    any item in items { identical(item, chosen) and weight(item) > 0 }
  } else {
    every item in items { weight(item) == 0 }
  }

  total = items.sum(weight)
  if total == 0 { return none }

  var ticket = rng.below(total)
  for at, item in items {
    invariant 0 <= ticket < items[at..].sum(weight)

    ticket -= weight(item)
    if ticket < 0 { return item }
  }

  panic("the weights add up to the total")
}
