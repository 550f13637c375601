// The history of a network, as a list of events.

import ./topology { Link, Node }

// Why a link was made or removed. `copying` holds the neighbor whose link was copied, and
// `triangle_closing` holds the friend that the two nodes had in common.
pub type Cause = by_hand | popularity | copying(Node) | triangle_closing(Node) | rewiring

pub type Change = joined(Node) | linked(Link, Cause) | unlinked(Link, Cause)

// Steps count from 1. The changes that belong together share a step.
pub data Event { step: Size, change: Change }

// One unbroken stretch of a link's existence. `removed_at` is none if the link is still there.
pub data Lifetime { link: Link, cause: Cause, made_at: Size, removed_at: Size? }

// Pairs each link's making with its removal, in the order that they were made.
pub fn lifetimes(history: [Event]) -> List<Lifetime> {
  var found = List<Lifetime>(), positions = Map<Link, Size>()
  for event in history {
    match event.change {
      :joined(_) => {}
      :linked(link, cause) => {
        positions[link] = found.size
        found.push(Lifetime { link, cause, made_at: event.step, removed_at: none })
      }
      :unlinked(link, _) => {
        at = positions.swap_remove(link) else panic("a link is made before it's removed")
        found[at].removed_at = event.step
      }
    }
  }

  found
}

// Whether the last event that mentions this link made it.
pub spec fn is_linked_after(history: [Event], link: Link) -> Bool {
  last = history.last() else return false
  if last.change is :linked(made, _) and made == link { return true }
  if last.change is :unlinked(removed, _) and removed == link { return false }
  is_linked_after(history[..history.size - 1], link)
}
