import random
import ./helpers { Role }
import ./pairing { Pairing }

type Person = Int where 0 <= it <= 3

test "a page's few people are all found among its bots, as they come and go" (
  toggled: List<Person>,
  seed: Int,
) {
  var topology = Topology.new(Pairing<Role>.unrestricted()), rng = random.new(seed)
  for _ in 0..4 { _ = topology.add_node(:person) }
  page = topology.add_node(:page)
  for _ in 0..200 { topology.link(topology.add_node(:bot), page) }

  var peers = Peers<Role>.empty(), fans = Set<Node>()
  for person in toggled {
    if fans.swap_remove(person) {
      topology.unlink(page, person)
      peers.note_unlink(topology, page, person)
    } else {
      topology.link(person, page)
      peers.note_link(topology, person, page)

      var drawn = Set<Node>()
      for _ in 0..80 {
        drawn.add(peers.pick(topology, person, page, edit rng) else break)
      }

      expect drawn == fans
      fans.add(person)
    }
  }
}
