// Every change to a network's nodes and links is made here, so that its topology, history and
// growth tables always agree. A step is a call of `begin_step`, and then any number of the
// `record_` methods.

part of netgrow

inline fn Network.begin_step(edit self) {
  claim @continues(old self)

  @step_count += 1
}

fn Network.record_node(edit self, take kind: K) -> Node {
  proved require @step_count > 0
  claim @recorded(old self, :joined(result)) and result == (old self).node_count()

  node = @topology.add_node(kind)
  @history.push(Event { step: @step_count, change: :joined(node) })
  node
}

fn Network.record_link(edit self, a: Node, b: Node, cause: Cause) {
  require @topology.can_link(a, b)
  proved require @step_count > 0
  proved require if cause is :copying(model) { @are_linked(model, min(a, b)) }
  claim @recorded(old self, :linked(Link.between(a, b), cause))
  claim @topology.has_same_nodes((old self).topology)

  @topology.link(a, b)
  @tables.note_link(@topology, a, b)
  @history.push(Event { step: @step_count, change: :linked(Link.between(a, b), cause) })
}

fn Network.record_unlink(edit self, a: Node, b: Node, cause: Cause) {
  require @are_linked(a, b)
  proved require @step_count > 0
  claim @recorded(old self, :unlinked(Link.between(a, b), cause))
  claim @topology.has_same_nodes((old self).topology)
  claim every node in 0..@node_count() {
    @degree(node) == (old self).degree(node) - Int(node == a or node == b)
  }

  claim every c: Node, d: Node {
    is_removed = (c == a and d == b) or (c == b and d == a)
    @are_linked(c, d) == ((old self).are_linked(c, d) and not is_removed)
  }

  @topology.unlink(a, b)
  @tables.note_unlink(@topology, a, b)
  @history.push(Event { step: @step_count, change: :unlinked(Link.between(a, b), cause) })
}

// This is just the event. `disconnect_and_remove` first takes the node's links away.
fn Network.record_left(edit self, node: Node) {
  proved require @is_present(node) and @degree(node) == 0 and @step_count > 0
  claim @recorded(old self, :left(node))
  claim identical(@pairing(), (old self).pairing())
    and identical(@topology.kinds, (old self).topology.kinds)
  claim @topology.is_without(node, (old self).topology)

  @topology.remove_node(node)
  @tables.note_left(node)
  @history.push(Event { step: @step_count, change: :left(node) })
}

// Replaces all the links with those of a topology that has the same nodes.
fn Network.record_new_links(edit self, take topology: Topology<K>, cause: Cause) {
  proved require topology.has_same_nodes(@topology) and @step_count > 0
  proved require cause is not :copying(_)

  timeline.record_differences(edit @history, @topology, topology, @step_count, cause)
  @topology = topology
  @tables = GrowthTables.empty()
}

// Whether this is an earlier network with just this change added to its last step.
spec fn Network.recorded(self, earlier: Network<K>, change: Change) -> Bool {
  @step_count == earlier.step_count
    and @history == earlier.history + [Event { step: @step_count, change }]
    and @tables.lottery.node_count() == earlier.tables.lottery.node_count()
}

// Whether this is an earlier network with more changes in its last step, or with none.
spec fn Network.adds_to_step_of(self, earlier: Network<K>) -> Bool {
  @topology.extends(earlier.topology)
    and @step_count == earlier.step_count
    and timeline.adds_to_step(@history, earlier.history, @step_count)
}
