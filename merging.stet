// The second half of a merge. The first is a departure, as in leaving.stet.

part of netgrow

// Links `into` to each of a leaver's former neighbors that it can be. Returns how many that was.
fn Network.hand_over_links(edit self, leaver: Node, former: [Node], into: Node) -> Size {
  proved require @is_present(into) and @step_count > 0
  claim @adds_to_step_of(old self) and @topology.has_same_nodes((old self).topology)
  claim @topology.adds_links(into, former, (old self).topology)
  claim @degree(into) == (old self).degree(into) + result
    and @history.size == (old @history).size + result
  claim every at in (old @history).size..@history.size {
    @history[at].change is :linked(_, cause) and cause == :merging(leaver)
  }

  degree_before = @degree(into)
  for at, other in former {
    invariant @adds_to_step_of(old self) and @topology.has_same_nodes((old self).topology)
    invariant @topology.adds_links(into, former[..at], (old self).topology)
    invariant @history.size == (old @history).size + @degree(into) - degree_before
    invariant every each in (old @history).size..@history.size {
      @history[each].change is :linked(_, cause) and cause == :merging(leaver)
    }

    if @topology.can_link(into, other) { @record_link(into, other, :merging(leaver)) }
  }

  @degree(into) - degree_before
}
