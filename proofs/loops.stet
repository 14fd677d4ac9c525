// Shows that the checked components give just the edges on loops, and that those are what the rules
// of mending hold back.
part of arenas

spec fn is_ranked(edges: [Edge], ranks: Map<Handle, Int>) -> Bool {
  every edge in edges {
    ranks.has(edge.0) and ranks.has(edge.1) and ranks[edge.0] >= ranks[edge.1]
  }
}

proof fn no_way_up(edges: [Edge], ranks: Map<Handle, Int>, edge: Edge) {
  require is_ranked(edges, ranks) and edges.has(edge)
  claim ranks[edge.0] == ranks[edge.1] or not has_way(edges, edge.1, edge.0)

  spec top = ranks[edge.1]
  spec lower =
    SpecSet.of(ranks.keys()).filter(handle => ranks.get(handle) is some(rank) and rank <= top)
  prove lower.has(edge.1) and is_dead_end(lower, edges)
}

proof fn way_through_hub(
  edges: [Edge],
  ranks: Map<Handle, Int>,
  inner: [Edge],
  backward: [Edge],
  hubs: Map<Int, Handle>,
  from_hubs: Set<Handle>,
  to_hubs: Set<Handle>,
  edge: Edge,
) {
  require every other in inner {
    edges.has(other) and ranks.has(other.0) and ranks.get(other.0) == ranks.get(other.1)
  }

  require every other in backward { inner.has((other.1, other.0)) }
  require every rank, hub in hubs { ranks.get(hub) == rank }
  require is_reached(from_hubs, inner, hubs.values())
    and is_reached(to_hubs, backward, hubs.values())
  require inner.has(edge) and to_hubs.has(edge.1) and from_hubs.has(edge.0)
  claim has_way(edges, edge.1, edge.0)

  prove every handles: SpecSet<Handle> {
    if handles.has(edge.1) and is_dead_end(handles, edges) { handles.has(edge.0) }
  } by {
    spec rank = ranks[edge.0]
    spec all = SpecSet.of(ranks.keys())

    // If the hub were outside these, so would be all of its rank that lead to it.
    spec outside = all.filter(handle => ranks.get(handle) != rank or not handles.has(handle))
    prove is_dead_end(outside, backward)
    prove not hubs.values().all(hub => outside.has(hub))
    prove hubs.has(rank) and handles.has(hubs[rank])

    spec inside = all.filter(handle => ranks.get(handle) != rank or handles.has(handle))
    prove is_dead_end(inside, inner) and hubs.values().all(hub => inside.has(hub))
  }
}

// What the entries lead to is a dead end, so the rest of the arena adds no way between two of its
// values.
proof fn ways_agree(mending: Mending, below: [Handle], edges: [Edge], whole: Handle, part: Handle) {
  require mending.has_ownership(below, edges) and below.has(whole)
  claim mending.would_contain(whole, part) == has_way(edges, whole, part)

  prove every handles: SpecSet<Handle> {
    if mending.has_proposed_parts(handles) { is_dead_end(handles, edges) }
  }

  prove every handles: SpecSet<Handle> {
    if mending.would_contain(whole, part) and handles.has(whole) and is_dead_end(handles, edges) {
      handles.has(part)
    }
  } by {
    spec both = handles.intersection(SpecSet.of(below))
    prove both.has(whole) and mending.has_proposed_parts(both)
  }
}

proof fn loops_agree(
  mending: Mending,
  below: [Handle],
  edges: [Edge],
  redirection: Redirection,
  proposal: Redirection,
) {
  require mending.is_proposed_by(proposal) and mending.has_ownership(below, edges)
  require every _, entry in proposal.entries {
    if entry is some(new) { below.has(new) }
  }

  require identical(redirection.entries, proposal.entries)
    and identical(redirection.owned, proposal.owned)
  require every edge: Edge {
    redirection.on_loops.has(edge) == (edges.has(edge) and has_way(edges, edge.1, edge.0))
  }

  claim mending.is_followed_by(redirection)

  prove every holder, links in mending.graph {
    every link in links {
      redirection.end_of(holder, link) == mending.redirected_end(holder, link)
    }
  } by {
    if link.role is :owned
        and not mending.graph.has(link.target)
        and mending.proposed_end(link) is some(end) {
      ways_agree(mending, below, edges, end, holder)
      prove mending.has_proposed_parts(SpecSet.of(below))
    }
  }
}

// The values that the target of a new owned link would contain still have all of their parts.
proof fn makes_no_loop<T: Owned + Copy>(
  arena: Arena<T>,
  mending: Mending,
  removed: Set<Handle>,
  holder: Handle,
  new: Link,
  visit: pure fn(edit T, edit Links),
) {
  require every handle, value in arena.values {
    mending.graph.has(handle)
      and links_of(value, visit) returns _
      and mending.translates(handle, mending.graph[handle], links_of(value, visit), removed)
  }

  require arena.values.has(holder) and links_of(arena.values[holder], visit).has(new)
  require new.role is :owned and not mending.graph[holder].has(new)
  claim not arena.contains(new.target, holder, visit)

  prove not mending.would_contain(new.target, holder)
  prove every handles: SpecSet<Handle> {
    if mending.has_proposed_parts(handles) { arena.has_parts(handles, visit) }
  }
}
