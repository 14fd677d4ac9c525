// Finds the edges of a graph that lie on a loop, in linear time.
part of arenas

// From one value to another.
type Edge = (Handle, Handle)

// The library's search for components isn't proved, so its answer is checked.
fn edges_on_loops(edges: [Edge]) -> List<Edge> {
  claim every edge: Edge {
    result.has(edge) == (edges.has(edge) and has_way(edges, edge.1, edge.0))
  }

  ranks = component_ranks(edges)

  // No edge leads to a higher rank, so one that leads to a lower has no way back.
  if not edges.all(
    edge => ranks.has(edge.0) and ranks.has(edge.1) and ranks[edge.0] >= ranks[edge.1]
  ) {
    panic("the components are out of order")
  }

  inner = edges.filter(edge => ranks[edge.0] == ranks[edge.1])

  // Any other has a way back, through one value that's picked for its rank.
  var hubs = Map<Int, Handle>()
  for edge in inner { hubs[ranks[edge.0]] = edge.0 }
  backward = inner.map(edge => (edge.1, edge.0))
  from_hubs = reached_along(inner, hubs.values())
  to_hubs = reached_along(backward, hubs.values())
  if not inner.all(edge => to_hubs.has(edge.1) and from_hubs.has(edge.0)) {
    panic("a component isn't connected")
  }

  prove every edge in edges { inner.has(edge) or not has_way(edges, edge.1, edge.0) } by {
    no_way_up(edges, ranks, edge)
  }

  prove every edge in inner { has_way(edges, edge.1, edge.0) } by {
    way_through_hub(edges, ranks, inner, backward, hubs, from_hubs, to_hubs, edge)
  }

  inner
}

// Numbers the values so that two have the same rank just if each leads to the other.
fn component_ranks(edges: [Edge]) -> Map<Handle, Int> {
  ends = Set.of(edges.map(edge => edge.0) + edges.map(edge => edge.1)).into_list()
  var ranks = Map<Handle, Int>()
  for rank, component in strongly_connected_components(ends, edges) {
    for handle in component { ranks[handle] = rank }
  }

  ranks
}

fn reached_along(edges: [Edge], start: [Handle]) -> Set<Handle> {
  claim is_reached(result, edges, start)

  var successors = Successors()
  for handle in start { successors[handle] = [] }
  for (from, to) in edges {
    invariant every handle, its_successors in successors {
      every next in its_successors { edges.has((handle, next)) }
    }

    successors.get_or_insert(from, []).push(to)
    _ = successors.get_or_insert(to, [])
  }

  Set.of(reach(successors, start, next => next))
}

// Whether no edge leads out of these values.
spec fn is_dead_end(handles: SpecSet<Handle>, edges: [Edge]) -> Bool {
  every edge in edges {
    if handles.has(edge.0) { handles.has(edge.1) }
  }
}

// Whether one value is the other, or leads to it by any number of edges.
spec fn has_way(edges: [Edge], from: Handle, to: Handle) -> Bool {
  opaque
  every handles: SpecSet<Handle> {
    if handles.has(from) and is_dead_end(handles, edges) { handles.has(to) }
  }
}

// Whether the start leads to each of these values.
spec fn is_reached(reached: Set<Handle>, edges: [Edge], start: [Handle]) -> Bool {
  every handles: SpecSet<Handle> {
    if start.all(handle => handles.has(handle)) and is_dead_end(handles, edges) {
      every handle in reached { handles.has(handle) }
    }
  }
}
