// Finds the edges of a graph that lie on a loop, in linear time.
part of arenas

// From one value to another.
type Edge = (Handle, Handle)

// std's search for components isn't proved, so its answer is checked.
fn edges_on_loops(edges: [Edge]) -> List<Edge> {
  ends = Set.of(edges.map(edge => edge.0) + edges.map(edge => edge.1)).into_list()
  var ranks = Map<Handle, Int>()
  for rank, component in strongly_connected_components(ends, edges) {
    for handle in component { ranks[handle] = rank }
  }

  // No edge leads to a higher rank, so one that leads to a lower has no way back.
  if edges.any(edge => ranks[edge.0] < ranks[edge.1]) { panic("the components are out of order") }
  inner = edges.filter(edge => ranks[edge.0] == ranks[edge.1])

  // Any other has a way back, through one value that's picked for its rank.
  hubs = Map.of(inner, edge => (ranks[edge.0], edge.0)).values()
  from_hubs = reached_along(inner, hubs)
  to_hubs = reached_along(inner.map(edge => (edge.1, edge.0)), hubs)
  if not inner.all(edge => to_hubs.has(edge.1) and from_hubs.has(edge.0)) {
    panic("a component isn't connected")
  }

  inner
}

fn reached_along(edges: [Edge], start: [Handle]) -> Set<Handle> {
  var graph = Graph()
  for handle in start { graph[handle] = [] }
  for (from, to) in edges {
    graph.get_or_insert(from, []).push(Link { role: :owned, target: to })
    _ = graph.get_or_insert(to, [])
  }

  Set.of(reach(graph, start, _ => true))
}
