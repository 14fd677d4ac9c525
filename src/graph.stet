// Searches of the links in a piece, which need nothing else of its values.
part of arenas

// The links of each value in a piece.
type Graph = Map<Handle, List<Link>>

// Returns the start and all that it leads to within the graph, by the links that pass a test.
fn reach(graph: Graph, start: [Handle], follows: pure fn(Link) -> Bool) -> Set<Handle> {
  // A Set keeps its order, so it's also the queue of a breadth-first search.
  var found = Set.of(start), done = 0
  while done < found.size {
    for link in graph[found.key_at(done)] {
      if graph.has(link.target) and follows(link) { found.add(link.target) }
    }

    done += 1
  }

  found
}
