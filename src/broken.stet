// Finds the references whose targets aren't in the arena.
part of arenas

// Returns each reference whose target finds nothing here, once for each time that it's held. The
// oldest holder comes first, and one holder's references are in the visitor's order.
pub fn Arena.broken_references<T: Owned + Copy>(
  self,
  visit: pure fn(edit T, edit Links),
) -> List<Reference> {
  references_where(@graph(visit), (_, link) => not @has(link.target))
}

internal fn Arena.graph<T: Owned + Copy>(self, visit: pure fn(edit T, edit Links)) -> Graph {
  @graph_by(value => links_of(value, visit))
}

internal fn Arena.undroppable_graph<T: Owned + Copy>(
  self,
  visit: pure fn(edit T, edit Links),
) -> Graph {
  @graph_by(value => undroppable_links_of(value, visit))
}

// Returns the links that a function finds in each value, oldest first.
fn Arena.graph_by(self, find_links: pure fn(T) -> List<Link>) -> Graph {
  // Unlike the sort in `handles`, this one takes linear time in whatever order removals left them.
  var holders = @values.keys(), graph = Graph()
  holders.sort_by_int(holder => Int(holder.number))
  graph.reserve(holders.size)
  for holder in holders { graph[holder] = find_links(@values[holder]) }
  graph
}

// Returns the references whose holder and link pass a test, in the graph's order.
fn references_where(graph: Graph, passes: pure fn(Handle, Link) -> Bool) -> List<Reference> {
  var references = List<Reference>()
  for holder, links in graph {
    for link in links {
      if passes(holder, link) { references.push(link.held_by(holder)) }
    }
  }

  references
}
