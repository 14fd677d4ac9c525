// The links of an arena's or a piece's values, for the work that needs nothing else of them.
part of arenas

type Graph = Map<Handle, List<Link>>

// Returns the links of every value, oldest first.
internal fn Arena.graph<T: Owned + Copy>(
  self,
  visit: pure fn(edit T, edit Links),
  filter: LinkFilter = :all,
) -> Graph {
  claim @is_mapped_by(result, visit, filter)
  claim every handle: Handle { result.has(handle) == @has(handle) }

  var graph = Graph()
  graph.reserve(@size())
  for holder in @handles() { graph[holder] = links_of(@values[holder], visit, filter) }
  graph
}

fn Piece.graph<T: Owned + Copy>(self, visit: pure fn(edit T, edit Links)) -> Graph {
  claim every handle: Handle { result.has(handle) == @values.has(handle) }
  claim every handle, links in result { links == links_of(@values[handle], visit) }
  claim every _, value in @values { links_of(value, visit) returns _ }

  var graph = Graph()
  graph.reserve(@values.size)
  for handle, value in @values { graph[handle] = links_of(value, visit) }
  graph
}

// Returns the references whose holder and link pass a test, in the graph's order.
fn references_where(graph: Graph, passes: pure fn(Handle, Link) -> Bool) -> List<Reference> {
  claim every holder, links in graph {
    every link in links {
      if passes(holder, link) { result.has(link.held_by(holder)) }
    }
  }

  claim every reference in result {
    has_reference(graph, reference) and passes(reference.holder, reference.link())
  }

  var references = List<Reference>()
  for holder, links in graph {
    for link in links {
      if passes(holder, link) { references.push(link.held_by(holder)) }
    }
  }

  references
}

// Whether the graph has the links of some of this arena's values.
spec fn Arena.is_mapped_by<T: Owned + Copy>(
  self,
  graph: Graph,
  visit: pure fn(edit T, edit Links),
  filter: LinkFilter,
) -> Bool {
  every handle, links in graph {
    @has(handle)
      and links_of(@values[handle], visit, filter) returns _
      and links == links_of(@values[handle], visit, filter)
  }
}

spec fn Piece.has_graph<T: Owned + Copy>(
  self,
  graph: Graph,
  visit: pure fn(edit T, edit Links),
) -> Bool {
  (every handle: Handle { graph.has(handle) == @values.has(handle) })
    and every handle, value in @values {
      links_of(value, visit) returns _ and graph[handle] == links_of(value, visit)
    }
}

spec fn has_reference(graph: Graph, reference: Reference) -> Bool {
  graph.has(reference.holder) and graph[reference.holder].has(reference.link())
}

spec fn Arena.holds<T: Owned + Copy>(
  self,
  reference: Reference,
  visit: pure fn(edit T, edit Links),
) -> Bool {
  @has(reference.holder) and any link in links_of(@values[reference.holder], visit) {
    link.held_by(reference.holder) == reference
  }
}
