// Finds the references whose targets aren't in the arena.
part of arenas

// Returns each reference whose target finds nothing here, once for each time that it's held. The
// oldest holder comes first, and one holder's references are in the visitor's order.
pub fn Arena.broken_references<T: Owned + Copy>(
  self,
  visit: pure fn(edit T, edit Links),
) -> List<Reference> {
  claim every holder, value in @values {
    every link in links_of(value, visit) { @has(link.target) or result.has(link.held_by(holder)) }
  }

  claim every reference in result { @holds(reference, visit) and not @has(reference.target) }

  references_where(@graph(visit), (_, link) => not @has(link.target))
}

// Returns the links of every value, oldest first.
internal fn Arena.graph<T: Owned + Copy>(
  self,
  visit: pure fn(edit T, edit Links),
  filter: LinkFilter = :all,
) -> Graph {
  claim @is_mapped_by(result, visit, filter)
  claim every handle: Handle { result.has(handle) == @has(handle) }

  var graph = Graph()
  graph.reserve(@size())
  for holder in @handles() { graph[holder] = links_of(@values[holder], visit, filter) }
  graph
}

// Returns the references whose holder and link pass a test, in the graph's order.
fn references_where(graph: Graph, passes: pure fn(Handle, Link) -> Bool) -> List<Reference> {
  claim every holder, links in graph {
    every link in links {
      if passes(holder, link) { result.has(link.held_by(holder)) }
    }
  }

  claim every reference in result {
    has_reference(graph, reference) and passes(reference.holder, reference.link())
  }

  var references = List<Reference>()
  for holder, links in graph {
    for link in links {
      if passes(holder, link) { references.push(link.held_by(holder)) }
    }
  }

  references
}

spec fn has_reference(graph: Graph, reference: Reference) -> Bool {
  graph.has(reference.holder) and graph[reference.holder].has(reference.link())
}

spec fn Reference.link(self) -> Link { Link { role: @role, target: @target } }
