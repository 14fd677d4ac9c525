// Searches of the links in a piece, which need nothing else of its values.
part of arenas

// The links of each value in a piece.
type Graph = Map<Handle, List<Link>>

// Returns the start and all that it leads to within the graph, by the links that pass a test.
fn reach(graph: Graph, start: [Handle], follows: pure fn(Link) -> Bool) -> Set<Handle> {
  proved require every handle in start { graph.has(handle) }
  claim every handle in start { result.has(handle) }
  claim every handle in result { graph.has(handle) }
  claim is_closed(graph, result, follows)

  // It has no more than it must.
  claim every handle in result {
    start.has(handle) or any holder in result {
      any link in graph[holder] { link.target == handle and follows(link) }
    }
  }

  claim every other: Set<Handle> {
    if start.all(handle => other.has(handle)) and is_closed(graph, other, follows) {
      other.has_all(result)
    }
  }

  // A Set keeps its order, so it's also the queue of a breadth-first search.
  var found = Set.of(start), done = 0
  while done < found.size {
    invariant 0 <= done <= found.size
    invariant every handle in found { graph.has(handle) }
    invariant every i in 0..done { leads_only_to(graph, found.key_at(i), found, follows) }
    invariant every other: Set<Handle> {
      if start.all(handle => other.has(handle)) and is_closed(graph, other, follows) {
        other.has_all(found)
      }
    }

    holder = found.key_at(done)
    spec before = found
    for at, link in graph[holder] {
      invariant found.size >= before.size
        and every i in 0..before.size { found.key_at(i) == before.key_at(i) }
      invariant every handle in before { found.has(handle) }
      invariant every handle in found { graph.has(handle) }
      invariant every handle in found {
        before.has(handle)
          or any earlier in graph[holder] { earlier.target == handle and follows(earlier) }
      }

      invariant every earlier in graph[holder][..at] {
        if graph.has(earlier.target) and follows(earlier) { found.has(earlier.target) }
      }

      if graph.has(link.target) and follows(link) { found.add(link.target) }
    }

    done += 1
  }

  found
}

spec fn is_closed(graph: Graph, handles: Set<Handle>, follows: pure fn(Link) -> Bool) -> Bool {
  every holder in handles { leads_only_to(graph, holder, handles, follows) }
}

spec fn leads_only_to(
  graph: Graph,
  holder: Handle,
  handles: Set<Handle>,
  follows: pure fn(Link) -> Bool,
) -> Bool {
  if graph.has(holder) {
    every link in graph[holder] {
      if graph.has(link.target) and follows(link) { handles.has(link.target) }
    }
  }
}
