// Searches of the links in a piece, which need nothing else of its values.
part of arenas

// The links of each value in a piece.
type Graph = Map<Handle, List<Link>>

// Returns the start and all that it leads to within the graph, by the links that pass a test.
fn reach(graph: Graph, start: [Handle], follows: pure fn(Link) -> Bool) -> List<Handle> {
  proved require every handle in start { graph.has(handle) }
  claim every handle in start { result.has(handle) }
  claim every handle in result { graph.has(handle) }
  claim is_closed(graph, Set.of(result), follows)

  // It has no more than it must.
  claim every handle in result {
    start.has(handle) or any holder in result {
      any link in graph[holder] { link.target == handle and follows(link) }
    }
  }

  claim every other: Set<Handle> {
    if start.all(handle => other.has(handle)) and is_closed(graph, other, follows) {
      every handle in result { other.has(handle) }
    }
  }

  // The queue holds positions in the graph, so that a link takes just one lookup by its handle.
  var queue = List<Int>(), is_found = List.filled(graph.size, false), done = 0
  queue.reserve(graph.size)
  for handle in start { enqueue(edit queue, edit is_found, graph, handle) }
  while done < queue.size {
    for link in graph.value_at(queue[done]) {
      if follows(link) { enqueue(edit queue, edit is_found, graph, link.target) }
    }

    done += 1
  }

  queue.map(position => graph.key_at(position))
}

fn enqueue(edit queue: List<Int>, edit is_found: List<Bool>, graph: Graph, handle: Handle) {
  position = graph.position(handle) else return
  if is_found[position] { return }
  is_found[position] = true
  queue.push(position)
}

spec fn is_closed(graph: Graph, handles: Set<Handle>, follows: pure fn(Link) -> Bool) -> Bool {
  every holder in handles { leads_only_to(graph, holder, handles, follows) }
}

spec fn leads_only_to(
  graph: Graph,
  holder: Handle,
  handles: Set<Handle>,
  follows: pure fn(Link) -> Bool,
) -> Bool {
  if graph.has(holder) {
    every link in graph[holder] {
      if graph.has(link.target) and follows(link) { handles.has(link.target) }
    }
  }
}
