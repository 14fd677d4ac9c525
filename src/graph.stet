// Searches of the links in a piece or an arena, which need nothing else of its values.
part of arenas

// The links of each value in a piece or an arena.
type Graph = Map<Handle, List<Link>>

// Returns the start and all that it leads to within the graph, by the links that pass a test.
fn reach(graph: Graph, start: [Handle], follows: pure fn(Link) -> Bool) -> List<Handle> {
  proved require every handle in start { graph.has(handle) }
  claim every handle in start { result.has(handle) }
  claim every handle in result { graph.has(handle) }
  claim result.all_distinct(handle => handle)
  claim every holder in result {
    every link in graph[holder] {
      if graph.has(link.target) and follows(link) { result.has(link.target) }
    }
  }

  // It has no more than it must.
  claim every handle in result {
    start.has(handle) or any holder in result {
      any link in graph[holder] { link.target == handle and follows(link) }
    }
  }

  claim every other: SpecSet<Handle> {
    if start.all(handle => other.has(handle)) and is_closed(graph, other, follows) {
      every handle in result { other.has(handle) }
    }
  }

  // The queue holds positions in the graph, so that a link takes just one lookup by its handle.
  var queue = List<Int>(), is_found = List.filled(graph.size, false), done = 0
  queue.reserve(graph.size)
  for at, handle in start {
    invariant is_marked(queue, is_found, graph)
    invariant every earlier in start[..at] { is_found_in(is_found, graph, earlier) }
    invariant every position in queue { start.has(graph.key_at(position)) }

    enqueue(edit queue, edit is_found, graph, handle)
  }

  while done < queue.size {
    invariant 0 <= done <= queue.size and is_marked(queue, is_found, graph)
    invariant every handle in start { is_found_in(is_found, graph, handle) }
    invariant every i in 0..done {
      every link in graph.value_at(queue[i]) {
        if graph.has(link.target) and follows(link) { is_found_in(is_found, graph, link.target) }
      }
    }

    invariant every position in queue {
      start.has(graph.key_at(position)) or any holder in queue {
        any link in graph.value_at(holder) {
          link.target == graph.key_at(position) and follows(link)
        }
      }
    }

    invariant every other: SpecSet<Handle> {
      if start.all(handle => other.has(handle)) and is_closed(graph, other, follows) {
        every position in queue { other.has(graph.key_at(position)) }
      }
    }

    links = graph.value_at(queue[done])
    spec before = queue
    spec found_before = is_found
    for at, link in links {
      invariant is_marked(queue, is_found, graph)
      invariant queue.size >= before.size and every i in 0..before.size { queue[i] == before[i] }
      invariant every position in 0..graph.size {
        if found_before[position] { is_found[position] }
      }

      invariant every position in queue {
        before.has(position) or any earlier in links {
          earlier.target == graph.key_at(position) and follows(earlier)
        }
      }

      invariant every earlier in links[..at] {
        if graph.has(earlier.target) and follows(earlier) {
          is_found_in(is_found, graph, earlier.target)
        }
      }

      if follows(link) { enqueue(edit queue, edit is_found, graph, link.target) }
    }

    done += 1
  }

  found = queue.map(position => graph.key_at(position))
  prove every handle: Handle { found.has(handle) == is_found_in(is_found, graph, handle) }
  found
}

fn enqueue(edit queue: List<Int>, edit is_found: List<Bool>, graph: Graph, handle: Handle) {
  proved require is_marked(queue, is_found, graph)
  claim is_marked(queue, is_found, graph)

  position = graph.position(handle) else return
  if is_found[position] { return }
  is_found[position] = true
  queue.push(position)
}

// Whether the queue has just the positions that are marked as found, once each.
spec fn is_marked(queue: [Int], is_found: [Bool], graph: Graph) -> Bool {
  is_found.size == graph.size
    and queue.all_distinct(position => position)
    and (every position in queue { 0 <= position < graph.size and is_found[position] })
    and every position, was_found in is_found { not was_found or queue.has(position) }
}

spec fn is_found_in(is_found: [Bool], graph: Graph, handle: Handle) -> Bool {
  graph.position(handle) is some(position) and is_found.get(position) == true
}

spec fn is_closed(graph: Graph, handles: SpecSet<Handle>, follows: pure fn(Link) -> Bool) -> Bool {
  every holder, _ in graph {
    if handles.has(holder) { leads_only_to(graph, holder, handles, follows) }
  }
}

spec fn leads_only_to(
  graph: Graph,
  holder: Handle,
  handles: SpecSet<Handle>,
  follows: pure fn(Link) -> Bool,
) -> Bool {
  if graph.has(holder) {
    every link in graph[holder] {
      if graph.has(link.target) and follows(link) { handles.has(link.target) }
    }
  }
}
