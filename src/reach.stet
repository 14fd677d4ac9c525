// A breadth-first search, which serves for links and for plain edges alike.
part of arenas

// The values that each value leads to, where roles don't come into it.
type Successors = Map<Handle, List<Handle>>

// Returns the start and all that it leads to within the graph. `follow` returns where one of a
// value's steps leads, or none if the search shouldn't take it.
fn reach<Step: Owned>(
  graph: Map<Handle, List<Step>>,
  start: [Handle],
  follow: pure fn(Step) -> Handle?,
) -> List<Handle> {
  proved require every handle in start { graph.has(handle) }
  claim every handle in start { result.has(handle) }
  claim every handle in result { graph.has(handle) }
  claim result.all_distinct(handle => handle)
  claim every from in result {
    every step in graph[from] {
      if follow(step) is some(to) and graph.has(to) { result.has(to) }
    }
  }

  // It has no more than it must.
  claim every handle in result {
    start.has(handle) or any from in result {
      any step in graph[from] { follow(step) == handle }
    }
  }

  claim every other: SpecSet<Handle> {
    if start.all(handle => other.has(handle)) and is_closed(graph, other, follow) {
      every handle in result { other.has(handle) }
    }
  }

  // The queue holds positions in the graph, so that a step takes just one lookup by its handle.
  var queue = List<Int>(), is_found = List.filled(graph.size, false), done = 0
  queue.reserve(graph.size)
  for at, handle in start {
    invariant is_marked(queue, is_found, graph)
    invariant every earlier in start[..at] { is_found_in(is_found, graph, earlier) }
    invariant every position in queue { start.has(graph.key_at(position)) }

    enqueue(edit queue, edit is_found, graph, handle)
  }

  while done < queue.size {
    invariant 0 <= done <= queue.size and is_marked(queue, is_found, graph)
    invariant every handle in start { is_found_in(is_found, graph, handle) }
    invariant every i in 0..done {
      every step in graph.value_at(queue[i]) {
        if follow(step) is some(to) and graph.has(to) { is_found_in(is_found, graph, to) }
      }
    }

    invariant every position in queue {
      start.has(graph.key_at(position)) or any from in queue {
        any step in graph.value_at(from) { follow(step) == graph.key_at(position) }
      }
    }

    invariant every other: SpecSet<Handle> {
      if start.all(handle => other.has(handle)) and is_closed(graph, other, follow) {
        every position in queue { other.has(graph.key_at(position)) }
      }
    }

    steps = graph.value_at(queue[done])
    spec before = queue
    spec found_before = is_found
    for at, step in steps {
      invariant is_marked(queue, is_found, graph)
      invariant queue.size >= before.size and every i in 0..before.size { queue[i] == before[i] }
      invariant every position in 0..graph.size {
        if found_before[position] { is_found[position] }
      }

      invariant every position in queue {
        before.has(position) or any earlier in steps { follow(earlier) == graph.key_at(position) }
      }

      invariant every earlier in steps[..at] {
        if follow(earlier) is some(to) and graph.has(to) { is_found_in(is_found, graph, to) }
      }

      if follow(step) is some(to) { enqueue(edit queue, edit is_found, graph, to) }
    }

    done += 1
  }

  found = queue.map(position => graph.key_at(position))
  prove every handle: Handle { found.has(handle) == is_found_in(is_found, graph, handle) }
  found
}

fn enqueue<Step: Owned>(
  edit queue: List<Int>,
  edit is_found: List<Bool>,
  graph: Map<Handle, List<Step>>,
  handle: Handle,
) {
  proved require is_marked(queue, is_found, graph)
  claim is_marked(queue, is_found, graph)

  position = graph.position(handle) else return
  if is_found[position] { return }
  is_found[position] = true
  queue.push(position)
}

// Whether the queue has just the positions that are marked as found, once each.
spec fn is_marked<Step: Owned>(
  queue: [Int],
  is_found: [Bool],
  graph: Map<Handle, List<Step>>,
) -> Bool {
  is_found.size == graph.size
    and queue.all_distinct(position => position)
    and (every position in queue { 0 <= position < graph.size and is_found[position] })
    and every position, was_found in is_found { not was_found or queue.has(position) }
}

spec fn is_found_in<Step: Owned>(
  is_found: [Bool],
  graph: Map<Handle, List<Step>>,
  handle: Handle,
) -> Bool {
  graph.position(handle) is some(position) and is_found.get(position) == true
}

spec fn is_closed<Step: Owned>(
  graph: Map<Handle, List<Step>>,
  handles: SpecSet<Handle>,
  follow: pure fn(Step) -> Handle?,
) -> Bool {
  every from, _ in graph {
    if handles.has(from) { leads_only_to(graph, from, handles, follow) }
  }
}

spec fn leads_only_to<Step: Owned>(
  graph: Map<Handle, List<Step>>,
  from: Handle,
  handles: SpecSet<Handle>,
  follow: pure fn(Step) -> Handle?,
) -> Bool {
  if graph.has(from) {
    every step in graph[from] {
      if follow(step) is some(to) and graph.has(to) { handles.has(to) }
    }
  }
}
