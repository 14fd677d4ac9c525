part of arenas

// `missing` is a selected handle that finds nothing, and `dangling` is an owned or shared one.
pub type LiftError = missing(Handle) | dangling(Reference)

pub LiftError is Shown {
  fn text(self) -> Text {
    match self {
      :missing(handle) => "{handle} is selected, but isn't in this arena"
      :dangling(link) => "{link.holder} needs {link.target}, which isn't in this arena"
    }
  }
}

// Copies the selection into a piece, with all that it owns or shares, however indirectly.
pub fn Arena.lift<T: Owned + Copy>(
  self,
  selection: [Handle],
  visit: pure fn(edit T, edit Links),
) -> Piece<T> fails LiftError {
  claim if succeeds { result.is_lifted_from(self, selection, visit) }
  claim if succeeds { result.has_nothing_spare(self, selection, visit) }
  claim if fails LiftError(error) { @justifies(error, selection, visit) }

  @piece_of(selection, @gather(selection, visit))
}

fn Arena.gather<T: Owned + Copy>(
  self,
  selection: [Handle],
  visit: pure fn(edit T, edit Links),
) -> Graph fails LiftError {
  claim if succeeds {
    every handle in selection { result.has(handle) }
  }

  claim if succeeds {
    every handle, links in result { @has(handle) and links == links_of(@values[handle], visit) }
  }

  claim if succeeds {
    every _, links in result {
      every link in links {
        if link.label() is none { result.has(link.target) }
      }
    }
  }

  claim if succeeds { @needs_all_of(result, selection, visit) }
  claim if fails LiftError(error) { @justifies(error, selection, visit) }

  var graph = Graph()
  for handle in selection {
    value = @get(handle) else fail :missing(handle)
    if not graph.has(handle) { graph[handle] = links_of(value, visit) }
  }

  // A Map keeps its order, so it's also the queue of a breadth-first search.
  var done = 0
  while done < graph.size {
    invariant @needs_all_of(graph, selection, visit) and @is_mapped_by(graph, visit, :all)
    invariant every i in 0..done {
      every link in graph.value_at(i) {
        if link.label() is none { graph.has(link.target) }
      }
    }

    holder = graph.key_at(done)
    spec before = graph
    links = copy graph[holder]

    // What a needed value owns or shares is needed too.
    proof needs_spread(self, holder, links, selection, visit)
    for at, link in links {
      invariant graph.size >= before.size and every i in 0..before.size {
        graph.key_at(i) == before.key_at(i) and graph.value_at(i) == before.value_at(i)
      }

      invariant @needs_all_of(graph, selection, visit) and @is_mapped_by(graph, visit, :all)
      invariant every handle, _ in before { graph.has(handle) }
      invariant every earlier in links[..at] {
        if earlier.label() is none { graph.has(earlier.target) }
      }

      if link.label() is none and not graph.has(link.target) {
        value = @get(link.target) else fail :dangling(link.held_by(holder))
        graph[link.target] = links_of(value, visit)
      }
    }

    done += 1
  }

  graph
}

fn Arena.piece_of<T: Owned + Copy>(self, selection: [Handle], graph: Graph) -> Piece<T> {
  proved require every handle in selection { graph.has(handle) }
  proved require every handle, _ in graph { @has(handle) }
  claim every handle: Handle { result.values.has(handle) == graph.has(handle) }
  claim every handle, value in result.values { identical(value, @values[handle]) }
  claim every handle, _ in graph { result.keys.key_of(handle) == @key_of(handle) }

  claim every handle: Handle { result.selection.has(handle) == selection.has(handle) }
  claim every _, socket in result.sockets { is_needed(socket, graph) }
  claim every _, links in graph {
    every link in links {
      if link.label() is not none and not graph.has(link.target) {
        any _, socket in result.sockets { socket.serves(link) }
      }
    }
  }

  var values = Map<Handle, T>(), keys = Keys.new()
  for handle, _ in graph {
    invariant every other, key in keys.by_handle { values.has(other) and @key_of(other) == key }
    invariant every other, _ in values { keys.key_of(other) == @key_of(other) }

    values[handle] = @values[handle]
    if @key_of(handle) is some(key) { _ = keys.assign(handle, key) }
  }

  Piece { selection: Set.of(selection).into_list(), values, keys, sockets: sockets_of(graph) }
}

// Whether the piece has the selection, each of its values is a copy of the source's with the same
// key, and each link leads to another of them or to a socket.
spec fn Piece.is_lifted_from<T: Owned + Copy>(
  self,
  source: Arena<T>,
  selection: [Handle],
  visit: pure fn(edit T, edit Links),
) -> Bool {
  (every handle: Handle { @selection.has(handle) == selection.has(handle) })
    and (every handle in selection { @values.has(handle) })
    and (every handle, _ in @values { identical(@values.get(handle), source.get(handle)) })
    and (every handle, _ in @values { @keys.key_of(handle) == source.key_of(handle) })
    and @is_whole(visit)
}

// Whether the selection needs each of the piece's values, and one of those needs each socket. Only
// an external handle makes a socket required.
spec fn Piece.has_nothing_spare<T: Owned + Copy>(
  self,
  source: Arena<T>,
  selection: [Handle],
  visit: pure fn(edit T, edit Links),
) -> Bool {
  (every handle, _ in @values { source.needs(handle, selection, visit) })
    and every _, socket in @sockets {
      any _, value in @values { links_of(value, visit).has(socket.link()) }
    }
}

// Whether a value is selected, or owned or shared by one that is, however indirectly.
spec fn Arena.needs<T: Owned + Copy>(
  self,
  handle: Handle,
  selection: [Handle],
  visit: pure fn(edit T, edit Links),
) -> Bool {
  opaque
  every handles: Set<Handle> {
    if @carries(handles, selection, visit) { handles.has(handle) }
  }
}

spec fn Arena.needs_all_of<T: Owned + Copy>(
  self,
  graph: Graph,
  selection: [Handle],
  visit: pure fn(edit T, edit Links),
) -> Bool {
  every handle, _ in graph { @needs(handle, selection, visit) }
}

// Whether these handles include the selection, and all that any of them owns or shares.
spec fn Arena.carries<T: Owned + Copy>(
  self,
  handles: Set<Handle>,
  selection: [Handle],
  visit: pure fn(edit T, edit Links),
) -> Bool {
  selection.all(handle => handles.has(handle)) and every holder in handles {
    if @has(holder) {
      every link in links_of(@values[holder], visit) {
        if link.role is :owned | :shared { handles.has(link.target) }
      }
    }
  }
}

// Whether what the error says is true.
spec fn Arena.justifies<T: Owned + Copy>(
  self,
  error: LiftError,
  selection: [Handle],
  visit: pure fn(edit T, edit Links),
) -> Bool {
  match error {
    :missing(handle) => selection.has(handle) and not @has(handle)
    :dangling(reference) => reference.role is :owned | :shared
      and @holds(reference, visit)
      and not @has(reference.target)
      and @needs(reference.holder, selection, visit)
  }
}
