// Works out which of a piece's values a planting adds, and which it leaves behind.
part of arenas

type Plan {
  // The values to add, in order.
  fresh: List<Handle>,
  // The sockets for their references to values that are neither added nor reused.
  left_behind: Map<Text, Socket>,
}

// Returns the sockets that planting this piece here would have besides the piece's own, by name.
// There's one for each label and value that an added value refers to, if that value is in the piece
// but is neither added nor reused. `plant` takes their connections along with the others, if it's
// given the same `keep_sharing`.
pub fn Arena.left_behind<T: Owned + Copy>(
  self,
  piece: Piece<T>,
  visit: pure fn(edit T, edit Links),
  keep_sharing: Bool = false,
) -> Map<Text, Socket> {
  spec keepable = @keepable(piece, visit, keep_sharing)

  claim have_distinct_origins(result) and every name, _ in result { not piece.sockets.has(name) }

  // An added value calls for each socket, and only an external reference makes one required.
  claim every _, socket in result {
    @would_leave(socket.origin, piece, visit, keepable) and any holder, value in piece.values {
      @would_add(holder, piece, visit, keepable) and links_of(value, visit).has(socket.link())
    }
  }

  claim every holder, value in piece.values {
    if @would_add(holder, piece, visit, keepable) {
      every link in links_of(value, visit) {
        if @would_leave(link.target, piece, visit, keepable) {
          any _, socket in result { socket.serves(link) }
        }
      }
    }
  }

  graph = piece.graph(visit)
  matches = @matches_for(piece, visit, graph, keep_sharing)
  Plan { fresh, left_behind } = plan(graph, piece.selection, matches, piece.sockets)
  proof adds_just(self, piece, visit, keepable, graph, matches, fresh)
  left_behind
}

// Pairs each of a piece's values with the value here that's reused for it, unless an added value
// owns it.
fn Arena.matches_for<T: Owned + Copy>(
  self,
  piece: Piece<T>,
  visit: pure fn(edit T, edit Links),
  graph: Graph,
  keep_sharing: Bool,
) -> Map<Handle, Handle> {
  spec keepable = @keepable(piece, visit, keep_sharing)

  proved require piece.has_graph(graph, visit)
  claim every handle: Handle {
    result.has(handle) == (@has_match(piece, handle) or @would_keep(handle, piece, visit, keepable))
  }

  claim every handle, existing in result {
    piece.values.has(handle)
      and @has(existing)
      and if @has_match(piece, handle) {
        piece.keys.key_of(handle) is some(key) and @find(key) == existing
      } else {
        existing == handle
      }
  }

  claim every a, existing in result {
    every b, other in result {
      a == b
        or existing != other
        or @would_add(a, piece, visit, keepable)
        or @would_add(b, piece, visit, keepable)
    }
  }

  var matches = @key_matches(piece.keys)
  if keep_sharing {
    kept = @kept_values(piece, visit, graph, matches)
    spec by_key = matches
    for at, handle in kept {
      invariant every other: Handle {
        matches.get(other) == if kept[..at].has(other) { some(other) } else { by_key.get(other) }
      }

      matches[handle] = handle
    }
  }

  matches
}

// Pairs each of a piece's keyed values with the value here that has the same key, if any.
fn Arena.key_matches(self, keys: Keys) -> Map<Handle, Handle> {
  claim every handle, key in keys.by_handle { result.get(handle) == @find(key) }
  claim every handle, existing in result { keys.by_handle.has(handle) and @has(existing) }
  claim is_one_to_one(result)

  var matches = Map<Handle, Handle>()
  for handle, key in keys.by_handle {
    if @find(key) is some(existing) { matches[handle] = existing }
  }

  matches
}

fn plan(
  graph: Graph,
  selection: [Handle],
  matches: Map<Handle, Handle>,
  own_sockets: Map<Text, Socket>,
) -> Plan {
  proved require every handle in selection { graph.has(handle) }
  claim is_least_enough(result.fresh, graph, selection, matches, SpecSet())
  claim result.fresh.all_distinct(handle => handle)
  claim every handle in selection { matches.has(handle) or result.fresh.has(handle) }
  claim every handle in result.fresh { graph.has(handle) }
  claim every holder in result.fresh {
    every link in graph[holder] {
      if graph.has(link.target) and link.role is :owned { result.fresh.has(link.target) }
    }
  }

  claim every handle in result.fresh {
    if matches.has(handle) {
      any owner in result.fresh { graph[owner].has(Link { role: :owned, target: handle }) }
    }
  }

  claim have_distinct_origins(result.left_behind)
  claim every name, _ in result.left_behind { not own_sockets.has(name) }
  claim every _, socket in result.left_behind {
    is_left(socket.origin, graph, result.fresh, matches)
      and any holder in result.fresh { graph[holder].has(socket.link()) }
  }

  claim every holder in result.fresh {
    every link in graph[holder] {
      if is_left(link.target, graph, result.fresh, matches) {
        any _, socket in result.left_behind { socket.serves(link) }
      }
    }
  }

  // The searches stop at a value that has a match, since it's reused. But an owner never takes a
  // part that's already there, since a cut would remove it from both.
  start = selection.filter(handle => not matches.has(handle))
  linked = reach(graph, start, link => link.role is :owned or not matches.has(link.target))
  if has_inner_reference(graph) {
    needed = reach(graph, start, link => {
      link.role is :owned or (link.role is :shared and not matches.has(link.target))
    })

    prove is_least_enough(needed, graph, selection, matches, SpecSet())
    if needed.size < linked.size {
      sockets = sockets_left_behind(graph, needed, matches)
      return Plan { fresh: needed, left_behind: by_origin(sockets, own_sockets) }
    }

    prove is_enough(SpecSet.of(linked), graph, selection, matches, SpecSet())
    prove every handle in needed { linked.has(handle) }
    proof pigeonhole(needed, handle => handle, linked)
    prove every handle: Handle { linked.has(handle) == needed.has(handle) }
  }

  // All that's linked is needed. It's added in the order that any link first leads to it, which
  // callers can see in `added` and in the arena's `handles()`.
  Plan { fresh: linked, left_behind: Map() }
}

// Whether an external or optional link leads to one of the graph's own values.
fn has_inner_reference(graph: Graph) -> Bool {
  graph.any((_, links) => links.any(link => link.label() is not none and graph.has(link.target)))
}

fn sockets_left_behind(
  graph: Graph,
  fresh: [Handle],
  matches: Map<Handle, Handle>,
) -> List<Socket> {
  proved require every holder in fresh { graph.has(holder) }
  claim result.all_distinct(socket => (socket.label, socket.origin))
  claim every socket in result {
    is_left(socket.origin, graph, fresh, matches)
      and any holder in fresh { graph[holder].has(socket.link()) }
  }

  claim every holder in fresh {
    every link in graph[holder] {
      if link.label() is not none and is_left(link.target, graph, fresh, matches) {
        any socket in result { socket.serves(link) }
      }
    }
  }

  added = Set.of(fresh)
  var sockets = Map<(Text, Handle), Socket>()
  for done, holder in fresh {
    invariant every earlier in fresh[..done] {
      every link in graph[earlier] {
        if is_left(link.target, graph, fresh, matches) { is_served(sockets, link) }
      }
    }

    spec before = sockets
    for at, link in graph[holder] {
      invariant every _, socket in sockets {
        any other in fresh { graph[other].has(socket.link()) }
      }

      invariant every key, socket in sockets {
        key == (socket.label, socket.origin) and is_left(socket.origin, graph, fresh, matches)
      }

      invariant every other: Link {
        if is_served(before, other) { is_served(sockets, other) }
      }

      invariant every earlier in graph[holder][..at] {
        if is_left(earlier.target, graph, fresh, matches) { is_served(sockets, earlier) }
      }

      if graph.has(link.target) and not added.has(link.target) and not matches.has(link.target) {
        add_socket(edit sockets, link)
      }
    }
  }

  sockets.values()
}

// Names each socket by its label and its origin. If they were numbered as a piece's own are, a name
// could stand for one value when a program asks, and for another by the time that it plants.
fn by_origin(sockets: [Socket], taken: Map<Text, Socket>) -> Map<Text, Socket> {
  claim result.values() == sockets and every name, _ in result { not taken.has(name) }

  var named = Map<Text, Socket>()
  for socket in sockets {
    var name = "{socket.label}@{socket.origin}"
    while taken.has(name) or named.has(name) { name.add("#") }
    named[name] = socket
  }

  named
}

spec fn is_left(
  handle: Handle,
  graph: Graph,
  fresh: [Handle],
  matches: Map<Handle, Handle>,
) -> Bool {
  graph.has(handle) and not fresh.has(handle) and not matches.has(handle)
}

spec fn is_enough(
  handles: SpecSet<Handle>,
  graph: Graph,
  selection: [Handle],
  matches: Map<Handle, Handle>,
  keepable: SpecSet<Handle>,
) -> Bool {
  (every handle in selection { handles.has(handle) or matches.has(handle) })
    and every holder, links in graph {
      if handles.has(holder) {
        every link in links {
          if graph.has(link.target) and link.role is :owned | :shared {
            handles.has(link.target)
              or (link.role is :shared and (matches.has(link.target) or keepable.has(link.target)))
          }
        }
      }
    }
}

spec fn is_least_enough(
  fresh: [Handle],
  graph: Graph,
  selection: [Handle],
  matches: Map<Handle, Handle>,
  keepable: SpecSet<Handle>,
) -> Bool {
  opaque
  (every handle in fresh { graph.has(handle) })
    and is_enough(SpecSet.of(fresh), graph, selection, matches, keepable)
    and every enough: SpecSet<Handle> {
      if is_enough(enough, graph, selection, matches, keepable) {
        every handle in fresh { enough.has(handle) }
      }
    }
}
