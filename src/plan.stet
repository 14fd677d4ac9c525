// Works out which of a piece's values a planting reuses, and which it adds.
part of arenas

// All of these are by the piece's old handles.
type Plan {
  // The value here that's reused for one of the piece's, unless that's also among those to add.
  matches: Map<Handle, Handle>,
  // The values to add, in order.
  to_add: List<Handle>,
  // The sockets for their references to values that are neither added nor reused.
  left_behind: Map<Text, Socket>,
}

// Given the piece's graph, this and the functions below only need `visit` for their claims.
fn Arena.plan<T: Owned + Copy>(
  self,
  piece: Piece<T>,
  visit: pure fn(edit T, edit Links),
  graph: Graph,
  keep_sharing: Bool,
) -> Plan {
  spec keepable = @keepable(piece, visit, keep_sharing)

  proved require piece.has_graph(graph, visit)
  claim @has_right_matches(result.matches, piece, visit, keepable)
  claim result.fits(graph, piece.selection, piece.sockets)
  claim every handle: Handle {
    result.to_add.has(handle) == @would_add(handle, piece, visit, keepable)
  }

  matches = @matches_for(piece, visit, graph, keep_sharing)
  plan = plan_with(matches, graph, piece.selection, piece.sockets)

  proof adds_just(self, piece, visit, keepable, graph, plan.matches, plan.to_add)
  plan
}

// Pairs each of a piece's values with the value here that's reused for it, unless an added value
// owns it.
fn Arena.matches_for<T: Owned + Copy>(
  self,
  piece: Piece<T>,
  visit: pure fn(edit T, edit Links),
  graph: Graph,
  keep_sharing: Bool,
) -> Map<Handle, Handle> {
  spec keepable = @keepable(piece, visit, keep_sharing)

  proved require piece.has_graph(graph, visit)
  claim @has_right_matches(result, piece, visit, keepable)

  var matches = @key_matches(piece.keys)
  if keep_sharing {
    kept = @kept_values(piece, visit, graph, matches)
    spec by_key = matches
    for at, handle in kept {
      invariant every other: Handle {
        matches.get(other) == if kept[..at].has(other) { some(other) } else { by_key.get(other) }
      }

      matches[handle] = handle
    }

    proof kept_matches_are_right(self, piece, visit, keepable, by_key, kept, matches)
  }

  matches
}

// Pairs each of a piece's keyed values with the value here that has the same key, if any.
fn Arena.key_matches(self, keys: Keys) -> Map<Handle, Handle> {
  claim @has_key_matches(result, keys) and is_one_to_one(result)

  var matches = Map<Handle, Handle>()
  for handle, key in keys.by_handle {
    if @find(key) is some(existing) { matches[handle] = existing }
  }

  matches
}

// Returns the values that keeping sharing reuses as themselves, given the matches by key. Each
// comes once for each time that an added value shares it.
fn Arena.kept_values<T: Owned + Copy>(
  self,
  piece: Piece<T>,
  visit: pure fn(edit T, edit Links),
  graph: Graph,
  by_key: Map<Handle, Handle>,
) -> List<Handle> {
  spec allowed = @keepable(piece, visit, true)

  proved require piece.has_graph(graph, visit) and @has_key_matches(by_key, piece.keys)
  claim every handle: Handle {
    result.has(handle) == @would_keep(handle, piece, visit, allowed)
  }

  keepable = @keepable_values(piece, visit, graph, by_key)
  to_add = values_to_add(graph, piece.selection, by_key, keepable)
  kept = shared_among(keepable, graph, to_add)

  proof adds_just_if_kept(self, piece, visit, allowed, graph, by_key, keepable, to_add)
  proof keeps_just(self, piece, visit, allowed, graph, to_add, kept)
  kept
}

// Returns the values that are reused as themselves if an added one shares them.
fn Arena.keepable_values<T: Owned + Copy>(
  self,
  piece: Piece<T>,
  visit: pure fn(edit T, edit Links),
  graph: Graph,
  by_key: Map<Handle, Handle>,
) -> Set<Handle> {
  proved require piece.has_graph(graph, visit) and @has_key_matches(by_key, piece.keys)
  claim every handle: Handle {
    result.has(handle) == @keepable(piece, visit, true).has(handle)
  }

  var here = @unmatched_here(piece, by_key)

  // A key may have moved to one of them since the lift. If the value that had the key is reused as
  // that one, keeping it too would merge the two. The key comes first, so it's copied.
  if not by_key.any((_, existing) => here.has(existing)) { return here }
  to_add = values_to_add(graph, piece.selection, by_key, here)
  taken = reused_by_key(by_key, to_add)

  proof merges_just(self, piece, visit, graph, by_key, here, to_add, taken)
  for handle in taken { here.swap_remove(handle) }
  here
}

// Returns the piece's values that are here themselves, and are neither selected nor matched by key.
fn Arena.unmatched_here(self, piece: Piece<T>, by_key: Map<Handle, Handle>) -> Set<Handle> {
  proved require @has_key_matches(by_key, piece.keys)
  claim every handle: Handle { result.has(handle) == @very_values(piece).has(handle) }

  selected = Set.of(piece.selection)
  here = piece.handles().filter(handle => {
    @has(handle) and not selected.has(handle) and not by_key.has(handle)
  })

  prove every handle: Handle { by_key.has(handle) == @has_match(piece, handle) }
  Set.of(here)
}

// Returns the destination's values that are reused for their keys, if these values are added.
fn reused_by_key(by_key: Map<Handle, Handle>, to_add: [Handle]) -> Set<Handle> {
  claim every reused: Handle {
    result.has(reused)
      == any handle, existing in by_key { existing == reused and not to_add.has(handle) }
  }

  copied = Set.of(to_add.filter(handle => by_key.has(handle)))
  var reused = Set<Handle>()
  for handle, existing in by_key {
    if not copied.has(handle) { reused.add(existing) }
  }

  reused
}

// Returns each of the targets once for each time that one of the holders shares it.
fn shared_among(targets: Set<Handle>, graph: Graph, holders: [Handle]) -> List<Handle> {
  proved require every holder in holders { graph.has(holder) }
  claim every target: Handle {
    result.has(target)
      == (targets.has(target)
        and any holder in holders { graph[holder].has(Link { role: :shared, target }) })
  }

  var shared = List<Handle>()
  for holder in holders {
    for link in graph[holder] {
      if link.role is :shared and targets.has(link.target) { shared.push(link.target) }
    }
  }

  shared
}

// Returns the selection and all that it owns or shares, but stops at a value that has a match or is
// keepable, since that's reused. An owner never takes a part that's already there, though, since a
// cut would remove it from both.
fn values_to_add(
  graph: Graph,
  selection: [Handle],
  matches: Map<Handle, Handle>,
  keepable: Set<Handle>,
) -> List<Handle> {
  proved require every handle in selection { graph.has(handle) }
  claim is_least_enough(result, graph, selection, matches, SpecSet.of(keepable.keys()))

  reach(graph, selection.filter(handle => not matches.has(handle)), link => {
    match link.role {
      :owned => link.target
      :shared => link.target_if(not matches.has(link.target) and not keepable.has(link.target))
      :external(_) | :optional(_) => none
    }
  })
}

fn plan_with(
  take matches: Map<Handle, Handle>,
  graph: Graph,
  selection: [Handle],
  own_sockets: Map<Text, Socket>,
) -> Plan {
  proved require every handle in selection { graph.has(handle) }
  claim identical(result.matches, old matches) and result.fits(graph, selection, own_sockets)

  // This also follows external and optional links, so it finds more just if one is left behind.
  start = selection.filter(handle => not matches.has(handle))
  linked =
    reach(graph, start, link => link.target_if(link.role is :owned or not matches.has(link.target)))
  if has_inner_reference(graph) {
    to_add = values_to_add(graph, selection, matches, keepable: Set())
    prove is_least_enough(to_add, graph, selection, matches, SpecSet())
    if to_add.size < linked.size {
      left_behind = by_origin(sockets_left_behind(graph, to_add, matches), own_sockets)
      return Plan { matches, to_add, left_behind }
    }

    prove is_enough(SpecSet.of(linked), graph, selection, matches, SpecSet())
    prove every handle in to_add { linked.has(handle) }
    proof pigeonhole(to_add, handle => handle, linked)
    prove every handle: Handle { linked.has(handle) == to_add.has(handle) }
  }

  // All that's linked is added, in the order that any link first leads to it. Callers can see that
  // order in `added` and in the arena's `handles()`.
  Plan { matches, to_add: linked, left_behind: Map() }
}

// Whether an external or optional link leads to one of the graph's own values.
fn has_inner_reference(graph: Graph) -> Bool {
  graph.any((_, links) => links.any(link => link.label() is not none and graph.has(link.target)))
}

spec fn Arena.has_key_matches(self, matches: Map<Handle, Handle>, keys: Keys) -> Bool {
  (every handle, key in keys.by_handle { matches.get(handle) == @find(key) })
    and every handle, existing in matches { keys.by_handle.has(handle) and @has(existing) }
}

// Whether there's a match for just the values that have one by key or are kept, and no two that
// are reused have the same.
spec fn Arena.has_right_matches<T: Owned + Copy>(
  self,
  matches: Map<Handle, Handle>,
  piece: Piece<T>,
  visit: pure fn(edit T, edit Links),
  keepable: SpecSet<Handle>,
) -> Bool {
  (every handle: Handle {
    matches.has(handle)
      == (@has_match(piece, handle) or @would_keep(handle, piece, visit, keepable))
  })
    and (every handle, existing in matches {
      piece.values.has(handle)
        and @has(existing)
        and if @has_match(piece, handle) {
          piece.keys.key_of(handle) is some(key) and @find(key) == existing
        } else {
          existing == handle
        }
    })
    and every a, existing in matches {
      every b, other in matches {
        a == b
          or existing != other
          or @would_add(a, piece, visit, keepable)
          or @would_add(b, piece, visit, keepable)
      }
    }
}

// Whether the plan adds just what its matches call for, and has the sockets that this leaves.
spec fn Plan.fits(self, graph: Graph, selection: [Handle], own_sockets: Map<Text, Socket>) -> Bool {
  is_least_enough(@to_add, graph, selection, @matches, SpecSet())
    and @to_add.all_distinct(handle => handle)
    and (every handle in selection { @matches.has(handle) or @to_add.has(handle) })
    and (every handle in @to_add { graph.has(handle) })
    and (every holder in @to_add {
      every link in graph[holder] {
        if graph.has(link.target) and link.role is :owned { @to_add.has(link.target) }
      }
    })
    and (every handle in @to_add {
      if @matches.has(handle) {
        any owner in @to_add { graph[owner].has(Link { role: :owned, target: handle }) }
      }
    })
    and have_distinct_origins(@left_behind)
    and (every name, _ in @left_behind { not own_sockets.has(name) })
    and (every _, socket in @left_behind {
      is_left(socket.origin, graph, @to_add, @matches)
        and any holder in @to_add { graph[holder].has(socket.link()) }
    })
    and every holder in @to_add {
      every link in graph[holder] {
        if is_left(link.target, graph, @to_add, @matches) {
          any _, socket in @left_behind { socket.serves(link) }
        }
      }
    }
}

spec fn is_enough(
  handles: SpecSet<Handle>,
  graph: Graph,
  selection: [Handle],
  matches: Map<Handle, Handle>,
  keepable: SpecSet<Handle>,
) -> Bool {
  (every handle in selection { handles.has(handle) or matches.has(handle) })
    and every holder, links in graph {
      if handles.has(holder) {
        every link in links {
          if graph.has(link.target) and link.role is :owned | :shared {
            handles.has(link.target)
              or (link.role is :shared and (matches.has(link.target) or keepable.has(link.target)))
          }
        }
      }
    }
}

spec fn is_least_enough(
  to_add: [Handle],
  graph: Graph,
  selection: [Handle],
  matches: Map<Handle, Handle>,
  keepable: SpecSet<Handle>,
) -> Bool {
  opaque
  (every handle in to_add { graph.has(handle) })
    and is_enough(SpecSet.of(to_add), graph, selection, matches, keepable)
    and every enough: SpecSet<Handle> {
      if is_enough(enough, graph, selection, matches, keepable) {
        every handle in to_add { enough.has(handle) }
      }
    }
}
