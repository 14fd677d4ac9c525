// Finds the values that a planting reuses if it keeps sharing. They need no key, since the
// destination holds those very values.
part of arenas

// Given the matches by key, returns each such value that an added one shares, once for each time.
// Only the claims need `visit`.
fn Arena.kept_values<T: Owned + Copy>(
  self,
  piece: Piece<T>,
  visit: pure fn(edit T, edit Links),
  graph: Graph,
  matches: Map<Handle, Handle>,
) -> List<Handle> {
  spec allowed = @keepable(piece, visit, true)

  proved require piece.has_graph(graph, visit)
  proved require every handle, key in piece.keys.by_handle { matches.get(handle) == @find(key) }
  proved require every handle, _ in matches { piece.keys.by_handle.has(handle) }
  claim every handle: Handle {
    result.has(handle) == @would_keep(handle, piece, visit, allowed)
  }

  // A value whose key leads to one that's kept is added, so the two don't merge.
  claim every handle, existing in matches {
    if allowed.has(existing) { @would_add(handle, piece, visit, allowed) }
  }

  selection = piece.selection
  selected = Set.of(selection)
  var keepable = Set.of(graph.keys().filter(handle => {
    @has(handle) and not selected.has(handle) and not matches.has(handle)
  }))

  var added = added_if_kept(graph, selection, matches, keepable)
  proof adds_just_if_kept(self, piece, visit, @very_values(piece), graph, matches, keepable, added)

  // A key may have moved to one of them since the lift. If the value that had the key is reused as
  // that one, keeping it too would merge the two. The key comes first, so it's copied.
  taken = reused_by_key(matches, Set.of(added))
  proof merges_just(self, piece, visit, matches, Set.of(added), taken)
  if keepable.has_any(taken) {
    keepable = keepable.difference(taken)
    added = added_if_kept(graph, selection, matches, keepable)
  }

  proof adds_just_if_kept(self, piece, visit, allowed, graph, matches, keepable, added)
  proof keeping_more_adds_less(self, piece, visit, allowed, @very_values(piece))
  shared = shared_by(graph, added)
  proof keeps_just(self, piece, visit, allowed, graph, added, shared)
  prove every handle: Handle { keepable.has(handle) == allowed.has(handle) }
  shared.filter(handle => keepable.has(handle))
}

// Returns what a planting adds if it can reuse these values, as well as those that have a match.
fn added_if_kept(
  graph: Graph,
  selection: [Handle],
  matches: Map<Handle, Handle>,
  keepable: Set<Handle>,
) -> List<Handle> {
  proved require every handle in selection { graph.has(handle) }
  claim is_least_enough(result, graph, selection, matches, SpecSet.of(keepable.keys()))

  reach(graph, selection.filter(handle => not matches.has(handle)), link => {
    link.role is :owned
      or (link.role is :shared and not matches.has(link.target) and not keepable.has(link.target))
  })
}

// Returns the destination's values that are reused for their keys, if these values are added.
fn reused_by_key(matches: Map<Handle, Handle>, added: Set<Handle>) -> Set<Handle> {
  claim every reused: Handle {
    result.has(reused)
      == any handle, existing in matches { existing == reused and not added.has(handle) }
  }

  var reused = Set<Handle>()
  for handle, existing in matches {
    if not added.has(handle) { reused.add(existing) }
  }

  reused
}

fn shared_by(graph: Graph, holders: [Handle]) -> List<Handle> {
  proved require every holder in holders { graph.has(holder) }
  claim every target: Handle {
    result.has(target)
      == any holder in holders { graph[holder].has(Link { role: :shared, target }) }
  }

  holders.flat_map(
    holder => graph[holder].filter(link => link.role is :shared).map(link => link.target)
  )
}
