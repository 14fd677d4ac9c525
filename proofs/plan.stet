// Shows that a plan adds just what the rules of planting call for.
part of arenas

// A plan has matches for just those keepable values that an added one shares. The others would make
// no difference to what it adds.
proof fn adds_just<T: Owned + Copy>(
  arena: Arena<T>,
  piece: Piece<T>,
  visit: pure fn(edit T, edit Links),
  keepable: SpecSet<Handle>,
  graph: Graph,
  matches: Map<Handle, Handle>,
  to_add: [Handle],
) {
  require piece.has_graph(graph, visit)
  require every handle in piece.selection { not keepable.has(handle) }
  require every handle: Handle {
    matches.has(handle)
      == (arena.has_match(piece, handle) or arena.would_keep(handle, piece, visit, keepable))
  }

  require is_least_enough(to_add, graph, piece.selection, matches, SpecSet())
  claim every handle: Handle {
    to_add.has(handle) == arena.would_add(handle, piece, visit, keepable)
  }

  spec needed =
    SpecSet.of(graph.keys()).filter(handle => arena.would_add(handle, piece, visit, keepable))
  prove arena.needs_only(needed, piece, visit, keepable)
  prove is_enough(needed, graph, piece.selection, matches, SpecSet())
  prove arena.needs_only(SpecSet.of(to_add), piece, visit, keepable)
}

proof fn adds_just_if_kept<T: Owned + Copy>(
  arena: Arena<T>,
  piece: Piece<T>,
  visit: pure fn(edit T, edit Links),
  keepable: SpecSet<Handle>,
  graph: Graph,
  matches: Map<Handle, Handle>,
  kept: Set<Handle>,
  to_add: [Handle],
) {
  require piece.has_graph(graph, visit)
  require every handle: Handle { matches.has(handle) == arena.has_match(piece, handle) }
  require every handle: Handle { kept.has(handle) == keepable.has(handle) }
  require is_least_enough(to_add, graph, piece.selection, matches, SpecSet.of(kept.keys()))
  claim every handle: Handle {
    to_add.has(handle) == arena.would_add(handle, piece, visit, keepable)
  }

  prove every enough: SpecSet<Handle> {
    if arena.needs_only(enough, piece, visit, keepable) {
      is_enough(enough, graph, piece.selection, matches, SpecSet.of(kept.keys()))
    }
  }

  prove arena.needs_only(SpecSet.of(to_add), piece, visit, keepable)
}

proof fn keeps_just<T: Owned + Copy>(
  arena: Arena<T>,
  piece: Piece<T>,
  visit: pure fn(edit T, edit Links),
  keepable: SpecSet<Handle>,
  graph: Graph,
  to_add: [Handle],
  kept: [Handle],
) {
  require piece.has_graph(graph, visit) and every holder in to_add { graph.has(holder) }
  require every handle: Handle {
    to_add.has(handle) == arena.would_add(handle, piece, visit, keepable)
  }

  require every target: Handle {
    kept.has(target)
      == (keepable.has(target)
        and any holder in to_add { graph[holder].has(Link { role: :shared, target }) })
  }

  claim every handle: Handle {
    kept.has(handle) == arena.would_keep(handle, piece, visit, keepable)
  }
}

proof fn kept_matches_are_right<T: Owned + Copy>(
  arena: Arena<T>,
  piece: Piece<T>,
  visit: pure fn(edit T, edit Links),
  keepable: SpecSet<Handle>,
  by_key: Map<Handle, Handle>,
  kept: [Handle],
  matches: Map<Handle, Handle>,
) {
  require identical(keepable, arena.keepable(piece, visit, true))
  require arena.has_key_matches(by_key, piece.keys) and is_one_to_one(by_key)
  require every _, value in piece.values { links_of(value, visit) returns _ }
  require every handle: Handle {
    kept.has(handle) == arena.would_keep(handle, piece, visit, keepable)
  }

  require every handle: Handle {
    matches.get(handle) == if kept.has(handle) { some(handle) } else { by_key.get(handle) }
  }

  claim arena.has_right_matches(matches, piece, visit, keepable)

  prove every handle: Handle { by_key.has(handle) == arena.has_match(piece, handle) }
  prove every handle in kept { keepable.has(handle) }
  prove every handle in kept {
    piece.values.has(handle) and arena.has(handle) and not by_key.has(handle)
  }

  // Two can only have the same match if one is kept, and the other's key leads to it.
  prove every handle, existing in by_key {
    if kept.has(existing) { arena.would_add(handle, piece, visit, keepable) }
  } by {
    nothing_merges(arena, piece, visit, by_key)
  }
}

// A value is only keepable if the one whose key it has would be added even with all the very values
// kept, and keeping fewer can only add more.
proof fn nothing_merges<T: Owned + Copy>(
  arena: Arena<T>,
  piece: Piece<T>,
  visit: pure fn(edit T, edit Links),
  by_key: Map<Handle, Handle>,
) {
  spec allowed = arena.keepable(piece, visit, true)

  require arena.has_key_matches(by_key, piece.keys)
  require every _, value in piece.values { links_of(value, visit) returns _ }

  claim every handle, existing in by_key {
    if allowed.has(existing) { arena.would_add(handle, piece, visit, allowed) }
  }

  keeping_more_adds_less(arena, piece, visit, allowed, arena.very_values(piece))
  prove every handle, existing in by_key {
    if not arena.would_merge(existing, piece, visit) {
      arena.would_add(handle, piece, visit, arena.very_values(piece))
    }
  }
}

proof fn merges_just<T: Owned + Copy>(
  arena: Arena<T>,
  piece: Piece<T>,
  visit: pure fn(edit T, edit Links),
  graph: Graph,
  by_key: Map<Handle, Handle>,
  here: Set<Handle>,
  to_add: [Handle],
  taken: Set<Handle>,
) {
  require piece.has_graph(graph, visit) and arena.has_key_matches(by_key, piece.keys)
  require every handle: Handle { here.has(handle) == arena.very_values(piece).has(handle) }
  require is_least_enough(to_add, graph, piece.selection, by_key, SpecSet.of(here.keys()))
  require every reused: Handle {
    taken.has(reused)
      == any handle, existing in by_key { existing == reused and not to_add.has(handle) }
  }

  claim every handle: Handle { taken.has(handle) == arena.would_merge(handle, piece, visit) }

  adds_just_if_kept(arena, piece, visit, arena.very_values(piece), graph, by_key, here, to_add)
}

proof fn keeping_more_adds_less<T: Owned + Copy>(
  arena: Arena<T>,
  piece: Piece<T>,
  visit: pure fn(edit T, edit Links),
  fewer: SpecSet<Handle>,
  more: SpecSet<Handle>,
) {
  require more.has_all(fewer)
  require every _, value in piece.values { links_of(value, visit) returns _ }
  claim every handle: Handle {
    if arena.would_add(handle, piece, visit, more) { arena.would_add(handle, piece, visit, fewer) }
  }
}
