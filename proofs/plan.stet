// Shows that a plan adds just what the rules of planting call for, and no strays.
part of arenas

// A plan has matches for just those keepable values that an added one shares. The others would make
// no difference to what it adds.
proof fn adds_just<T: Owned + Copy>(
  arena: Arena<T>,
  piece: Piece<T>,
  visit: pure fn(edit T, edit Links),
  keepable: SpecSet<Handle>,
  graph: Graph,
  matches: Map<Handle, Handle>,
  to_add: [Handle],
) {
  require piece.has_graph(graph, visit)
  require every handle in piece.selection { not keepable.has(handle) }
  require every handle: Handle {
    matches.has(handle)
      == (arena.has_match(piece, handle) or arena.would_keep(handle, piece, visit, keepable))
  }

  require is_least_enough(to_add, graph, piece.selection, matches, SpecSet())
  claim every handle: Handle {
    to_add.has(handle) == arena.would_add(handle, piece, visit, keepable)
  }

  spec needed =
    SpecSet.of(graph.keys()).filter(handle => arena.would_add(handle, piece, visit, keepable))
  prove arena.needs_only(needed, piece, visit, keepable)
  prove is_enough(needed, graph, piece.selection, matches, SpecSet())
  prove arena.needs_only(SpecSet.of(to_add), piece, visit, keepable)
}

proof fn adds_just_if_kept<T: Owned + Copy>(
  arena: Arena<T>,
  piece: Piece<T>,
  visit: pure fn(edit T, edit Links),
  keepable: SpecSet<Handle>,
  graph: Graph,
  matches: Map<Handle, Handle>,
  kept: Set<Handle>,
  to_add: [Handle],
) {
  require piece.has_graph(graph, visit)
  require every handle: Handle { matches.has(handle) == arena.has_match(piece, handle) }
  require every handle: Handle { kept.has(handle) == keepable.has(handle) }
  require is_least_enough(to_add, graph, piece.selection, matches, SpecSet.of(kept.keys()))
  claim every handle: Handle {
    to_add.has(handle) == arena.would_add(handle, piece, visit, keepable)
  }

  prove every enough: SpecSet<Handle> {
    if arena.needs_only(enough, piece, visit, keepable) {
      is_enough(enough, graph, piece.selection, matches, SpecSet.of(kept.keys()))
    }
  }

  prove arena.needs_only(SpecSet.of(to_add), piece, visit, keepable)
}

proof fn keeps_just<T: Owned + Copy>(
  arena: Arena<T>,
  piece: Piece<T>,
  visit: pure fn(edit T, edit Links),
  graph: Graph,
  by_key: Map<Handle, Handle>,
  keepable: Set<Handle>,
  to_add: [Handle],
  kept: [Handle],
) {
  spec allowed = arena.keepable(piece, visit, true)

  require piece.has_graph(graph, visit) and arena.has_key_matches(by_key, piece.keys)
  require every handle: Handle { keepable.has(handle) == allowed.has(handle) }
  require is_least_enough(to_add, graph, piece.selection, by_key, SpecSet.of(keepable.keys()))
  require every target: Handle {
    kept.has(target)
      == (keepable.has(target)
        and any holder in to_add { graph[holder].has(Link { role: :shared, target }) })
  }

  claim every handle: Handle {
    kept.has(handle) == arena.would_keep(handle, piece, visit, allowed)
  }

  claim every handle, existing in by_key {
    if allowed.has(existing) { arena.would_add(handle, piece, visit, allowed) }
  }

  adds_just_if_kept(arena, piece, visit, allowed, graph, by_key, keepable, to_add)
  keeping_more_adds_less(arena, piece, visit, allowed, arena.very_values(piece))
}

proof fn merges_just<T: Owned + Copy>(
  arena: Arena<T>,
  piece: Piece<T>,
  visit: pure fn(edit T, edit Links),
  graph: Graph,
  by_key: Map<Handle, Handle>,
  here: Set<Handle>,
  to_add: [Handle],
  taken: Set<Handle>,
) {
  require piece.has_graph(graph, visit) and arena.has_key_matches(by_key, piece.keys)
  require every handle: Handle { here.has(handle) == arena.very_values(piece).has(handle) }
  require is_least_enough(to_add, graph, piece.selection, by_key, SpecSet.of(here.keys()))
  require every reused: Handle {
    taken.has(reused)
      == any handle, existing in by_key { existing == reused and not to_add.has(handle) }
  }

  claim every handle: Handle { taken.has(handle) == arena.would_merge(handle, piece, visit) }

  adds_just_if_kept(arena, piece, visit, arena.very_values(piece), graph, by_key, here, to_add)
}

proof fn keeps_shared_values<T: Owned + Copy>(
  arena: Arena<T>,
  piece: Piece<T>,
  visit: pure fn(edit T, edit Links),
  keep_sharing: Bool,
  graph: Graph,
  matches: Map<Handle, Handle>,
  to_add: [Handle],
  planted: Planted,
) {
  spec keepable = arena.keepable(piece, visit, keep_sharing)

  require piece.has_graph(graph, visit) and every holder in to_add { graph.has(holder) }
  require every handle: Handle {
    to_add.has(handle) == arena.would_add(handle, piece, visit, keepable)
  }

  require every handle: Handle {
    if arena.would_keep(handle, piece, visit, keepable) { matches.get(handle) == handle }
  }

  require every target in to_add {
    if matches.has(target) {
      any owner in to_add { graph[owner].has(Link { role: :owned, target }) }
    }
  }

  require every handle in to_add { planted.handles.has(handle) }
  require every handle, new in planted.handles { planted.added.has(new) == to_add.has(handle) }
  require every handle: Handle {
    to_add.has(handle) or planted.handles.get(handle) == matches.get(handle)
  }

  claim if keep_sharing { arena.has_kept_sharing(planted, piece, visit) }
  claim every target: Handle {
    if arena.would_keep(target, piece, visit, keepable) {
      planted.has_added_holder(Link { role: :shared, target }, piece, visit)
    }
  }

  prove every link: Link {
    planted.has_added_holder(link, piece, visit) == any holder in to_add { graph[holder].has(link) }
  }

  prove every target: Handle {
    arena.would_keep(target, piece, visit, keepable)
      == (keepable.has(target)
        and planted.has_added_holder(Link { role: :shared, target }, piece, visit))
  }
}

proof fn keeping_more_adds_less<T: Owned + Copy>(
  arena: Arena<T>,
  piece: Piece<T>,
  visit: pure fn(edit T, edit Links),
  fewer: SpecSet<Handle>,
  more: SpecSet<Handle>,
) {
  require more.has_all(fewer)
  require every _, value in piece.values { links_of(value, visit) returns _ }
  claim every handle: Handle {
    if arena.would_add(handle, piece, visit, more) { arena.would_add(handle, piece, visit, fewer) }
  }
}

proof fn has_no_strays<T: Owned + Copy>(
  arena: Arena<T>,
  selection: [Handle],
  planted: Planted,
  visit: pure fn(edit T, edit Links),
  graph: Graph,
  matches: Map<Handle, Handle>,
  to_add: [Handle],
) {
  require is_least_enough(to_add, graph, selection, matches, SpecSet())
  require every handle in to_add { planted.handles.has(handle) }
  require planted.added.size == to_add.size
    and every at, handle in to_add { planted.added[at] == planted.handles[handle] }
  require every holder in to_add {
    arena.values.get(planted.handles[holder]) is some(value)
      and links_of(value, visit) returns _
      and keeps_inner_links(graph[holder], links_of(value, visit), planted.handles)
  }

  claim every reached: SpecSet<Handle> {
    if arena.holds_together(reached, selection, planted, visit) {
      every new in planted.added { reached.has(new) }
    }
  } by {
    spec enough = SpecSet.of(to_add.filter(handle => reached.has(planted.handles[handle])))
    prove every handle in to_add { planted.added.has(planted.handles[handle]) }
    prove every handle: Handle {
      enough.has(handle) == (to_add.has(handle) and reached.has(planted.handles[handle]))
    }

    prove is_enough(enough, graph, selection, matches, SpecSet())
  }
}

// Whether each link to a value in the table now leads to that value's entry.
spec fn keeps_inner_links(before: [Link], after: [Link], table: Map<Handle, Handle>) -> Bool {
  opaque
  every link in before {
    if table.get(link.target) is some(target) { after.has(Link { role: link.role, target }) }
  }
}
