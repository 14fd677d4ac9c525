// Shows that a plan adds just what the rules of planting call for, and no strays.
part of arenas

proof fn adds_just<T: Owned + Copy>(
  arena: Arena<T>,
  piece: Piece<T>,
  visit: pure fn(edit T, edit Links),
  graph: Graph,
  matches: Map<Handle, Handle>,
  fresh: [Handle],
) {
  require every handle: Handle { graph.has(handle) == piece.values.has(handle) }
  require every handle, value in piece.values {
    links_of(value, visit) returns _ and graph[handle] == links_of(value, visit)
  }

  require every handle: Handle { matches.has(handle) == arena.has_match(piece, handle) }
  require is_least_enough(fresh, graph, piece.selection, matches)
  claim every handle: Handle { fresh.has(handle) == arena.would_add(handle, piece, visit) }

  prove every enough: SpecSet<Handle> {
    if arena.needs_only(enough, piece, visit) { is_enough(enough, graph, piece.selection, matches) }
  }

  prove arena.needs_only(SpecSet.of(fresh), piece, visit)
}

proof fn has_no_strays<T: Owned + Copy>(
  arena: Arena<T>,
  selection: [Handle],
  planted: Planted,
  visit: pure fn(edit T, edit Links),
  graph: Graph,
  matches: Map<Handle, Handle>,
  fresh: [Handle],
) {
  require is_least_enough(fresh, graph, selection, matches)
  require every handle in fresh { planted.handles.has(handle) }
  require planted.added.size == fresh.size
    and every at, handle in fresh { planted.added[at] == planted.handles[handle] }
  require every holder in fresh {
    arena.values.get(planted.handles[holder]) is some(value)
      and links_of(value, visit) returns _
      and keeps_inner_links(graph[holder], links_of(value, visit), planted.handles)
  }

  claim every reached: SpecSet<Handle> {
    if arena.holds_together(reached, selection, planted, visit) {
      every new in planted.added { reached.has(new) }
    }
  } by {
    spec enough = SpecSet.of(fresh.filter(handle => reached.has(planted.handles[handle])))
    prove every handle in fresh { planted.added.has(planted.handles[handle]) }
    prove every handle: Handle {
      enough.has(handle) == (fresh.has(handle) and reached.has(planted.handles[handle]))
    }

    prove is_enough(enough, graph, selection, matches)
  }
}

// Whether each link to a value in the table now leads to that value's entry.
spec fn keeps_inner_links(before: [Link], after: [Link], table: Map<Handle, Handle>) -> Bool {
  opaque
  every link in before {
    if table.get(link.target) is some(target) { after.has(Link { role: link.role, target }) }
  }
}
