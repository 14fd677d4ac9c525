// Shows that the steps of a planting, taken together, keep its rules.
part of arenas

proof fn stored_as_planned<T: Owned>(
  before: Arena<T>,
  after: Arena<T>,
  stamp: u64,
  values: [T],
  plan: Plan,
  keys: Keys,
  planted: Planted,
) {
  require planted.follows(plan) and before.gives_out_next(planted.added, stamp)
  require values.size == plan.to_add.size
    and after.has_inserted(values, before, stamp, plan.to_add, keys)
  claim after.has_gained_just(planted, before)
  claim every at, holder in plan.to_add {
    after.has(planted.handles[holder])
      and identical(after.values[planted.handles[holder]], values[at])
      and after.key_of(planted.handles[holder]) == before.free_key(keys.key_of(holder))
  }
}

proof fn table_keeps_rules<T: Owned + Copy>(
  before: Arena<T>,
  after: Arena<T>,
  piece: Piece<T>,
  visit: pure fn(edit T, edit Links),
  keep_sharing: Bool,
  graph: Graph,
  plan: Plan,
  planted: Planted,
) {
  spec keepable = before.keepable(piece, visit, keep_sharing)

  require piece.has_graph(graph, visit) and plan.fits(graph, piece.selection, piece.sockets)
  require before.has_right_matches(plan.matches, piece, visit, keepable)
  require every handle: Handle {
    plan.to_add.has(handle) == before.would_add(handle, piece, visit, keepable)
  }

  require planted.follows(plan) and after.has_gained_just(planted, before)
  require every holder in plan.to_add {
    after.key_of(planted.handles[holder]) == before.free_key(piece.keys.key_of(holder))
  }

  claim after.has_sound_table(planted.handles, piece.selection)
  claim after.accounts_for_entries(planted, before, piece, visit, keep_sharing)
  claim before.has_reused_by_key(planted, piece, visit)
  claim if keep_sharing { before.has_kept_sharing(planted, piece, visit) }
  claim before.has_added_just(planted, piece, visit, keepable)

  prove every owner in plan.to_add {
    planted.handles.get(owner) is some(new)
      and planted.added.has(new)
      and links_of(piece.values[owner], visit) returns _
      and links_of(piece.values[owner], visit) == graph[owner]
  }

  keeps_shared_values(before, piece, visit, keep_sharing, graph, plan.matches, plan.to_add, planted)
}

proof fn values_keep_rules<T: Owned + Copy>(
  before: Arena<T>,
  after: Arena<T>,
  piece: Piece<T>,
  visit: pure fn(edit T, edit Links),
  connections: Map<Text, Handle>,
  graph: Graph,
  plan: Plan,
  planted: Planted,
  values: [T],
) {
  spec planting = Planting.of(before, piece, plan.left_behind, connections, planted)

  require piece.has_graph(graph, visit) and plan.fits(graph, piece.selection, piece.sockets)
  require planted.follows(plan) and after.has_gained_just(planted, before)
  require planting.has_values(values, graph, plan, planted, visit)
  require every at, holder in plan.to_add {
    after.has(planted.handles[holder])
      and identical(after.values[planted.handles[holder]], values[at])
  }

  claim after.has_translations(planting, planted.added, visit)
  claim after.has_sound_additions(before, visit) and after.has_own_parts(planted.added, visit)
  claim after.has_no_strays(planted, piece.selection, visit)

  prove every at, new in planted.added {
    planted.handles.get(plan.to_add[at]) == new
      and after.has(new)
      and identical(after.values[new], values[at])
  }

  adds_no_strays(after, piece.selection, planted, visit, graph, plan.matches, plan.to_add)
}

proof fn keeps_shared_values<T: Owned + Copy>(
  arena: Arena<T>,
  piece: Piece<T>,
  visit: pure fn(edit T, edit Links),
  keep_sharing: Bool,
  graph: Graph,
  matches: Map<Handle, Handle>,
  to_add: [Handle],
  planted: Planted,
) {
  spec keepable = arena.keepable(piece, visit, keep_sharing)

  require piece.has_graph(graph, visit) and every holder in to_add { graph.has(holder) }
  require every handle: Handle {
    to_add.has(handle) == arena.would_add(handle, piece, visit, keepable)
  }

  require every handle: Handle {
    if arena.would_keep(handle, piece, visit, keepable) { matches.get(handle) == handle }
  }

  require every target in to_add {
    if matches.has(target) {
      any owner in to_add { graph[owner].has(Link { role: :owned, target }) }
    }
  }

  require every handle in to_add { planted.handles.has(handle) }
  require every handle, new in planted.handles { planted.added.has(new) == to_add.has(handle) }
  require every handle: Handle {
    to_add.has(handle) or planted.handles.get(handle) == matches.get(handle)
  }

  claim if keep_sharing { arena.has_kept_sharing(planted, piece, visit) }
  claim every target: Handle {
    if arena.would_keep(target, piece, visit, keepable) {
      planted.has_added_holder(Link { role: :shared, target }, piece, visit)
    }
  }

  prove every link: Link {
    planted.has_added_holder(link, piece, visit) == any holder in to_add { graph[holder].has(link) }
  }

  prove every target: Handle {
    arena.would_keep(target, piece, visit, keepable)
      == (keepable.has(target)
        and planted.has_added_holder(Link { role: :shared, target }, piece, visit))
  }
}

proof fn adds_no_strays<T: Owned + Copy>(
  arena: Arena<T>,
  selection: [Handle],
  planted: Planted,
  visit: pure fn(edit T, edit Links),
  graph: Graph,
  matches: Map<Handle, Handle>,
  to_add: [Handle],
) {
  require is_least_enough(to_add, graph, selection, matches, SpecSet())
  require every handle in to_add { planted.handles.has(handle) }
  require planted.added.size == to_add.size
    and every at, handle in to_add { planted.added[at] == planted.handles[handle] }
  require every holder in to_add {
    arena.values.get(planted.handles[holder]) is some(value)
      and links_of(value, visit) returns _
      and keeps_inner_links(graph[holder], links_of(value, visit), planted.handles)
  }

  claim every reached: SpecSet<Handle> {
    if arena.holds_together(reached, selection, planted, visit) {
      every new in planted.added { reached.has(new) }
    }
  } by {
    spec enough = SpecSet.of(to_add.filter(handle => reached.has(planted.handles[handle])))
    prove every handle in to_add { planted.added.has(planted.handles[handle]) }
    prove every handle: Handle {
      enough.has(handle) == (to_add.has(handle) and reached.has(planted.handles[handle]))
    }

    prove every holder in to_add {
      every link in graph[holder] {
        if enough.has(holder) and link.role is :owned | :shared and to_add.has(link.target) {
          enough.has(link.target)
        }
      }
    } by {
      spec new_link = Link { role: link.role, target: planted.handles[link.target] }
      prove links_of(arena.values[planted.handles[holder]], visit).has(new_link)
    }

    prove is_enough(enough, graph, selection, matches, SpecSet())
  }
}
