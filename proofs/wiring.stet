// Shows that a Wiring sends each link where the rules of planting say that it should go.
part of arenas

proof fn whole_piece_is_routed<T: Owned + Copy>(
  planting: Planting<T>,
  wiring: Wiring,
  graph: Graph,
  plan: Plan,
  planted: Planted,
  visit: pure fn(edit T, edit Links),
) {
  spec piece = planting.piece

  require piece.has_graph(graph, visit) and planting.is_ready(graph, plan, planted)
  require identical(wiring.handles, planting.table)
  require wiring.connects(
    planting.destination, piece.sockets, planting.left_behind, planting.connections,
  )

  claim every holder in plan.to_add {
    every link in graph[holder] {
      if piece.is_whole(visit) { wiring.can_route(link) }
    }
  } by {
    served_link_is_routed(planting, wiring, link)
  }
}

proof fn values_are_translated<T: Owned + Copy>(
  planting: Planting<T>,
  wiring: Frozen<Wiring>,
  graph: Graph,
  plan: Plan,
  planted: Planted,
  values: [T],
  visit: pure fn(edit T, edit Links),
) {
  spec piece = planting.piece
  spec arena = planting.destination

  require piece.has_graph(graph, visit) and planting.is_ready(graph, plan, planted)
  require identical(wiring.handles, planting.table)
  require wiring.connects(arena, piece.sockets, planting.left_behind, planting.connections)
  require every _, connection in wiring.sockets {
    if connection is some(target) { arena.has(target) }
  }

  require values.size == plan.to_add.size and every at, holder in plan.to_add {
    links_of(values[at], visit) returns _
      and wiring.translates(graph[holder], links_of(values[at], visit))
      and (every link in links_of(values[at], visit) { wiring.leads_to(link.target) })
      and rewired(piece.values[holder], wiring, visit) returns _
      and identical(values[at], rewired(piece.values[holder], wiring, visit))
  }

  claim planting.has_values(values, graph, plan, planted, visit)

  prove every at, holder in plan.to_add {
    planting.translates(graph[holder], links_of(values[at], visit))
      and planting.is_rewired(piece.values[holder], values[at], visit)
      and keeps_inner_links(graph[holder], links_of(values[at], visit), planting.table)
  } by {
    translations_agree(planting, wiring, graph[holder], links_of(values[at], visit))
  }
}

proof fn translations_agree<T: Owned>(
  planting: Planting<T>,
  wiring: Wiring,
  before: [Link],
  after: [Link],
) {
  spec piece = planting.piece

  require identical(wiring.handles, planting.table) and wiring.translates(before, after)
  require wiring.connects(
    planting.destination, piece.sockets, planting.left_behind, planting.connections,
  )
  require every handle, _ in planting.table { piece.values.has(handle) }
  require have_distinct_origins(planting.left_behind)
  require every _, socket in planting.left_behind { piece.values.has(socket.origin) }

  claim planting.translates(before, after) and planting.is_wired_by(wiring, before)
  claim keeps_inner_links(before, after, planting.table)

  prove every link in before { planting.is_routed_by(wiring, link) }
}

proof fn served_link_is_routed<T: Owned>(planting: Planting<T>, wiring: Wiring, link: Link) {
  spec arena = planting.destination
  spec sockets = planting.piece.sockets

  require wiring.connects(arena, sockets, planting.left_behind, planting.connections)
  require arena.is_well_connected(sockets, planting.left_behind, planting.connections)
  require wiring.handles.has(link.target)
    or (any _, socket in sockets { socket.serves(link) })
    or any _, socket in planting.left_behind { socket.serves(link) }

  claim wiring.can_route(link)
}
