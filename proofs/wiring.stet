// Shows that a Wiring sends each link where the rules of planting say that it should go.
part of arenas

proof fn translations_agree<T: Owned>(
  planting: Planting<T>,
  wiring: Wiring,
  before: [Link],
  after: [Link],
) {
  spec piece = planting.piece

  require identical(wiring.handles, planting.table) and wiring.translates(before, after)
  require wiring.connects(
    planting.destination, piece.sockets, planting.left_behind, planting.connections,
  )
  require every handle, _ in planting.table { piece.values.has(handle) }
  require have_distinct_origins(planting.left_behind)
  require every _, socket in planting.left_behind { piece.values.has(socket.origin) }

  claim planting.translates(before, after) and planting.is_wired_by(wiring, before)
  claim keeps_inner_links(before, after, planting.table)

  prove every link in before { planting.is_routed_by(wiring, link) }
}

proof fn parts_are_added(wiring: Wiring, before: [Link], after: [Link], added: [Handle]) {
  require wiring.translates(before, after)
  require every link in before {
    if link.role is :owned and wiring.handles.get(link.target) is some(new) { added.has(new) }
  }

  claim every link in after {
    if link.role is :owned { added.has(link.target) }
  }
}

proof fn served_link_is_routed<T: Owned>(planting: Planting<T>, wiring: Wiring, link: Link) {
  spec arena = planting.destination
  spec sockets = planting.piece.sockets

  require wiring.connects(arena, sockets, planting.left_behind, planting.connections)
  require arena.is_well_connected(sockets, planting.left_behind, planting.connections)
  require wiring.handles.has(link.target)
    or (any _, socket in sockets { socket.serves(link) })
    or any _, socket in planting.left_behind { socket.serves(link) }

  claim wiring.can_route(link)
}
