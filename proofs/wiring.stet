// Shows that a Wiring sends each link where the rules of planting say that it should go.
part of arenas

proof fn translations_agree<T: Owned>(
  piece: Piece<T>,
  wiring: Wiring,
  connections: Map<Text, Handle>,
  before: [Link],
  after: [Link],
) {
  require wiring.connects(piece.sockets, connections) and wiring.translates(before, after)
  require every link in before {
    wiring.handles.has(link.target) == piece.values.has(link.target)
  }

  claim piece.translates(before, after, wiring.handles, connections)
  claim piece.is_wired_by(wiring, before, wiring.handles, connections)

  prove every link in before { routes_rightly(piece, wiring, connections, link) }
}

proof fn parts_are_added(wiring: Wiring, before: [Link], after: [Link], added: [Handle]) {
  require wiring.translates(before, after)
  require every link in before {
    if link.role is :owned and wiring.handles.get(link.target) is some(new) { added.has(new) }
  }

  claim every link in after {
    if link.role is :owned { added.has(link.target) }
  }
}
