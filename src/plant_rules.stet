// The terms of `plant`'s claims. They speak only of what a caller passes in and gets back, and use
// none of the code that does the planting, so that one slip can't change both.
part of arenas

// Whether a planted value has the links that it should, given those of its original: each keeps its
// role and leads to its new end, only an optional socket's may be dropped, and there are no others.
spec fn Piece.translates(
  self,
  before: [Link],
  after: [Link],
  table: Map<Handle, Handle>,
  connections: Map<Text, Handle>,
) -> Bool {
  opaque
  (every link in before {
    if @new_end(link, table, connections) is some(target) {
      after.has(Link { role: link.role, target })
    } else {
      link.role is :optional(_) and @socket_for(link) is not none
    }
  })
    and every new in after {
      any link in before {
        link.role == new.role and @new_end(link, table, connections) == new.target
      }
    }
}

// Where a link should lead once it's planted: to the table's entry for a value of the piece, and
// otherwise to the connection of the link's own socket.
spec fn Piece.new_end(
  self,
  link: Link,
  table: Map<Handle, Handle>,
  connections: Map<Text, Handle>,
) -> Handle? {
  if @values.has(link.target) {
    table.get(link.target)
  } else {
    connections.get(try @socket_for(link))
  }
}

// Returns the name of the one socket that has this link's label and target.
spec fn Piece.socket_for(self, link: Link) -> Text? {
  claim every name, socket in @sockets { (result == name) == socket.stands_for(link) }
  claim if result is some(name) { @sockets.has(name) }

  @sockets.entry_list().first_where(entry => entry.value.stands_for(link))?.key
}
