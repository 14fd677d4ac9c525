// The terms of `plant`'s claims. They work out where a link should lead from the piece, the table
// and the connections alone. Keep them apart from `Wiring.route`, or one slip could change both.
part of arenas

// Whether a planted value has the links that it should, given those of its original: each keeps its
// role and leads to its new end, only an optional socket's may be dropped, and there are no others.
spec fn Piece.translates(
  self,
  before: [Link],
  after: [Link],
  table: Map<Handle, Handle>,
  connections: Map<Text, Handle>,
) -> Bool {
  opaque
  (every link in before {
    if @new_end(link, table, connections) is some(target) {
      after.has(Link { role: link.role, target })
    } else {
      link.role is :optional(_) and @socket_for(link) is not none
    }
  })
    and every new in after {
      any link in before {
        link.role == new.role and @new_end(link, table, connections) == new.target
      }
    }
}

// Where a link should lead once it's planted: to the table's entry for a value of the piece, and
// otherwise to the connection of the link's own socket.
spec fn Piece.new_end(
  self,
  link: Link,
  table: Map<Handle, Handle>,
  connections: Map<Text, Handle>,
) -> Handle? {
  if @values.has(link.target) {
    table.get(link.target)
  } else {
    connections.get(try @socket_for(link))
  }
}

// Returns the name of the one socket that has this link's label and target.
spec fn Piece.socket_for(self, link: Link) -> Text? {
  claim every name, socket in @sockets { (result == name) == socket.stands_for(link) }
  claim if result is some(name) { @sockets.has(name) }

  @sockets.entry_list().first_where(entry => entry.value.stands_for(link))?.key
}

// Whether planting these values of a piece would be enough here: they include each that's selected
// or that one of them links to, unless it can be reused. A part can't be.
spec fn Arena.needs_only<T: Owned + Copy>(
  self,
  handles: Set<Handle>,
  piece: Piece<T>,
  visit: pure fn(edit T, edit Links),
) -> Bool {
  (every handle in piece.selection { handles.has(handle) or @has_match(piece, handle) })
    and every holder, value in piece.values {
      if handles.has(holder) {
        every link in links_of(value, visit) {
          if piece.values.has(link.target) {
            handles.has(link.target) or (link.role is not :owned and @has_match(piece, link.target))
          }
        }
      }
    }
}

// Whether these handles include each added value that was selected, and each added value that one
// of them owns or shares.
spec fn Arena.holds_together<T: Owned + Copy>(
  self,
  handles: Set<Handle>,
  selection: [Handle],
  planted: Planted,
  visit: pure fn(edit T, edit Links),
) -> Bool {
  (every handle in selection {
    if planted.handles.get(handle) is some(new) and planted.added.has(new) { handles.has(new) }
  })
    and every holder in planted.added {
      if handles.has(holder) and @has(holder) {
        every link in links_of(@values[holder], visit) {
          if link.role is :owned | :shared and planted.added.has(link.target) {
            handles.has(link.target)
          }
        }
      }
    }
}

spec fn Arena.has_match(self, piece: Piece<T>, handle: Handle) -> Bool {
  piece.keys.key_of(handle) is some(key) and @find(key) is not none
}

// Returns the key, unless a value here has it.
spec fn Arena.free_key(self, key: Str?) -> Str? {
  if key is some(wanted) and @find(wanted) is none { key } else { none }
}

// Whether what the error says is true.
spec fn Arena.justifies_refusal<T: Owned + Copy>(
  self,
  error: PlantError,
  piece: Piece<T>,
  visit: pure fn(edit T, edit Links),
  connections: Map<Text, Handle>,
) -> Bool {
  if error is :untranslated(reference) {
    piece.values.has(reference.holder)
      and (not piece.is_whole(visit)
        or any wiring: Frozen<Wiring> { disobeys(piece.values[reference.holder], wiring, visit) })
  } else {
    @is_misconnected(error, piece.sockets, connections)
  }
}

spec fn Arena.is_misconnected(
  self,
  error: PlantError,
  sockets: Map<Text, Socket>,
  connections: Map<Text, Handle>,
) -> Bool {
  match error {
    :unconnected(names) => not names.is_empty() and every name: Text {
      names.has(name)
        == (sockets.get(name) is some(socket) and socket.is_required and not connections.has(name))
    }
    :unknown_socket(name) => connections.has(name) and not sockets.has(name)
    :bad_connection(name) => connections.get(name) is some(handle) and not @has(handle)
    :untranslated(_) => false
  }
}
