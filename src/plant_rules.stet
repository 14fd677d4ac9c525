// The terms of `plant`'s claims. They work out where a link should lead from what a planting was
// given and its table alone. Keep them apart from `Wiring.route`, or one slip could change both.
part of arenas

internal spec data Planting<T: Owned> {
  // The arena as it was before.
  destination: Arena<T>,
  piece: Piece<T>,
  left_behind: Map<Text, Socket>,
  connections: Map<Text, Handle>,
  table: Map<Handle, Handle>,
}

internal spec fn Planting.of(
  destination: Arena<T>,
  piece: Piece<T>,
  left_behind: Map<Text, Socket>,
  connections: Map<Text, Handle>,
  planted: Planted,
) -> Planting<T> {
  Planting { destination, piece, left_behind, connections, table: planted.handles }
}

// Whether a planted value has the links that it should, given those of its original: each keeps its
// role and leads to its new end, only an optional socket's may be dropped, and there are no others.
spec fn Planting.translates(self, before: [Link], after: [Link]) -> Bool {
  opaque
  (every link in before {
    if @new_end(link) is some(target) {
      after.has(Link { role: link.role, target })
    } else {
      link.role is :optional(_) and @has_socket_for(link)
    }
  })
    and every new in after {
      any link in before { link.role == new.role and @new_end(link) == new.target }
    }
}

// Where a link should lead once it's planted: to the table's entry if there is one, and otherwise
// to the connection of the link's own socket. Failing that, a link to a value that's left behind
// stays as it is if the destination has that value.
spec fn Planting.new_end(self, link: Link) -> Handle? {
  if not @piece.values.has(link.target) {
    return @connections.get(try socket_for(link, @piece.sockets))
  }

  if @table.get(link.target) is some(new) { return new }
  if @connections.get(try socket_for(link, @left_behind)) is some(connection) { return connection }
  if @destination.has(link.target) { link.target } else { none }
}

spec fn Planting.has_socket_for(self, link: Link) -> Bool {
  sockets = if @piece.values.has(link.target) { @left_behind } else { @piece.sockets }
  socket_for(link, sockets) is not none
}

// Returns the name of the one socket that has this link's label and target.
spec fn socket_for(link: Link, sockets: Map<Text, Socket>) -> Text? {
  claim if have_distinct_origins(sockets) {
    every name, socket in sockets { (result == name) == socket.stands_for(link) }
  }

  claim if result is some(name) {
    sockets.get(name) is some(socket) and socket.stands_for(link)
  }

  sockets.entry_list().first_where(entry => entry.value.stands_for(link))?.key
}

// Whether `added` lists exactly what the arena has gained, once each, under handles that are new
// and are in the table.
spec fn Arena.has_gained_just(self, planted: Planted, before: Arena<T>) -> Bool {
  (every handle: Handle {
    @has(handle) == (before.has(handle) or planted.added.has(handle))
  })
    and planted.added.all_distinct(handle => handle)
    and (every new in planted.added { not before.has_issued(new) })
    and every new in planted.added {
      any _, entry in planted.handles { entry == new }
    }
}

// Whether the table has the selection, leads only to this arena's values, and never merges two.
spec fn Arena.has_sound_table(self, table: Map<Handle, Handle>, selection: [Handle]) -> Bool {
  (every handle in selection { table.has(handle) })
    and (every _, new in table { @has(new) })
    and is_one_to_one(table)
}

// Whether each entry of the table is for a value of the piece. It was either added, with its key
// unless that was taken, or is the value that already had its key. Failing such a key, and only if
// I keep sharing, it may be that very value, if it isn't selected and an added value shares it.
spec fn Arena.accounts_for_entries<T: Owned + Copy>(
  self,
  planted: Planted,
  before: Arena<T>,
  piece: Piece<T>,
  visit: pure fn(edit T, edit Links),
  keep_sharing: Bool,
) -> Bool {
  every handle, new in planted.handles {
    piece.values.has(handle)
      and if planted.added.has(new) {
        @key_of(new) == before.free_key(piece.keys.key_of(handle))
      } else if before.has_match(piece, handle) {
        piece.keys.key_of(handle) is some(key) and before.find(key) == new
      } else {
        keep_sharing
          and new == handle
          and before.has(handle)
          and not piece.selection.has(handle)
          and planted.has_added_holder(Link { role: :shared, target: handle }, piece, visit)
      }
  }
}

// Whether each value whose key is here was reused, unless an added value owns it.
spec fn Arena.has_reused_by_key<T: Owned + Copy>(
  self,
  planted: Planted,
  piece: Piece<T>,
  visit: pure fn(edit T, edit Links),
) -> Bool {
  every handle, key in piece.keys.by_handle {
    if @find(key) is some(existing) {
      planted.handles.get(handle) == existing or any owner, new in planted.handles {
        planted.added.has(new)
          and links_of(piece.values[owner], visit).has(Link { role: :owned, target: handle })
      }
    }
  }
}

spec fn Arena.has_added_just<T: Owned + Copy>(
  self,
  planted: Planted,
  piece: Piece<T>,
  visit: pure fn(edit T, edit Links),
  keepable: SpecSet<Handle>,
) -> Bool {
  every handle: Handle {
    (planted.handles.get(handle) is some(new) and planted.added.has(new))
      == @would_add(handle, piece, visit, keepable)
  }
}

// Whether the added values that were selected lead to all the others, by what they own and share.
spec fn Arena.has_no_strays<T: Owned + Copy>(
  self,
  planted: Planted,
  selection: [Handle],
  visit: pure fn(edit T, edit Links),
) -> Bool {
  every reached: SpecSet<Handle> {
    if @holds_together(reached, selection, planted, visit) {
      every new in planted.added { reached.has(new) }
    }
  }
}

// Whether each added value has its original's links at their new ends, and is otherwise a copy.
spec fn Arena.has_translations<T: Owned + Copy>(
  self,
  planting: Planting<T>,
  added: [Handle],
  visit: pure fn(edit T, edit Links),
) -> Bool {
  every handle, new in planting.table {
    if added.has(new) {
      original = planting.piece.values[handle]
      planting.translates(links_of(original, visit), links_of(@values[new], visit))
        and planting.is_rewired(original, @values[new], visit)
    }
  }
}

// Whether each handle in a value that wasn't here before finds a value here.
spec fn Arena.has_sound_additions<T: Owned + Copy>(
  self,
  before: Arena<T>,
  visit: pure fn(edit T, edit Links),
) -> Bool {
  every handle, value in @values {
    before.has(handle) or every link in links_of(value, visit) { @has(link.target) }
  }
}

// Whether the added values' parts are added too, so that cutting what was pasted can't take
// anything that was here before.
spec fn Arena.has_own_parts<T: Owned + Copy>(
  self,
  added: [Handle],
  visit: pure fn(edit T, edit Links),
) -> Bool {
  every new in added {
    every link in links_of(@values[new], visit) {
      if link.role is :owned { added.has(link.target) }
    }
  }
}

// The piece's values that are here themselves, and are neither selected nor matched by a key.
spec fn Arena.very_values(self, piece: Piece<T>) -> SpecSet<Handle> {
  SpecSet.of(piece.values.keys()).filter(handle => {
    @has(handle) and not piece.selection.has(handle) and not @has_match(piece, handle)
  })
}

// The values that a planting with this choice reuses as themselves, if an added value shares them
// and none owns them. They're all of the very values, but for those that would merge with another.
spec fn Arena.keepable<T: Owned + Copy>(
  self,
  piece: Piece<T>,
  visit: pure fn(edit T, edit Links),
  keep_sharing: Bool,
) -> SpecSet<Handle> {
  @very_values(piece).filter(handle => keep_sharing and not @would_merge(handle, piece, visit))
}

// Whether a value of the piece would be reused as this one for its key, if all the very values were
// kept.
spec fn Arena.would_merge<T: Owned + Copy>(
  self,
  handle: Handle,
  piece: Piece<T>,
  visit: pure fn(edit T, edit Links),
) -> Bool {
  opaque
  any other, key in piece.keys.by_handle {
    @find(key) == handle and not @would_add(other, piece, visit, @very_values(piece))
  }
}

// Whether the value is one of the keepable ones, and an added value shares it.
spec fn Arena.would_keep<T: Owned + Copy>(
  self,
  handle: Handle,
  piece: Piece<T>,
  visit: pure fn(edit T, edit Links),
  keepable: SpecSet<Handle>,
) -> Bool {
  opaque
  keepable.has(handle) and any holder, value in piece.values {
    @would_add(holder, piece, visit, keepable)
      and links_of(value, visit).has(Link { role: :shared, target: handle })
  }
}

// Whether a planting here needs this value of the piece, even if it can reuse the keepable ones.
spec fn Arena.would_add<T: Owned + Copy>(
  self,
  handle: Handle,
  piece: Piece<T>,
  visit: pure fn(edit T, edit Links),
  keepable: SpecSet<Handle>,
) -> Bool {
  opaque
  every handles: SpecSet<Handle> {
    if @needs_only(handles, piece, visit, keepable) { handles.has(handle) }
  }
}

spec fn Arena.would_leave<T: Owned + Copy>(
  self,
  handle: Handle,
  piece: Piece<T>,
  visit: pure fn(edit T, edit Links),
  keepable: SpecSet<Handle>,
) -> Bool {
  piece.values.has(handle)
    and not @would_add(handle, piece, visit, keepable)
    and not @has_match(piece, handle)
    and not @would_keep(handle, piece, visit, keepable)
}

// Whether planting these values of a piece would be enough here: they include each that's selected
// or that one of them owns or shares, unless it can be reused. A part can't be.
spec fn Arena.needs_only<T: Owned + Copy>(
  self,
  handles: SpecSet<Handle>,
  piece: Piece<T>,
  visit: pure fn(edit T, edit Links),
  keepable: SpecSet<Handle>,
) -> Bool {
  (every handle in piece.selection { handles.has(handle) or @has_match(piece, handle) })
    and every holder, value in piece.values {
      if handles.has(holder) and links_of(value, visit) returns links {
        every link in links {
          if piece.values.has(link.target) and link.role is :owned | :shared {
            handles.has(link.target)
              or (link.role is :shared
                and (@has_match(piece, link.target) or keepable.has(link.target)))
          }
        }
      }
    }
}

// Whether these handles include each added value that was selected, and each added value that one
// of them owns or shares.
spec fn Arena.holds_together<T: Owned + Copy>(
  self,
  handles: SpecSet<Handle>,
  selection: [Handle],
  planted: Planted,
  visit: pure fn(edit T, edit Links),
) -> Bool {
  (every handle in selection {
    if planted.handles.get(handle) is some(new) and planted.added.has(new) { handles.has(new) }
  })
    and every holder in planted.added {
      if handles.has(holder)
          and @values.get(holder) is some(value)
          and links_of(value, visit) returns links {
        every link in links {
          if link.role is :owned | :shared and planted.added.has(link.target) {
            handles.has(link.target)
          }
        }
      }
    }
}

// Whether the table leads each very value that an added one shares to itself, unless an added value
// owns it or it would merge with another.
spec fn Arena.has_kept_sharing<T: Owned + Copy>(
  self,
  planted: Planted,
  piece: Piece<T>,
  visit: pure fn(edit T, edit Links),
) -> Bool {
  opaque
  every target: Handle {
    if @very_values(piece).has(target)
        and planted.has_added_holder(Link { role: :shared, target }, piece, visit) {
      planted.handles.get(target) == target
        or planted.has_added_holder(Link { role: :owned, target }, piece, visit)
        or @would_merge(target, piece, visit)
    }
  }
}

// Whether a value that was added had this link in the piece.
spec fn Planted.has_added_holder<T: Owned + Copy>(
  self,
  link: Link,
  piece: Piece<T>,
  visit: pure fn(edit T, edit Links),
) -> Bool {
  opaque
  any holder, value in piece.values {
    @handles.get(holder) is some(new) and @added.has(new) and links_of(value, visit).has(link)
  }
}

spec fn is_one_to_one(handles: Map<Handle, Handle>) -> Bool {
  every a, new_a in handles {
    every b, new_b in handles { a == b or new_a != new_b }
  }
}

spec fn Arena.has_match(self, piece: Piece<T>, handle: Handle) -> Bool {
  piece.keys.key_of(handle) is some(key) and @find(key) is not none
}

// Returns the key, unless a value here has it.
spec fn Arena.free_key(self, key: Str?) -> Str? {
  if key is some(wanted) and @find(wanted) is none { key } else { none }
}

// Whether what the error says is true.
internal spec fn Arena.justifies_refusal<T: Owned + Copy>(
  self,
  error: PlantError,
  piece: Piece<T>,
  visit: pure fn(edit T, edit Links),
  left_behind: Map<Text, Socket>,
  connections: Map<Text, Handle>,
) -> Bool {
  if error is :untranslated(reference) {
    piece.values.has(reference.holder)
      and (not piece.is_whole(visit)
        or any wiring: Frozen<Wiring> { disobeys(piece.values[reference.holder], wiring, visit) })
  } else {
    @is_misconnected(error, piece.sockets, left_behind, connections)
  }
}

spec fn Arena.is_misconnected(
  self,
  error: PlantError,
  sockets: Map<Text, Socket>,
  left_behind: Map<Text, Socket>,
  connections: Map<Text, Handle>,
) -> Bool {
  match error {
    :unconnected(names) => not names.is_empty() and every name: Text {
      names.has(name)
        == (@needs_connection(name, sockets, left_behind) and not connections.has(name))
    }
    :unknown_socket(name) =>
      connections.has(name) and not sockets.has(name) and not left_behind.has(name)
    :bad_connection(name) => connections.get(name) is some(handle) and not @has(handle)
    :untranslated(_) => false
  }
}

spec fn Arena.needs_connection(
  self,
  name: Text,
  sockets: Map<Text, Socket>,
  left_behind: Map<Text, Socket>,
) -> Bool {
  (sockets.get(name) is some(own) and own.is_required)
    or (left_behind.get(name) is some(socket) and socket.is_required and not @has(socket.origin))
}

// Whether each socket that needs a connection has one, and each connection is for a socket and
// leads to a value here.
internal spec fn Arena.is_well_connected(
  self,
  sockets: Map<Text, Socket>,
  left_behind: Map<Text, Socket>,
  connections: Map<Text, Handle>,
) -> Bool {
  (every name, socket in sockets { connections.has(name) or not socket.is_required })
    and (every name, socket in left_behind {
      connections.has(name) or not socket.is_required or @has(socket.origin)
    })
    and every name, handle in connections {
      (sockets.has(name) or left_behind.has(name)) and @has(handle)
    }
}
