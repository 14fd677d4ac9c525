part of arenas

pub data Planted {
  // The table of old and new handles. It has the values that were added, all those whose keys were
  // already here, and any that `keep_sharing` reused. It lacks the rest, which were left behind.
  handles: Map<Handle, Handle>,
  // The values that the arena has gained. Removing them undoes the planting.
  added: List<Handle>,
}

pub Planted is Json, Bytes

pub Planted is Shown {
  fn text(self) -> Text { "{@added.size} added, {@handles.size - @added.size} reused" }
}

pub type PlantError =
  | unconnected(List<Text>)  // The names of all the required sockets that lack a value.
  | unknown_socket(Text)
  | bad_connection(Text)     // This socket's connection isn't a value in the destination.
  | untranslated(Reference)  // The piece is damaged, or the visitor doesn't fit it.

pub PlantError is Shown {
  fn text(self) -> Text {
    match self {
      :unconnected(names) => "these sockets have to be connected: {names.join(", ")}"
      :unknown_socket(name) => "the piece has no socket named \"{name}\""
      :bad_connection(name) => "the socket \"{name}\" is connected to something outside this arena"
      :untranslated(link) => "the handle from {link.holder} to {link.target} can't be translated"
    }
  }
}

// Adds a piece's values under new handles, or fails and changes nothing. `connections` gives a
// value of this arena for each socket, by the socket's name. It may also connect those that
// `left_behind` lists, which otherwise lead to their origins if those are here.
//
// With `keep_sharing`, a value that an added one shares needs no matching key to be reused, if this
// arena holds that very value and it isn't selected.
pub fn Arena.plant<T: Owned + Copy>(
  edit self,
  piece: Piece<T>,
  visit: pure fn(edit T, edit Links),
  connections: Map<Text, Handle> = Map(),
  keep_sharing: Bool = false,
) -> Planted fails PlantError uses Random {
  spec listed = (old self).left_behind(piece, visit, keep_sharing)
  spec keepable = (old self).keepable(piece, visit, keep_sharing)

  claim if fails { identical(self, old self) }
  claim if succeeds {
    (old self).is_well_connected(piece.sockets, listed, connections)
  }

  // It's refused only for a true reason.
  claim if fails PlantError(error) { @justifies_refusal(error, piece, visit, listed, connections) }

  // What was here stays as it was.
  claim every handle, _ in old @values { @agrees_on(handle, old self) }

  // `added` lists exactly what the arena has gained, once each, under handles that are new.
  claim if succeeds {
    every handle: Handle {
      @has(handle) == ((old self).has(handle) or result.added.has(handle))
    }
  }

  claim if succeeds { result.added.all_distinct(handle => handle) }
  claim if succeeds {
    every new in result.added { not (old self).has_issued(new) }
  }

  claim if succeeds {
    every new in result.added {
      any _, entry in result.handles { entry == new }
    }
  }

  // Each entry of the table is for a value of the piece. It was either added, with its key unless
  // that was taken, or is the value that already had its key. Failing such a key, and only if I
  // keep sharing, it may be that very value, if it isn't selected and an added value shares it.
  claim if succeeds {
    every handle, new in result.handles {
      piece.values.has(handle)
        and if result.added.has(new) {
          @key_of(new) == (old self).free_key(piece.keys.key_of(handle))
        } else if (old self).has_match(piece, handle) {
          piece.keys.key_of(handle) is some(key) and (old self).find(key) == new
        } else {
          keep_sharing
            and new == handle
            and (old self).has(handle)
            and not piece.selection.has(handle)
            and result.has_added_holder(Link { role: :shared, target: handle }, piece, visit)
        }
    }
  }

  // The table has the selection, leads only to this arena's values, and never merges two values.
  claim if succeeds {
    every handle in piece.selection { result.handles.has(handle) }
  }

  claim if succeeds {
    every _, new in result.handles { @has(new) }
  }

  claim if succeeds { is_one_to_one(result.handles) }

  // Sharing and loops are planted exactly, and each socket gets its own connection.
  claim if succeeds {
    planting = Planting.of(old self, piece, listed, connections, result)
    every handle, new in result.handles {
      if result.added.has(new) {
        planting.translates(links_of(piece.values[handle], visit), links_of(@values[new], visit))
      }
    }
  }

  // The rest of an added value is a copy of its original.
  claim if succeeds {
    planting = Planting.of(old self, piece, listed, connections, result)
    every handle, new in result.handles {
      if result.added.has(new) {
        planting.is_rewired(piece.values[handle], @values[new], visit)
      }
    }
  }

  // No added value has a handle to another arena, or to nothing.
  claim if succeeds {
    every handle, value in @values {
      (old self).has(handle) or every link in links_of(value, visit) { @has(link.target) }
    }
  }

  // A value whose key is already here is reused, unless an added value owns it. An added value's
  // parts are added too, so cutting what was pasted can't take anything that was here before.
  claim if succeeds {
    every handle, key in piece.keys.by_handle {
      if (old self).find(key) is some(existing) {
        result.handles.get(handle) == existing or any owner, new in result.handles {
          result.added.has(new)
            and links_of(piece.values[owner], visit).has(Link { role: :owned, target: handle })
        }
      }
    }
  }

  // If I keep sharing, the same goes for a very value that an added one shares, unless another
  // value of the piece would merge with it.
  claim if succeeds and keep_sharing { (old self).has_kept_sharing(result, piece, visit) }

  claim if succeeds {
    every new in result.added {
      every link in links_of(@values[new], visit) {
        if link.role is :owned { result.added.has(link.target) }
      }
    }
  }

  // It adds no strays: the added values that were selected lead to all the others, by what they own
  // and share.
  claim if succeeds {
    every reached: SpecSet<Handle> {
      if @holds_together(reached, piece.selection, result, visit) {
        every new in result.added { reached.has(new) }
      }
    }
  }

  // It adds just what it must.
  claim if succeeds {
    every handle: Handle {
      (result.handles.get(handle) is some(new) and result.added.has(new))
        == (old self).would_add(handle, piece, visit, keepable)
    }
  }

  graph = piece.graph(visit)
  Plan { matches, to_add, left_behind } = @plan(piece, visit, graph, keep_sharing)
  prove identical(left_behind, listed)
  @check_connections(piece.sockets, left_behind, connections)

  spec matched = matches
  stamp = new_stamp()
  handles = @table_for(stamp, to_add, matches)
  added = to_add.map(handle => handles[handle])
  prove every handle, new in handles { added.has(new) == to_add.has(handle) }
  prove every holder in to_add {
    handles.has(holder)
      and added.has(handles[holder])
      and graph[holder] == links_of(piece.values[holder], visit)
  }

  spec planted = Planted { handles, added }
  proof keeps_shared_values(self, piece, visit, keep_sharing, graph, matched, to_add, planted)

  wiring = Frozen.of(@wiring_for(handles, piece.sockets, left_behind, connections))
  spec planting = Planting { destination: self, piece, left_behind, connections, table: handles }
  prove every handle, _ in handles { piece.values.has(handle) }
  prove every _, socket in left_behind {
    piece.values.has(socket.origin) and not handles.has(socket.origin)
  }

  prove every holder in to_add {
    every link in graph[holder] {
      if piece.is_whole(visit) { wiring.can_route(link) }
    }
  } by {
    served_link_is_routed(planting, wiring, link)
  }

  values = piece.translate_all(to_add, graph, wiring, visit)
  prove every at, holder in to_add {
    planting.translates(graph[holder], links_of(values[at], visit))
      and planting.is_rewired(piece.values[holder], values[at], visit)
      and keeps_inner_links(graph[holder], links_of(values[at], visit), handles)
  } by {
    translations_agree(planting, wiring, graph[holder], links_of(values[at], visit))
  }

  prove every at in 0..to_add.size {
    every link in links_of(values[at], visit) {
      if link.role is :owned { added.has(link.target) }
    }
  } by {
    parts_are_added(wiring, graph[to_add[at]], links_of(values[at], visit), added)
  }

  prove every _, new in handles { @has(new) or added.has(new) }
  prove every _, handle in connections { @has(handle) }
  prove every target: Handle {
    if wiring.leads_to(target) { @has(target) or added.has(target) }
  }

  // Nothing can be refused from here on.
  spec translated = values
  @insert_all(stamp, values, to_add, piece.keys)
  prove every at, holder in to_add {
    @has(handles[holder])
      and not (old self).has(handles[holder])
      and (old self).position_of(handles[holder]) == at
  }

  prove every handle: Handle {
    if @has(handle) and not (old self).has(handle) { added.has(handle) }
  } by {
    prove added[(old self).position_of(handle)] == handle
  }

  prove every at, holder in to_add {
    identical(@get(handles[holder]), some(translated[at]))
      and @key_of(handles[holder]) == (old self).free_key(piece.keys.key_of(holder))
  }

  prove every at, holder in to_add {
    @values.has(handles[holder]) and identical(@values[handles[holder]], translated[at])
  }

  prove every holder in to_add {
    links_of(@values[handles[holder]], visit) returns _
      and keeps_inner_links(graph[holder], links_of(@values[handles[holder]], visit), handles)
  }

  prove every holder in to_add {
    planting.translates(graph[holder], links_of(@values[handles[holder]], visit))
      and planting.is_rewired(piece.values[holder], @values[handles[holder]], visit)
  }

  proof has_no_strays(self, piece.selection, planted, visit, graph, matched, to_add)
  Planted { handles, added }
}
