part of arenas

pub data Planted {
  // The table of old and new handles. It has the values that were added, all those whose keys were
  // already here, and any that `keep_sharing` reused. It lacks the rest, which were left behind.
  handles: Map<Handle, Handle>,
  // The values that the arena has gained. Removing them undoes the planting.
  added: List<Handle>,
}

pub Planted is Json, Bytes

pub Planted is Shown {
  fn text(self) -> Text { "{@added.size} added, {@handles.size - @added.size} reused" }
}

pub type PlantError =
  | unconnected(List<Text>)  // The names of all the required sockets that lack a value.
  | unknown_socket(Text)
  | bad_connection(Text)     // This socket's connection isn't a value in the destination.
  | untranslated(Reference)  // The piece is damaged, or the visitor doesn't fit it.

pub PlantError is Shown {
  fn text(self) -> Text {
    match self {
      :unconnected(names) => "these sockets have to be connected: {names.join(", ")}"
      :unknown_socket(name) => "the piece has no socket named \"{name}\""
      :bad_connection(name) => "the socket \"{name}\" is connected to something outside this arena"
      :untranslated(link) => "the handle from {link.holder} to {link.target} can't be translated"
    }
  }
}

// Adds a piece's values under new handles, or fails and changes nothing. `connections` gives a
// value of this arena for each socket, by the socket's name. It may also connect those that
// `left_behind` lists, which otherwise lead to their origins if those are here.
//
// With `keep_sharing`, a value that an added one shares needs no matching key to be reused, if this
// arena holds that very value and it isn't selected.
pub fn Arena.plant<T: Owned + Copy>(
  edit self,
  piece: Piece<T>,
  visit: pure fn(edit T, edit Links),
  connections: Map<Text, Handle> = Map(),
  keep_sharing: Bool = false,
) -> Planted fails PlantError uses Random {
  spec listed = (old self).left_behind(piece, visit, keep_sharing)
  spec keepable = (old self).keepable(piece, visit, keep_sharing)

  // It's refused only for a true reason, and what was here stays as it was.
  claim if fails { identical(self, old self) }
  claim if succeeds {
    (old self).is_well_connected(piece.sockets, listed, connections)
  }

  claim if fails PlantError(error) { @justifies_refusal(error, piece, visit, listed, connections) }
  claim every handle, _ in old @values { @agrees_on(handle, old self) }

  // The result tells what was added and what was reused.
  claim if succeeds { @has_gained_just(result, old self) }
  claim if succeeds { @has_sound_table(result.handles, piece.selection) }
  claim if succeeds {
    @accounts_for_entries(result, old self, piece, visit, keep_sharing)
  }

  // It reuses what it can, and adds just what it must.
  claim if succeeds { (old self).has_reused_by_key(result, piece, visit) }
  claim if succeeds and keep_sharing { (old self).has_kept_sharing(result, piece, visit) }
  claim if succeeds { (old self).has_added_just(result, piece, visit, keepable) }
  claim if succeeds { @has_no_strays(result, piece.selection, visit) }

  // Sharing and loops are planted exactly, and each socket gets its own connection.
  claim if succeeds {
    @has_translations(
      Planting.of(old self, piece, listed, connections, result),
      result.added,
      visit,
    )
  }

  // No added value has a handle to another arena or to nothing, or owns what was here before.
  claim if succeeds { @has_sound_additions(old self, visit) }
  claim if succeeds { @has_own_parts(result.added, visit) }

  graph = piece.graph(visit)
  plan = @plan(piece, visit, graph, keep_sharing)
  @check_connections(piece.sockets, plan.left_behind, connections)
  stamp = new_stamp()
  planted = @table_for(stamp, plan)
  values = @translate_piece(piece, graph, plan, planted, connections, visit)

  // Nothing can be refused from here on.
  spec stored = values
  @insert_all(stamp, values, plan.to_add, piece.keys)

  proof stored_as_planned(old self, self, stamp, stored, plan, piece.keys, planted)
  proof table_keeps_rules(old self, self, piece, visit, keep_sharing, graph, plan, planted)
  proof values_keep_rules(old self, self, piece, visit, connections, graph, plan, planted, stored)
  planted
}
