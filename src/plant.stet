part of arenas

pub data Planted {
  // The table of old and new handles. It has the values that were added and those that were reused,
  // but not the ones that only a reused value needed.
  handles: Map<Handle, Handle>,
  // The values that the arena has gained. Removing them undoes the planting.
  added: List<Handle>,
}

pub type PlantError =
  | unconnected(List<Text>)  // The names of all the required sockets that have no connection.
  | unknown_socket(Text)
  | bad_connection(Text)     // This socket's connection isn't a value in the destination.
  | untranslated(Reference)  // The piece is damaged, or the visitor doesn't fit it.

pub PlantError is Shown {
  fn text(self) -> Text {
    match self {
      :unconnected(names) => "these sockets have to be connected: {names.join(", ")}"
      :unknown_socket(name) => "the piece has no socket named \"{name}\""
      :bad_connection(name) => "the socket \"{name}\" is connected to something outside this arena"
      :untranslated(link) => "the handle from {link.holder} to {link.target} can't be translated"
    }
  }
}

// Adds a piece's values under new handles, or fails and changes nothing. `connections` gives a
// value of this arena for each socket, by the socket's name.
pub fn Arena.plant<T: Owned + Copy>(
  edit self,
  piece: Piece<T>,
  visit: pure fn(edit T, edit Links),
  connections: Map<Text, Handle> = Map(),
) -> Planted fails PlantError {
  @check_connections(piece.sockets, connections)
  matches = @matches_for(piece.keys)
  graph = piece.graph(visit)
  fresh = values_to_add(graph, piece.selection, matches)
  handles = @table_for(fresh, matches)
  wiring = Frozen.of(wiring_of(handles, piece.sockets, connections))
  values =
    fresh.map(holder => translate(piece.values[holder], holder, graph[holder], wiring, visit))

  // Nothing can be refused from here on.
  var added = List<Handle>()
  for position, value in take values {
    handle = @insert(value)
    added.push(handle)

    // If the key is taken, this is an owner's private copy, and goes without.
    if piece.keys.key_of(fresh[position]) is some(key) { _ = @keys.assign(handle, key) }
  }

  Planted { handles, added }
}

// Returns the connections that paste a piece back in place: each socket leads where it led before,
// if that value is in this arena.
pub fn Arena.original_connections(self, piece: Piece<T>) -> Map<Text, Handle> {
  var connections = Map<Text, Handle>()
  for name, socket in piece.sockets {
    if @has(socket.origin) { connections[name] = socket.origin }
  }

  connections
}

fn Arena.check_connections(self, sockets: Map<Text, Socket>, connections: Map<Text, Handle>)
    fails PlantError {
  for name, handle in connections {
    if not sockets.has(name) { fail :unknown_socket(name) }
    if not @has(handle) { fail :bad_connection(name) }
  }

  unconnected =
    sockets.keys().filter(name => sockets[name].is_required and not connections.has(name))
  if not unconnected.is_empty() { fail :unconnected(unconnected) }
}

// Pairs each of a piece's keyed values with the value here that has the same key, if any.
fn Arena.matches_for(self, keys: Keys) -> Map<Handle, Handle> {
  var matches = Map<Handle, Handle>()
  for handle, key in keys.by_handle {
    if @find(key) is some(existing) { matches[handle] = existing }
  }

  matches
}

// The search stops at a value that has a match, so that what it alone needs isn't left as litter.
// But an owner never takes a part that's already there, since a cut would remove it from both.
fn values_to_add(graph: Graph, selection: [Handle], matches: Map<Handle, Handle>) -> List<Handle> {
  proved require every handle in selection { graph.has(handle) }

  start = selection.filter(handle => not matches.has(handle))
  reach(graph, start, link => link.role is :owned or not matches.has(link.target)).into_list()
}

// A value may refer to a later one, so the new handles are worked out before any value is inserted.
fn Arena.table_for(
  self,
  fresh: [Handle],
  take matches: Map<Handle, Handle>,
) -> Map<Handle, Handle> {
  var handles = matches
  for position, handle in fresh {
    handles[handle] = Handle { arena: @id, number: @next_number + u64(position) }
  }

  handles
}

fn wiring_of(
  take handles: Map<Handle, Handle>,
  sockets: Map<Text, Socket>,
  connections: Map<Text, Handle>,
) -> Wiring {
  var wiring = Wiring { handles, sockets: Map() }
  for name, socket in sockets {
    wiring.sockets[(socket.label, socket.origin)] = connections.get(name)
  }

  wiring
}

// Returns a copy of a value, which has these links, with its handles replaced.
fn translate<T: Owned + Copy>(
  value: T,
  holder: Handle,
  links: [Link],
  wiring: Frozen<Wiring>,
  visit: pure fn(edit T, edit Links),
) -> T fails PlantError {
  var expected = Set<Link>()
  for link in links {
    match wiring.route(link) {
      :to(target) => expected.add(Link { role: link.role, target })
      :unconnected if link.role is :optional(_) => {}
      :unconnected | :unknown => fail :untranslated(link.held_by(holder))
    }
  }

  var translated = copy value, rewirer = Links { job: :rewire(wiring) }
  visit(edit translated, edit rewirer)

  // The visitor isn't trusted: if it passes a copy of a handle, the old one stays in the value.
  for link in links_of(translated, visit) {
    if not expected.has(link) { fail :untranslated(link.held_by(holder)) }
  }

  translated
}
