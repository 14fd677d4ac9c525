// Works out which of a piece's values a planting adds, reuses and leaves behind.
part of arenas

type Plan {
  graph: Graph,
  matches: Map<Handle, Handle>,
  // The values to add, in order.
  fresh: List<Handle>,
  // The sockets for their references to values that are neither added nor reused.
  left_behind: Map<Text, Socket>,
}

// Returns the sockets that planting this piece here would have besides the piece's own, by name.
// There's one for each label and value that an added value refers to, if that value is in the piece
// but is neither added nor reused. `plant` takes their connections along with the others.
pub fn Arena.left_behind<T: Owned + Copy>(
  self,
  piece: Piece<T>,
  visit: pure fn(edit T, edit Links),
) -> Map<Text, Socket> {
  @plan_for(piece, visit).left_behind
}

fn Arena.plan_for<T: Owned + Copy>(
  self,
  piece: Piece<T>,
  visit: pure fn(edit T, edit Links),
) -> Plan {
  matches = @matches_for(piece.keys)
  graph = piece.graph(visit)

  // The searches stop at a value that has a match, since it's reused. But an owner never takes a
  // part that's already there, since a cut would remove it from both.
  start = piece.selection.filter(handle => not matches.has(handle))
  linked = reach(graph, start, link => link.role is :owned or not matches.has(link.target))
  if has_inner_reference(graph) {
    needed = reach(graph, start, link => {
      link.role is :owned or (link.role is :shared and not matches.has(link.target))
    })

    if needed.size < linked.size {
      left_behind = by_origin(sockets_left_behind(graph, Set.of(needed), matches), piece.sockets)
      return Plan { graph, matches, fresh: needed, left_behind }
    }
  }

  // All that's linked is needed. It's added in the order that any link first leads to it, which
  // callers can see in `added` and in the arena's `handles()`.
  Plan { graph, matches, fresh: linked, left_behind: Map() }
}

// Whether an external or optional link leads to one of the graph's own values.
fn has_inner_reference(graph: Graph) -> Bool {
  graph.any((_, links) => links.any(link => link.label() is not none and graph.has(link.target)))
}

fn sockets_left_behind(
  graph: Graph,
  fresh: Set<Handle>,
  matches: Map<Handle, Handle>,
) -> List<Socket> {
  var sockets = Map<(Text, Handle), Socket>()
  for holder in fresh {
    for link in graph[holder] {
      if graph.has(link.target) and not fresh.has(link.target) and not matches.has(link.target) {
        add_socket(edit sockets, link)
      }
    }
  }

  sockets.values()
}

// Names each socket by its label and its origin. If they were numbered as a piece's own are, a name
// could stand for one value when a program asks, and for another by the time that it plants.
fn by_origin(sockets: [Socket], taken: Map<Text, Socket>) -> Map<Text, Socket> {
  var named = Map<Text, Socket>()
  for socket in sockets {
    var name = "{socket.label}@{socket.origin}"
    while taken.has(name) or named.has(name) { name.add("#") }
    named[name] = socket
  }

  named
}
