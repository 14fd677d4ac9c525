// The sockets for a planting's references to the values that it neither adds nor reuses.
part of arenas

// Returns the sockets that planting this piece here would have besides the piece's own, by name.
// There's one for each label and value that an added value refers to, if that value is in the piece
// but is neither added nor reused. `plant` takes their connections along with the others, if it's
// given the same `keep_sharing`.
pub fn Arena.left_behind<T: Owned + Copy>(
  self,
  piece: Piece<T>,
  visit: pure fn(edit T, edit Links),
  keep_sharing: Bool = false,
) -> Map<Text, Socket> {
  spec keepable = @keepable(piece, visit, keep_sharing)

  claim have_distinct_origins(result) and every name, _ in result { not piece.sockets.has(name) }

  // An added value calls for each socket, and only an external reference makes one required.
  claim every _, socket in result {
    @would_leave(socket.origin, piece, visit, keepable) and any holder, value in piece.values {
      @would_add(holder, piece, visit, keepable) and links_of(value, visit).has(socket.link())
    }
  }

  claim every holder, value in piece.values {
    if @would_add(holder, piece, visit, keepable) {
      every link in links_of(value, visit) {
        if @would_leave(link.target, piece, visit, keepable) {
          any _, socket in result { socket.serves(link) }
        }
      }
    }
  }

  @plan(piece, visit, piece.graph(visit), keep_sharing).left_behind
}

fn sockets_left_behind(
  graph: Graph,
  to_add: [Handle],
  matches: Map<Handle, Handle>,
) -> List<Socket> {
  proved require every holder in to_add { graph.has(holder) }
  claim result.all_distinct(socket => (socket.label, socket.origin))
  claim every socket in result {
    is_left(socket.origin, graph, to_add, matches)
      and any holder in to_add { graph[holder].has(socket.link()) }
  }

  claim every holder in to_add {
    every link in graph[holder] {
      if link.label() is not none and is_left(link.target, graph, to_add, matches) {
        any socket in result { socket.serves(link) }
      }
    }
  }

  holders = Set.of(to_add)
  var sockets = Map<(Text, Handle), Socket>()
  for done, holder in to_add {
    invariant every earlier in to_add[..done] {
      every link in graph[earlier] {
        if is_left(link.target, graph, to_add, matches) { is_served(sockets, link) }
      }
    }

    spec before = sockets
    for at, link in graph[holder] {
      invariant every _, socket in sockets {
        any other in to_add { graph[other].has(socket.link()) }
      }

      invariant every key, socket in sockets {
        key == (socket.label, socket.origin) and is_left(socket.origin, graph, to_add, matches)
      }

      invariant every other: Link {
        if is_served(before, other) { is_served(sockets, other) }
      }

      invariant every earlier in graph[holder][..at] {
        if is_left(earlier.target, graph, to_add, matches) { is_served(sockets, earlier) }
      }

      target = link.target
      if graph.has(target) and not holders.has(target) and not matches.has(target) {
        add_socket(edit sockets, link)
      }
    }
  }

  sockets.values()
}

// Names each socket by its label and its origin. If they were numbered as a piece's own are, a name
// could stand for one value when a program asks, and for another by the time that it plants.
fn by_origin(sockets: [Socket], taken: Map<Text, Socket>) -> Map<Text, Socket> {
  claim result.values() == sockets and every name, _ in result { not taken.has(name) }

  var named = Map<Text, Socket>()
  for socket in sockets {
    var name = "{socket.label}@{socket.origin}"
    while taken.has(name) or named.has(name) { name.add("#") }
    named[name] = socket
  }

  named
}

spec fn is_left(
  handle: Handle,
  graph: Graph,
  to_add: [Handle],
  matches: Map<Handle, Handle>,
) -> Bool {
  graph.has(handle) and not to_add.has(handle) and not matches.has(handle)
}
