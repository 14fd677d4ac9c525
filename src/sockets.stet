// Turns a piece's outside references into named sockets.
part of arenas

// Stands for all of a piece's references that have one label and lead to one outside value. A
// planting also has them for the values that it leaves behind.
pub data Socket { label: Text, origin: Handle, is_required: Bool }

pub Socket is Json, Bytes

pub Socket is Shown {
  fn text(self) -> Text {
    need = if @is_required { "required" } else { "optional" }
    "{need} socket \"{@label}\" for {@origin}"
  }
}

fn sockets_of(graph: Graph) -> Map<Text, Socket> {
  claim every _, socket in result { not graph.has(socket.origin) and is_needed(socket, graph) }
  claim every _, links in graph {
    every link in links {
      if link.label() is not none and not graph.has(link.target) {
        any _, socket in result { socket.serves(link) }
      }
    }
  }

  var sockets = Map<(Text, Handle), Socket>()
  for _, links in graph {
    invariant every earlier, its_links in graph {
      _rest.has(earlier)
        or every link in its_links { graph.has(link.target) or is_served(sockets, link) }
    }

    spec before = sockets
    for at, link in links {
      invariant every _, socket in sockets { is_needed(socket, graph) }
      invariant every key, socket in sockets {
        key == (socket.label, socket.origin) and not graph.has(socket.origin)
      }

      invariant every other: Link {
        if is_served(before, other) { is_served(sockets, other) }
      }

      invariant every earlier in links[..at] {
        graph.has(earlier.target) or is_served(sockets, earlier)
      }

      if not graph.has(link.target) { add_socket(edit sockets, link) }
    }
  }

  by_name(sockets.values())
}

fn add_socket(edit sockets: Map<(Text, Handle), Socket>, link: Link) {
  label = link.label() else return
  unused = Socket { label, origin: link.target, is_required: false }
  edit socket = sockets.get_or_insert((label, link.target), unused)
  if link.role is :external(_) { socket.is_required = true }
}

fn by_name(sockets: [Socket]) -> Map<Text, Socket> {
  claim result.values() == sockets

  labels = Set.of(sockets.map(socket => socket.label))
  var named = Map<Text, Socket>(), last_suffixes = Map<Text, Int>()
  for socket in sockets {
    var name = copy socket.label
    edit suffix = last_suffixes.get_or_insert(socket.label, 1)

    // A label may itself look like "layer#2", and that name is then kept for it.
    while named.has(name) or (name != socket.label and labels.has(name)) {
      suffix += 1
      name = "{socket.label}#{suffix}"
    }

    named[name] = socket
  }

  named
}

fn are_distinct(sockets: Map<Text, Socket>) -> Bool {
  claim if result { have_distinct_origins(sockets) }

  Set.of(sockets.map((_, socket) => (copy socket.label, socket.origin))).size == sockets.size
}

spec fn have_distinct_origins(sockets: Map<Text, Socket>) -> Bool {
  every name, socket in sockets {
    every other_name, other in sockets {
      name == other_name or socket.label != other.label or socket.origin != other.origin
    }
  }
}

spec fn Socket.stands_for(self, link: Link) -> Bool {
  @origin == link.target and match link.role {
    :owned | :shared => false
    :external(label) | :optional(label) => @label == label
  }
}

// The link that calls for exactly this socket.
spec fn Socket.link(self) -> Link {
  Link { role: if @is_required { :external(@label) } else { :optional(@label) }, target: @origin }
}

spec fn is_needed(socket: Socket, graph: Graph) -> Bool {
  any _, links in graph { links.has(socket.link()) }
}

spec fn Socket.serves(self, link: Link) -> Bool {
  @origin == link.target and match link.role {
    :owned | :shared => false
    :external(label) => @label == label and @is_required
    :optional(label) => @label == label
  }
}

spec fn is_served(sockets: Map<(Text, Handle), Socket>, link: Link) -> Bool {
  if link.label() is some(label) {
    sockets.get((label, link.target)) is some(socket) and socket.serves(link)
  }
}
