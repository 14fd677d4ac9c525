// The connections that a planting is given for its sockets.
part of arenas

// Returns the connections that paste a piece back in place: each socket leads where it led before,
// if that value is in this arena.
pub fn Arena.original_connections(self, piece: Piece<T>) -> Map<Text, Handle> {
  claim every name: Text {
    result.get(name)
      == if piece.sockets.get(name) is some(socket) and @has(socket.origin) {
        some(socket.origin)
      } else {
        none
      }
  }

  var connections = Map<Text, Handle>()
  for name, socket in piece.sockets {
    if @has(socket.origin) { connections[name] = socket.origin }
  }

  connections
}

fn Arena.check_connections(
  self,
  sockets: Map<Text, Socket>,
  left_behind: Map<Text, Socket>,
  connections: Map<Text, Handle>,
) fails PlantError {
  claim if succeeds { @is_well_connected(sockets, left_behind, connections) }
  claim if fails PlantError(error) { @is_misconnected(error, sockets, left_behind, connections) }

  for name, handle in connections {
    if not sockets.has(name) and not left_behind.has(name) { fail :unknown_socket(name) }
    if not @has(handle) { fail :bad_connection(name) }
  }

  var unconnected =
    sockets.keys().filter(name => sockets[name].is_required and not connections.has(name))
  for name, socket in left_behind {
    if socket.is_required and @end_for(socket, connections.get(name)) is none {
      unconnected.push(name)
    }
  }

  if not unconnected.is_empty() { fail :unconnected(unconnected) }
}

// Returns where the socket for a value that's left behind leads.
fn Arena.end_for(self, socket: Socket, connection: Handle?) -> Handle? {
  if connection is none and @has(socket.origin) { socket.origin } else { connection }
}
