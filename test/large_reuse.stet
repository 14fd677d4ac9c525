// Pastes a wire to each of a reused symbol's many ports, so that each is a socket that's left
// behind under one label. A quadratic step wouldn't finish.
import arenas { Arena, Handle, Links }

const port_count = 200_000

data Component { ports: List<Handle> = [], symbol: Handle? = none, end: Handle? = none }

fn visit(edit component: Component, edit links: Links) {
  for edit port in component.ports { links.owned(edit port) }
  if edit component.symbol is some(symbol) { links.shared(edit symbol) }
  if edit component.end is some(end) { links.external(edit end, "port") }
}

fn main() {
  var source = Arena<Component>.new(), other = Arena<Component>.new()
  ports = List.filled_by(port_count, _ => source.insert(Component {}))
  symbol = source.insert_shared("bus", Component { ports })
  wires = ports.map(end => source.insert(Component { symbol, end }))
  piece = source.lift(wires, visit)
  first = other.plant(piece, visit).handles

  start = Clock.monotonic()
  sockets = other.left_behind(piece, visit)
  was_asked = Clock.monotonic()
  var connections = Map<Text, Handle>()
  for name, socket in sockets { connections[name] = first[socket.origin] }
  elsewhere = other.plant(piece, visit, connections)
  was_connected = Clock.monotonic()
  in_place = source.plant(piece, visit)
  was_planted = Clock.monotonic()
  Console.print("ask {was_asked - start}, connect and plant {was_connected - was_asked}")
  Console.print("plant in place {was_planted - was_connected}")

  if sockets.size != port_count { panic("the sockets are wrong") }
  if elsewhere.added.size != port_count or in_place.added.size != port_count {
    panic("there are strays")
  }

  for at, wire in wires {
    if other.get(elsewhere.handles[wire])?.end != first[ports[at]] { panic("an end is wrong") }
    if source.get(in_place.handles[wire])?.end != ports[at] { panic("an end has moved") }
  }

  // Each wire, old or new, refers to the symbol and to one of its ports.
  if source.cut([symbol], visit).broken.size != 4 * port_count { panic("a wire isn't reported") }
}
