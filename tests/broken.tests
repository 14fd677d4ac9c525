import arenas { Arena, Reference }
import ./nodes { Node, add, at, visit }

test "a broken reference of any role is listed each time that it's held, in the visitor's order" {
  var arena = Arena<Node>.new()
  wheel = add(edit arena, "wheel")
  paint = add(edit arena, "paint")
  node = Node {
    name: "car",
    parts: [wheel],
    styles: [wheel, paint, wheel],
    layer: wheel,
    pin: wheel,
  }

  holder = arena.insert(node)
  expect arena.broken_references(visit).is_empty()

  _ = arena.remove(wheel)
  expect arena.broken_references(visit) == [
    Reference { holder, role: :owned, target: wheel },
    Reference { holder, role: :shared, target: wheel },
    Reference { holder, role: :shared, target: wheel },
    Reference { holder, role: :external("layer"), target: wheel },
    Reference { holder, role: :optional("pin"), target: wheel },
  ]
  expect at(arena, holder) == node
}

test "the oldest holder is listed first, whatever has been removed" {
  var arena = Arena<Node>.new()
  gone = List.filled_by(50, _ => add(edit arena, "gone"))
  holders = gone.map(pin => arena.insert(Node { name: "arrow", pin }))
  for handle in gone { _ = arena.remove(handle) }
  expect arena.broken_references(visit).map(reference => reference.holder) == holders
}

test "a handle from another arena or version is broken" {
  var arena = Arena<Node>.new(), other = Arena<Node>.new()
  var version = copy arena
  layer = add(edit other, "layer")
  pin = add(edit version, "pin")
  _ = arena.insert(Node { name: "sign", layer, pin })
  expect arena.broken_references(visit).map(reference => reference.target) == [layer, pin]
}

test "an empty arena has no broken references" {
  expect Arena<Node>.new().broken_references(visit).is_empty()
}
