import arenas { Arena, Reference }
import ./items { Item, add, at, visit }

test "a broken reference of any role is listed each time that it's held, in the visitor's order" {
  var arena = Arena<Item>.new()
  wheel = add(edit arena, "wheel")
  paint = add(edit arena, "paint")
  item = Item {
    name: "car",
    parts: [wheel],
    shares: [wheel, paint, wheel],
    layer: wheel,
    pin: wheel,
  }

  holder = arena.insert(item)
  expect arena.broken_references(visit).is_empty()

  _ = arena.remove(wheel)
  expect arena.broken_references(visit) == [
    Reference { holder, role: :owned, target: wheel },
    Reference { holder, role: :shared, target: wheel },
    Reference { holder, role: :shared, target: wheel },
    Reference { holder, role: :external("layer"), target: wheel },
    Reference { holder, role: :optional("pin"), target: wheel },
  ]
  expect at(arena, holder) == item
}

test "the oldest holder is listed first, whatever has been removed" {
  var arena = Arena<Item>.new()
  gone = List.filled_by(50, _ => add(edit arena, "gone"))
  holders = gone.map(pin => arena.insert(Item { name: "arrow", pin }))
  for handle in gone { _ = arena.remove(handle) }
  expect arena.broken_references(visit).map(reference => reference.holder) == holders
}

test "a handle from another arena or version is broken" {
  var arena = Arena<Item>.new(), other = Arena<Item>.new()
  var version = copy arena
  layer = add(edit other, "layer")
  pin = add(edit version, "pin")
  _ = arena.insert(Item { name: "sign", layer, pin })
  expect arena.broken_references(visit).map(reference => reference.target) == [layer, pin]
}

test "an empty arena has no broken references" {
  expect Arena<Item>.new().broken_references(visit).is_empty()
}
