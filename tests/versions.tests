// Copies of an arena, such as snapshots for undo, that go their own ways.
import arenas { Arena, Handle }
import ./items { Item, add, at, visit }

test "after an undo, a paste doesn't land on a value that replaced its layer" {
  var arena = Arena<Item>.new()
  snapshot = arena
  layer = add(edit arena, "layer")
  box = arena.insert(Item { name: "box", layer })
  piece = arena.lift([box], visit)

  arena = copy snapshot
  circle = add(edit arena, "circle")
  connections = arena.original_connections(piece)
  expect arena.get(layer) is none and connections.is_empty()
  expect arena.plant(piece, visit, connections) fails :unconnected(["layer"])
  expect arena.handles() == [circle]
}

test "after an undo, a paste lands on a layer that the snapshot has" {
  var arena = Arena<Item>.new()
  layer = add(edit arena, "layer")
  snapshot = arena
  box = arena.insert(Item { name: "box", layer })
  piece = arena.lift([box], visit)

  arena = copy snapshot
  circle = add(edit arena, "circle")
  connections = arena.original_connections(piece)
  expect connections == Map.of_pairs([("layer", layer)])
  planted = arena.plant(piece, visit, connections)
  pasted = planted.handles[box]
  expect planted.added == [pasted] and at(arena, pasted) == Item { name: "box", layer }
  expect arena.handles() == [layer, circle, pasted] and arena.get(box) is none
}

test "undo and redo bring back each snapshot's handles and keys, and no others" {
  var arena = Arena<Text>.new()
  a = arena.insert("A")
  first = arena
  b = arena.insert_shared("accent", "B")
  second = arena

  arena = copy first
  expect arena.get(b) is none and arena.find("accent") is none
  c = arena.insert("C")

  arena = copy second
  expect arena.get(a) == "A" and arena.get(b) == "B" and arena.find("accent") == b
  expect arena.get(c) is none
  _ = arena.insert("D")
  expect arena.get(c) is none
}

test "each return to one snapshot gives out new handles" {
  var arena = Arena<Int>.new()
  snapshot = arena
  handles = List.filled_by(3, n => {
    arena = copy snapshot
    arena.insert(n)
  })

  expect Set.of(handles).size == 3
  expect handles.filter(handle => arena.has(handle)) == [handles[2]]
}

test "two versions plant one piece under different handles" {
  var source = Arena<Item>.new()
  wheel = add(edit source, "wheel")
  car = source.insert(Item { name: "car", parts: [wheel] })
  sign = source.insert(Item { name: "sign", layer: car })
  piece = source.lift([car], visit)

  var left = Arena<Item>.new()
  a = add(edit left, "A")
  var right = copy left
  in_left = left.plant(piece, visit).added
  in_right = right.plant(piece, visit).added
  expect Set.of(in_left + in_right).size == 4
  expect in_left.all(handle => right.get(handle) is none)
  expect in_right.all(handle => left.get(handle) is none)
  expect at(left, a).name == "A" and at(right, a).name == "A"

  across: Map<Text, Handle> = Map.of_pairs([("layer", each(in_right[0], in_right[1]))])
  expect left.plant(source.lift([sign], visit), visit, across) fails :bad_connection("layer")
}
