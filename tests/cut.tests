import arenas { Arena, Reference }
import ./items { Item, add, at, visit }

test "a cut removes what the selection owns, and leaves what it shares" {
  var arena = Arena<Item>.new()
  gradient = add(edit arena, "gradient")
  style = arena.insert(Item { name: "style", parts: [gradient] })
  wheel = arena.insert_shared("wheel", Item { name: "wheel", shares: [style] })
  car = arena.insert(Item { name: "car", parts: [wheel] })

  cut = arena.cut([car], visit)
  expect cut.removed == Set.of([car, wheel]) and cut.broken.is_empty()
  expect cut.piece.handles() == [car, wheel, style, gradient]
  expect arena.handles() == [gradient, style] and arena.find("wheel") is none
}

test "what a cut leaves behind keeps its key, whether or not it's in the piece" {
  var arena = Arena<Item>.new()
  oak = arena.insert_shared("oak", Item { name: "oak" })
  door = arena.insert_shared("door", Item { name: "door", shares: [oak] })
  pine = arena.insert_shared("pine", Item { name: "pine" })

  _ = arena.cut([door], visit)
  expect arena.find("oak") == oak and arena.find("pine") == pine and arena.find("door") is none
}

test "every remaining reference is reported, whatever its role, and is left as it was" {
  var arena = Arena<Item>.new()
  wheel = add(edit arena, "wheel")
  car = arena.insert(Item { name: "car", parts: [wheel] })
  item = Item { name: "garage", parts: [car], shares: [wheel, wheel], layer: car, pin: wheel }
  holder = arena.insert(item)

  expect arena.cut([car], visit).broken == [
    Reference { holder, role: :owned, target: car },
    Reference { holder, role: :shared, target: wheel },
    Reference { holder, role: :shared, target: wheel },
    Reference { holder, role: :external("layer"), target: car },
    Reference { holder, role: :optional("pin"), target: wheel },
  ]
  expect at(arena, holder) == item
}

test "a shared value that stays behind is reported, but an older break isn't" {
  var arena = Arena<Item>.new()
  gone = add(edit arena, "gone")
  car = add(edit arena, "car")
  style = arena.insert(Item { name: "style", layer: car, pin: gone })
  at(edit arena, car).shares = [style]
  _ = arena.remove(gone)
  expect arena.cut([car], visit).broken
    == [Reference { holder: style, role: :external("layer"), target: car }]
}

test "a cut that's refused removes nothing" {
  var arena = Arena<Item>.new()
  gone = add(edit arena, "gone")
  bike = add(edit arena, "bike")
  car = arena.insert(Item { name: "car", parts: [gone] })
  _ = arena.remove(gone)
  expect arena.cut([bike, gone], visit) fails :missing(gone)
  expect arena.cut([bike, car], visit) fails :dangling(_)
  expect arena.handles() == [bike, car]
}

test "a cut piece can be planted back, and the table mends what was broken" {
  var arena = Arena<Item>.new()
  layer = add(edit arena, "layer")
  car = arena.insert(Item { name: "car", layer })
  arrow = arena.insert(Item { name: "arrow", pin: car })

  cut = arena.cut([car], visit)
  planted = arena.plant(cut.piece, visit, arena.original_connections(cut.piece))
  for broken in cut.broken {
    at(edit arena, broken.holder).pin = planted.handles[broken.target]
  }

  expect at(arena, arrow).pin is some(pin) and at(arena, pin) == Item { name: "car", layer }
  expect not arena.has(car)
}

test "an empty selection is cut and planted as nothing, and has no socket to connect" {
  var arena = Arena<Item>.new()
  post = add(edit arena, "post")
  cut = arena.cut([], visit)
  expect cut.removed.is_empty() and cut.broken.is_empty() and cut.piece.size() == 0

  planted = arena.plant(cut.piece, visit)
  expect "{planted}" == "0 added, 0 reused" and planted.handles.is_empty()

  var refusal = ""
  _ = arena.plant(cut.piece, visit, Map.of_pairs([("layer", post)])) catch e { refusal = "{e}" }
  expect refusal == `the piece has no socket named "layer"`
  expect arena.handles() == [post]
}
