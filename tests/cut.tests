import arenas { Arena, Reference }
import ./nodes { Node, add, at, visit }

test "a cut removes what the selection owns, and leaves what it shares" {
  var arena = Arena<Node>.new()
  gradient = add(edit arena, "gradient")
  style = arena.insert(Node { name: "style", parts: [gradient] })
  wheel = arena.insert_shared("wheel", Node { name: "wheel", styles: [style] })
  car = arena.insert(Node { name: "car", parts: [wheel] })

  cut = arena.cut([car], visit)
  expect cut.removed == Set.of([car, wheel]) and cut.broken.is_empty()
  expect cut.piece.handles() == [car, wheel, style, gradient]
  expect arena.handles() == [gradient, style] and arena.find("wheel") is none
}

test "what a cut leaves behind keeps its key, whether or not it's in the piece" {
  var arena = Arena<Node>.new()
  oak = arena.insert_shared("oak", Node { name: "oak" })
  door = arena.insert_shared("door", Node { name: "door", styles: [oak] })
  pine = arena.insert_shared("pine", Node { name: "pine" })

  _ = arena.cut([door], visit)
  expect arena.find("oak") == oak and arena.find("pine") == pine and arena.find("door") is none
}

test "every remaining reference is reported, whatever its role, and is left as it was" {
  var arena = Arena<Node>.new()
  wheel = add(edit arena, "wheel")
  car = arena.insert(Node { name: "car", parts: [wheel] })
  node = Node { name: "garage", parts: [car], styles: [wheel, wheel], layer: car, pin: wheel }
  holder = arena.insert(node)

  expect arena.cut([car], visit).broken == [
    Reference { holder, role: :owned, target: car },
    Reference { holder, role: :shared, target: wheel },
    Reference { holder, role: :shared, target: wheel },
    Reference { holder, role: :external("layer"), target: car },
    Reference { holder, role: :optional("pin"), target: wheel },
  ]
  expect at(arena, holder) == node
}

test "a shared value that stays behind is reported, but an older break isn't" {
  var arena = Arena<Node>.new()
  gone = add(edit arena, "gone")
  car = add(edit arena, "car")
  style = arena.insert(Node { name: "style", layer: car, pin: gone })
  at(edit arena, car).styles = [style]
  _ = arena.remove(gone)
  expect arena.cut([car], visit).broken
    == [Reference { holder: style, role: :external("layer"), target: car }]
}

test "a cut that's refused removes nothing" {
  var arena = Arena<Node>.new()
  gone = add(edit arena, "gone")
  bike = add(edit arena, "bike")
  car = arena.insert(Node { name: "car", parts: [gone] })
  _ = arena.remove(gone)
  expect arena.cut([bike, gone], visit) fails :missing(gone)
  expect arena.cut([bike, car], visit) fails :dangling(_)
  expect arena.handles() == [bike, car]
}

test "a cut piece can be planted back, and the table mends what was broken" {
  var arena = Arena<Node>.new()
  layer = add(edit arena, "layer")
  car = arena.insert(Node { name: "car", layer })
  arrow = arena.insert(Node { name: "arrow", pin: car })

  cut = arena.cut([car], visit)
  planted = arena.plant(cut.piece, visit, arena.original_connections(cut.piece))
  for broken in cut.broken {
    at(edit arena, broken.holder).pin = planted.handles[broken.target]
  }

  expect at(arena, arrow).pin is some(pin) and at(arena, pin) == Node { name: "car", layer }
  expect not arena.has(car)
}

test "an empty selection is cut and planted as nothing, and has no socket to connect" {
  var arena = Arena<Node>.new()
  post = add(edit arena, "post")
  cut = arena.cut([], visit)
  expect cut.removed.is_empty() and cut.broken.is_empty() and cut.piece.size() == 0

  planted = arena.plant(cut.piece, visit)
  expect "{planted}" == "0 added, 0 reused" and planted.handles.is_empty()

  var refusal = ""
  _ = arena.plant(cut.piece, visit, Map.of_pairs([("layer", post)])) catch e { refusal = "{e}" }
  expect refusal == `the piece has no socket named "layer"`
  expect arena.handles() == [post]
}
