import arenas { Arena, Links, Reference, Socket }
import ./nodes { Node, add, at, visit }

test "a piece has the selection and all that it owns or shares, once each" {
  var arena = Arena<Node>.new()
  gradient = add(edit arena, "gradient")
  style = arena.insert(Node { name: "style", parts: [gradient] })
  wheel = arena.insert(Node { name: "wheel", styles: [style] })
  car = arena.insert(Node { name: "car", parts: [wheel], styles: [style] })
  road = arena.insert(Node { name: "road", parts: [car] })

  piece = arena.lift([car, car], visit)
  expect piece.selection == [car] and piece.handles() == [car, wheel, style, gradient]
  expect piece.get(wheel) == at(arena, wheel) and piece.get(road) is none
  expect piece.sockets.is_empty()
}

test "an empty selection makes an empty piece" {
  expect Arena<Node>.new().lift([], visit).size() == 0
}

test "a loop of owners is gathered once" {
  var arena = Arena<Node>.new()
  egg = add(edit arena, "egg")
  hen = arena.insert(Node { name: "hen", parts: [egg] })
  at(edit arena, egg).parts = [hen, egg]
  expect arena.lift([hen], visit).handles() == [hen, egg]
}

test "there's a socket for each label and outside value" {
  var arena = Arena<Node>.new()
  back = add(edit arena, "back")
  front = add(edit arena, "front")
  a = arena.insert(Node { name: "a", layer: back, pin: back })
  b = arena.insert(Node { name: "b", layer: front, pin: a })
  c = arena.insert(Node { name: "c", layer: back })
  expect arena.lift([a, b, c], visit).sockets == Map.of_pairs([
    ("layer", Socket { label: "layer", origin: back, is_required: true }),
    ("pin", Socket { label: "pin", origin: back, is_required: false }),
    ("layer#2", Socket { label: "layer", origin: front, is_required: true }),
  ])
}

fn visit_with_one_label(edit node: Node, edit links: Links) {
  links.optional(edit node.pin, "end")
  if edit node.layer is some(layer) { links.external(edit layer, "end") }
}

test "a socket is required if any of its references is" {
  var arena = Arena<Node>.new()
  post = add(edit arena, "post")
  loose = arena.insert(Node { name: "loose", pin: post })
  tight = arena.insert(Node { name: "tight", layer: post })
  piece = arena.lift(each([loose, tight], [tight, loose]), visit_with_one_label)
  expect piece.sockets.values() == [Socket { label: "end", origin: post, is_required: true }]
}

test "a numbered name doesn't take another socket's label" {
  var arena = Arena<Node>.new()
  selection = ["end", "end", "end#2", "end#2"].map(name => {
    pin = add(edit arena, "post")
    arena.insert(Node { name, pin })
  })

  piece = arena.lift(selection, (edit node, edit links) => links.optional(edit node.pin, node.name))
  expect piece.sockets.keys() == ["end", "end#3", "end#2", "end#2#2"]
}

test "a value that has to come along can't be missing, but an external one can" {
  var arena = Arena<Node>.new()
  gone = add(edit arena, "gone")
  owner = arena.insert(Node { name: "owner", parts: [gone] })
  sharer = arena.insert(Node { name: "sharer", styles: [gone] })
  user = arena.insert(Node { name: "user", layer: gone })
  _ = arena.remove(gone)

  expect arena.lift([user, gone], visit) fails :missing(gone)
  expect arena.lift([owner], visit) fails :dangling(Reference {
    holder: owner,
    role: :owned,
    target: gone,
  })

  expect arena.lift([sharer], visit) fails :dangling(Reference {
    holder: sharer,
    role: :shared,
    target: gone,
  })

  expect arena.lift([user], visit).sockets["layer"].origin == gone
}
