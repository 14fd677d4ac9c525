import arenas { Arena, Links, Reference, Socket }
import ./items { Item, add, at, visit }

test "a piece has the selection and all that it owns or shares, once each" {
  var arena = Arena<Item>.new()
  gradient = add(edit arena, "gradient")
  style = arena.insert(Item { name: "style", parts: [gradient] })
  wheel = arena.insert(Item { name: "wheel", shares: [style] })
  car = arena.insert(Item { name: "car", parts: [wheel], shares: [style] })
  road = arena.insert(Item { name: "road", parts: [car] })

  piece = arena.lift([car, car], visit)
  expect piece.selection == [car] and piece.handles() == [car, wheel, style, gradient]
  expect piece.get(wheel) == at(arena, wheel) and piece.get(road) is none
  expect piece.sockets.is_empty()
}

test "an empty selection makes an empty piece" {
  expect Arena<Item>.new().lift([], visit).size() == 0
}

test "a loop of owners is gathered once" {
  var arena = Arena<Item>.new()
  egg = add(edit arena, "egg")
  hen = arena.insert(Item { name: "hen", parts: [egg] })
  at(edit arena, egg).parts = [hen, egg]
  expect arena.lift([hen], visit).handles() == [hen, egg]
}

test "there's a socket for each label and outside value" {
  var arena = Arena<Item>.new()
  back = add(edit arena, "back")
  front = add(edit arena, "front")
  a = arena.insert(Item { name: "a", layer: back, pin: back })
  b = arena.insert(Item { name: "b", layer: front, pin: a })
  c = arena.insert(Item { name: "c", layer: back })
  expect arena.lift([a, b, c], visit).sockets == Map.of_pairs([
    ("layer", Socket { label: "layer", origin: back, is_required: true }),
    ("pin", Socket { label: "pin", origin: back, is_required: false }),
    ("layer#2", Socket { label: "layer", origin: front, is_required: true }),
  ])
}

fn visit_with_one_label(edit item: Item, edit links: Links) {
  links.optional(edit item.pin, "end")
  if edit item.layer is some(layer) { links.external(edit layer, "end") }
}

test "a socket is required if any of its references is" {
  var arena = Arena<Item>.new()
  post = add(edit arena, "post")
  loose = arena.insert(Item { name: "loose", pin: post })
  tight = arena.insert(Item { name: "tight", layer: post })
  piece = arena.lift(each([loose, tight], [tight, loose]), visit_with_one_label)
  expect piece.sockets.values() == [Socket { label: "end", origin: post, is_required: true }]
}

test "a numbered name doesn't take another socket's label" {
  var arena = Arena<Item>.new()
  selection = ["end", "end", "end#2", "end#2"].map(name => {
    pin = add(edit arena, "post")
    arena.insert(Item { name, pin })
  })

  piece = arena.lift(selection, (edit item, edit links) => links.optional(edit item.pin, item.name))
  expect piece.sockets.keys() == ["end", "end#3", "end#2", "end#2#2"]
}

test "a value that has to come along can't be missing, but an external one can" {
  var arena = Arena<Item>.new()
  gone = add(edit arena, "gone")
  owner = arena.insert(Item { name: "owner", parts: [gone] })
  sharer = arena.insert(Item { name: "sharer", shares: [gone] })
  user = arena.insert(Item { name: "user", layer: gone })
  _ = arena.remove(gone)

  expect arena.lift([user, gone], visit) fails :missing(gone)
  expect arena.lift([owner], visit) fails :dangling(Reference {
    holder: owner,
    role: :owned,
    target: gone,
  })

  expect arena.lift([sharer], visit) fails :dangling(Reference {
    holder: sharer,
    role: :shared,
    target: gone,
  })

  expect arena.lift([user], visit).sockets["layer"].origin == gone
}
