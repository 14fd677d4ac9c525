import arenas { Arena, Handle, Links, Reference }
import ./items { Item, add, at, visit }

test "sharing and loops are planted exactly" {
  var source = Arena<Item>.new(), target = Arena<Item>.new()
  axle = add(edit source, "axle")
  wheel = source.insert(Item { name: "wheel", parts: [axle] })
  car = source.insert(Item { name: "car", parts: [wheel, axle, wheel] })
  at(edit source, axle) = Item { name: "axle", layer: car, pin: axle }

  planted = target.plant(source.lift([car], visit), visit)
  new = planted.handles
  expect planted.added == [new[car], new[wheel], new[axle]] and target.handles() == planted.added
  expect at(target, new[car]) == Item { name: "car", parts: [new[wheel], new[axle], new[wheel]] }
  expect at(target, new[wheel]) == Item { name: "wheel", parts: [new[axle]] }
  expect at(target, new[axle]) == Item { name: "axle", layer: new[car], pin: new[axle] }
}

// A sign on a layer, which is pinned to a post.
data Street { arena: Arena<Item>, layer: Handle, post: Handle, sign: Handle }

fn street() -> Street {
  var arena = Arena<Item>.new()
  layer = add(edit arena, "layer")
  post = add(edit arena, "post")
  sign = arena.insert(Item { name: "sign", layer, pin: post })
  Street { arena, layer, post, sign }
}

test "sockets lead to their connections, and an optional one may have none" {
  from = street()
  var to = street()
  piece = from.arena.lift([from.sign], visit)

  pinned = to.arena.plant(piece, visit, Map.of_pairs([("layer", to.layer), ("pin", to.post)]))
  expect at(to.arena, pinned.handles[from.sign]) == at(to.arena, to.sign)

  loose = to.arena.plant(piece, visit, Map.of_pairs([("layer", to.layer)]))
  expect at(to.arena, loose.handles[from.sign]) == Item { name: "sign", layer: to.layer }
}

test "a piece that's wrongly connected is refused whole" {
  from = street()
  var to = street()
  _ = to.arena.remove(to.post)
  before = to.arena
  piece = from.arena.lift([from.post, from.sign], visit)

  expect to.arena.plant(piece, visit) fails :unconnected(["layer"])
  expect to.arena.plant(piece, visit, Map.of_pairs([
    ("layer", each(from.layer, to.post)),
  ])) fails :bad_connection("layer")
  expect to.arena.plant(piece, visit, Map.of_pairs([
    ("layer", to.layer),
    ("pun", to.layer),
  ])) fails :unknown_socket("pun")
  expect to.arena.handles() == before.handles()
}

test "a piece can be pasted back beside its original, more than once" {
  var home = street()
  piece = home.arena.lift([home.sign], visit)
  connections = home.arena.original_connections(piece)
  first = home.arena.plant(piece, visit, connections).handles[home.sign]
  second = home.arena.plant(piece, visit, connections).handles[home.sign]
  expect home.arena.handles() == [home.layer, home.post, home.sign, first, second]
  expect [first, second].all(sign => at(home.arena, sign) == at(home.arena, home.sign))

  _ = home.arena.remove(home.post)
  expect home.arena.original_connections(piece) == Map.of_pairs([("layer", home.layer)])
  expect street().arena.original_connections(piece).is_empty()
}

type Mistake = passes_a_copy | another_label | requires_the_pin

fn visit_wrongly(edit item: Item, edit links: Links, mistake: Mistake) {
  match mistake {
    :passes_a_copy => {
      var pin = copy item.pin
      links.optional(edit pin, "pin")
    }
    :another_label => links.optional(edit item.pin, "peg")
    :requires_the_pin => if edit item.pin is some(pin) { links.external(edit pin, "pin") }
  }
}

test "a visitor that can't translate a handle has the piece refused whole" {
  from = street()
  var to = each(copy from, street())
  before = to.arena.handles()
  piece = from.arena.lift([from.sign], visit)
  mistake = each(Mistake.all)
  connections: Map<Text, Handle> = Map.of_pairs([("layer", each(to.layer, to.post))])
  expect to.arena.plant(
    piece,
    (edit item, edit links) => visit_wrongly(edit item, edit links, mistake),
    connections,
  ) fails :untranslated(Reference { holder: from.sign, .. })
  expect to.arena.handles() == before
}

fn visit_twice(edit item: Item, edit links: Links) {
  visit(edit item, edit links)
  visit(edit item, edit links)
}

test "passing a handle twice is refused only if that would move it twice" {
  var home = street()
  poster = home.arena.insert(Item { name: "poster", layer: home.post })
  piece = home.arena.lift([home.sign, poster], visit)
  swapped: Map<Text, Handle> = Map.of_pairs([("layer", home.post), ("layer#2", home.layer)])
  expect home.arena.plant(piece, visit_twice, swapped) fails :untranslated(_)

  planted = home.arena.plant(piece, visit_twice, home.arena.original_connections(piece))
  expect at(home.arena, planted.handles[home.sign]) == at(home.arena, home.sign)
}
