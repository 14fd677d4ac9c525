// Copies a group from one diagram to another through a JSON clipboard, and then cuts a box out of
// the first.
import arenas { Arena, Handle, Links, Piece }
import json { Json }

data Item is Json {
  name: Text,
  children: List<Handle> = [],
  style: Handle? = none,
  layer: Handle? = none,
  points_at: Handle? = none,
}

// This is all that the package needs to know about an Item.
fn visit(edit item: Item, edit links: Links) {
  for edit child in item.children { links.owned(edit child) }
  if edit item.style is some(style) { links.shared(edit style) }
  if edit item.layer is some(layer) { links.external(edit layer, "layer") }
  links.optional(edit item.points_at, "arrow tip")
}

fn main() {
  var plan = Arena<Item>.new()
  layer = plan.insert(Item { name: "draft layer" })
  style = plan.insert_shared("accent", Item { name: "blue" })
  title = plan.insert(Item { name: "title", layer })
  pump = plan.insert(Item { name: "pump", style })
  pipe = plan.insert(Item { name: "pipe", style, points_at: pump })
  caption = plan.insert(Item { name: "caption", points_at: title })
  group = plan.insert(Item { name: "group", children: [pump, pipe, caption], layer })
  print_diagram("The plan", plan)

  clipboard = json.encode(plan.lift([group], visit))

  var poster = Arena<Item>.new()
  front = poster.insert(Item { name: "front layer" })
  _ = poster.insert_shared("accent", Item { name: "orange" })
  piece = json.decode<Piece<Item>>(clipboard)
  Console.print("The copied group has the sockets {piece.sockets.keys().join(" and ")}.")
  _ = poster.plant(piece, visit) catch e { Console.print("With no connections, it's refused: {e}") }

  planted = poster.plant(piece, visit, Map.of_pairs([("layer", front)]))
  Console.print("With a layer, it adds {planted.added.size} items.")
  print_diagram("The poster", poster)

  cut = plan.cut([pump], visit)
  Console.print("Cutting the pump from the plan breaks these references:")
  for broken in cut.broken {
    Console.print("  from {name_of(plan, broken.holder)}: {broken.role}")
  }
}

fn print_diagram(title: Str, diagram: Arena<Item>) {
  Console.print("{title}:")
  for handle in diagram.handles() {
    item = diagram.get(handle) else panic("the arena listed this handle")
    var facts = item.children.map(child => "holds {name_of(diagram, child)}")
    if item.style is some(style) { facts.push("is {name_of(diagram, style)}") }
    if item.layer is some(layer) { facts.push("is on {name_of(diagram, layer)}") }
    if item.points_at is some(tip) { facts.push("points at {name_of(diagram, tip)}") }
    Console.print("  {item.name} {facts.join(", ")}".trim_end())
  }
}

fn name_of(diagram: Arena<Item>, handle: Handle) -> Str {
  diagram.get(handle)?.name else "something that's gone"
}
