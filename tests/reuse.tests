import arenas { Arena, Handle }
import ./items { Item, add, at, visit }

// Two doors share a keyed style, which owns a gradient.
data House { arena: Arena<Item>, gradient: Handle, style: Handle, front: Handle, back: Handle }

fn house() -> House {
  var arena = Arena<Item>.new()
  gradient = add(edit arena, "gradient")
  style = arena.insert_shared("oak", Item { name: "style", parts: [gradient] }) catch _ {
    panic("the arena is new")
  }

  front = arena.insert(Item { name: "front", shares: [style] })
  back = arena.insert(Item { name: "back", shares: [style] })
  House { arena, gradient, style, front, back }
}

test "a shared value is planted once, with its key, and reused after that" {
  from = house()
  var target = Arena<Item>.new()
  first = target.plant(from.arena.lift([from.front], visit), visit)
  style = first.handles[from.style]
  expect first.added.size == 3 and target.find("oak") == style

  second = target.plant(from.arena.lift([from.back], visit), visit)
  expect second.added == [second.handles[from.back]]
  expect at(target, second.handles[from.back]).shares == [style]
}

test "a reused value keeps its own contents, and its parts aren't planted" {
  from = house()
  var target = Arena<Item>.new()
  pine = target.insert_shared("oak", Item { name: "pine" })
  planted = target.plant(from.arena.lift([from.front], visit), visit)
  expect planted.handles[from.style] == pine and at(target, pine) == Item { name: "pine" }
  expect target.size() == 2 and not planted.handles.has(from.gradient)
}

test "a reused value's part isn't planted just because something refers to it" {
  var from = house(), to = house()
  at(edit from.arena, from.front).pin = from.gradient
  new = to.arena.plant(from.arena.lift([from.front], visit), visit).handles
  expect at(to.arena, new[from.front]).pin is none
  expect new[from.style] == to.style and not new.has(from.gradient)
}

test "a selected value is reused too if its key matches" {
  from = house()
  var to = house()
  planted = to.arena.plant(from.arena.lift([from.style], visit), visit)
  expect planted.added.is_empty() and planted.handles == Map.of_pairs([(from.style, to.style)])
}

test "a shared value with no key is planted each time, and is still shared" {
  var home = house()
  home.arena.clear_key(home.style)
  new = home.arena.plant(home.arena.lift([home.front, home.back], visit), visit).handles
  expect new[home.style] != home.style
  expect [home.front, home.back].all(door => at(home.arena, new[door]).shares == [new[home.style]])
}

test "an owner gets a copy of a keyed part, and the original keeps the key" {
  var home = house()
  theme = home.arena.insert(Item { name: "theme", parts: [home.style] })
  piece = home.arena.lift(each([home.front, theme], [theme, home.front]), visit)
  new = home.arena.plant(piece, visit).handles
  expect new[home.style] != home.style and home.arena.find("oak") == home.style
  expect home.arena.key_of(new[home.style]) is none
  expect at(home.arena, new[theme]).parts == [new[home.style]]
  expect at(home.arena, new[home.front]).shares == [new[home.style]]
}

test "a required socket has to be connected even if only a reused value has it" {
  var from = house(), to = house()
  layer = add(edit from.arena, "layer")
  at(edit from.arena, from.style).layer = layer
  expect to.arena.plant(from.arena.lift([from.front], visit), visit) fails :unconnected(["layer"])
}

test "removing what was added undoes a planting, and planting again gives new handles" {
  var source = Arena<Item>.new(), target = Arena<Item>.new()
  shares = ["oak", "brass"].map(name => source.insert_shared(name, Item { name }))
  piece = source.lift([source.insert(Item { name: "door", shares })], visit)
  oak = target.insert_shared("oak", Item { name: "its own oak" })

  first = target.plant(piece, visit)
  expect "{first}" == "2 added, 1 reused"
  for handle in first.added { _ = target.remove(handle) }
  expect target.handles() == [oak] and target.find("oak") == oak and target.find("brass") is none

  expect "{target.plant(piece, visit)}" == "2 added, 1 reused"
  expect first.added.all(handle => target.get(handle) is none)
}
