// Plantings that keep sharing.
import arenas { Arena, Handle, Piece, Planted, Socket }
import json
import ./items { Item, at, contents, visit }

// A pump and a valve share a style, and nothing has a key.
data Drawing {
  arena: Arena<Item>,
  style: Handle,
  pump: Handle,
  valve: Handle,
  wire: Handle,
  group: Handle,
}

fn drawing() -> Drawing {
  var arena = Arena<Item>.new()
  style = arena.insert(Item { name: "blue" })
  pump = arena.insert(Item { name: "pump", style })
  valve = arena.insert(Item { name: "valve", style })
  wire = arena.insert(Item { name: "wire", ends: [pump, valve] })
  group = arena.insert(Item { name: "group", children: [pump, wire, valve] })
  Drawing { arena, style, pump, valve, wire, group }
}

fn Drawing.lift(self, selection: [Handle]) -> Piece<Item> { @arena.lift(selection, visit) }

fn Drawing.paste(edit self, piece: Piece<Item>) -> Planted {
  @arena.plant(piece, visit, keep_sharing: true)
}

fn Drawing.copy_of(self, original: Handle, planted: Planted) -> Item {
  expect planted.added.has(planted.handles[original])
  at(@arena, planted.handles[original])
}

test "a duplicate shares the very style that its original does, but only if I ask" {
  var plan = drawing()
  piece = plan.lift([plan.pump])
  kept = plan.paste(piece)
  [pump] = kept.added else panic("just the pump should be added")
  expect at(plan.arena, pump) == Item { name: "pump", style: plan.style }
  expect kept.handles == Map.of_pairs([(plan.pump, pump), (plan.style, plan.style)])
  expect "{kept}" == "1 added, 1 reused"

  copied = plan.arena.plant(piece, visit)
  expect copied.added == [copied.handles[plan.pump], copied.handles[plan.style]]
  expect plan.copy_of(plan.pump, copied).style == copied.added[1]
}

test "moving a pump leaves no copies of its style" {
  var plan = drawing(), pump = plan.pump
  for _ in 0..100 {
    cut = plan.arena.cut([pump], visit)
    planted = plan.paste(cut.piece)
    pump = planted.handles[pump]
    expect plan.arena.mend(visit, planted.handles).redirected.size == 2
    expect plan.arena.size() == 5
    expect [pump, plan.valve].all(shape => at(plan.arena, shape).style == plan.style)
  }
}

test "a style that has changed since the lift is shared as it is now" {
  var plan = drawing()
  piece = plan.lift([plan.pump])
  at(edit plan.arena, plan.style).name = "red"
  planted = plan.paste(piece)
  expect planted.added.size == 1 and plan.copy_of(plan.pump, planted).style == plan.style
  expect at(plan.arena, plan.style).name == "red"
}

test "a style that has been removed since the lift is copied" {
  var plan = drawing()
  piece = plan.lift([plan.pump])
  _ = plan.arena.remove(plan.style)
  planted = plan.paste(piece)
  expect planted.added.size == 2 and plan.copy_of(plan.style, planted) == Item { name: "blue" }
  expect plan.copy_of(plan.pump, planted).style == planted.handles[plan.style]
}

test "a snapshot has the very style, but another arena only has one that looks like it" {
  plan = drawing()
  var snapshot = copy plan.arena
  piece = json.decode<Piece<Item>>(json.encode(plan.lift([plan.pump])))
  expect snapshot.plant(piece, visit, keep_sharing: true).added.size == 1

  var other = Arena<Item>.new()
  lookalike = other.insert(Item { name: "blue" })
  planted = other.plant(piece, visit, keep_sharing: true)
  expect planted.added.size == 2 and planted.handles[plan.style] != lookalike
  expect at(other, planted.handles[plan.pump]).style == planted.handles[plan.style]
}

test "the very style keeps the key that it has now, and a matching key comes first" {
  var plan = drawing()
  plan.arena.set_key(plan.style, "accent")
  piece = plan.lift([plan.pump])
  plan.arena.set_key(plan.style, "main")
  first = plan.paste(piece)
  expect first.added.size == 1 and plan.copy_of(plan.pump, first).style == plan.style
  expect plan.arena.key_of(plan.style) == "main" and plan.arena.find("accent") is none

  accent = plan.arena.insert_shared("accent", Item { name: "orange" })
  second = plan.paste(piece)
  expect second.added.size == 1 and plan.copy_of(plan.pump, second).style == accent
}

test "the port of a symbol that's kept is left behind" {
  var plan = drawing()
  port = plan.arena.insert(Item { name: "port" })
  symbol = plan.arena.insert(Item { name: "symbol", parts: [port] })
  instance = plan.arena.insert(Item { name: "instance", shares: [symbol] })
  lead = plan.arena.insert(Item { name: "lead", ends: [port] })
  piece = plan.lift([instance, lead])
  expect plan.arena.left_behind(piece, visit, keep_sharing: true).values()
    == [Socket { label: "end", origin: port, is_required: true }]
  expect plan.arena.left_behind(piece, visit).is_empty()

  planted = plan.paste(piece)
  expect planted.added.size == 2 and not planted.handles.has(port)
  expect plan.copy_of(instance, planted).shares == [symbol]
  expect plan.copy_of(lead, planted).ends == [port]
}

test "a style that's selected, or that an added value owns, is copied and its copy is shared" {
  var plan = drawing()
  theme = plan.arena.insert(Item { name: "theme", parts: [plan.style] })
  other = each(plan.style, theme)
  planted = plan.paste(plan.lift(each([plan.pump, other], [other, plan.pump])))
  expect plan.copy_of(plan.style, planted) == Item { name: "blue" }
  expect plan.copy_of(plan.pump, planted).style == planted.handles[plan.style]
}

test "what only a kept style shares is left behind, unless the style has to be copied" {
  var plan = drawing()
  font = plan.arena.insert(Item { name: "font" })
  at(edit plan.arena, plan.style).fonts = [font]
  at(edit plan.arena, plan.pump).pin = font
  piece = plan.lift([plan.pump])
  expect plan.arena.left_behind(piece, visit, keep_sharing: true).keys() == ["pin@{font}"]
  kept = plan.paste(piece)
  expect not kept.handles.has(font) and plan.copy_of(plan.pump, kept).pin == font

  _ = plan.arena.remove(plan.style)
  expect plan.arena.left_behind(piece, visit, keep_sharing: true).is_empty()
  copied = plan.paste(piece)
  expect copied.added.size == 2 and copied.handles[font] == font
  expect plan.copy_of(plan.style, copied).fonts == [font]
}

test "a kept symbol's lost port has to be connected" {
  var plan = drawing()
  port = plan.arena.insert(Item { name: "port" })
  symbol = plan.arena.insert(Item { name: "symbol", children: [port] })
  lead = plan.arena.insert(Item { name: "lead", shares: [symbol], ends: [port] })
  piece = plan.lift([lead])
  _ = plan.arena.remove(port)
  before = contents(plan.arena)
  expect plan.paste(piece) fails :unconnected(["end@{port}"])
  expect contents(plan.arena) == before

  connections = Map.of_pairs([("end@{port}", plan.valve)])
  planted = plan.arena.plant(piece, visit, connections, keep_sharing: true)
  expect plan.copy_of(lead, planted).ends == [plan.valve]
}

// Has the pump share a fill as well as its style, lifts it with these others, and then moves the
// fill's key to the style. Both now match the style, one by key and one as that very value.
fn Drawing.lift_and_move_key(edit self, fill: Handle, others: [Handle]) -> Piece<Item> {
  @arena.set_key(fill, "accent")
  at(edit @arena, @pump).shares = [fill]
  piece = @lift([@pump] + others)
  @arena.clear_key(fill)
  @arena.set_key(@style, "accent")
  piece
}

test "a style is copied if another value is reused as it by key, so that they don't merge" {
  var plan = drawing()
  fill = plan.arena.insert(Item { name: "fill" })
  font = plan.arena.insert(Item { name: "font" })
  at(edit plan.arena, plan.style).fonts = [font]
  planted = plan.paste(plan.lift_and_move_key(fill, []))
  expect planted.added.size == 2
  expect plan.copy_of(plan.pump, planted)
    == Item { name: "pump", shares: [plan.style], style: planted.handles[plan.style] }
  expect plan.copy_of(plan.style, planted) == Item { name: "blue", fonts: [font] }
}

test "a style is kept if the value with its key is copied for an owner, since nothing merges" {
  var plan = drawing()
  fill = plan.arena.insert(Item { name: "fill" })
  theme = plan.arena.insert(Item { name: "theme", parts: [fill] })
  planted = plan.paste(plan.lift_and_move_key(fill, [theme]))
  expect planted.added.size == 3 and plan.copy_of(fill, planted) == Item { name: "fill" }
  expect plan.copy_of(plan.pump, planted)
    == Item { name: "pump", shares: [planted.handles[fill]], style: plan.style }
}

test "a style that has taken its own part's key is copied along with that part" {
  var plan = drawing()
  fill = plan.arena.insert(Item { name: "fill" })
  at(edit plan.arena, plan.style).parts = [fill]
  planted = plan.paste(plan.lift_and_move_key(fill, []))
  expect planted.added.size == 3 and planted.handles.size == 3
  expect plan.copy_of(plan.style, planted).parts == plan.copy_of(plan.pump, planted).shares
}
