// References to the values of a piece that a planting neither adds nor reuses.
import arenas { Arena, Handle, Links, Piece }

data Item {
  name: Text,
  parts: List<Handle> = [],
  shares: List<Handle> = [],
  ends: List<(Text, Handle)> = [],
  loose_end: Handle? = none,
}

fn visit(edit item: Item, edit links: Links) {
  for edit part in item.parts { links.owned(edit part) }
  for edit other in item.shares { links.shared(edit other) }
  for edit end in item.ends { links.external(edit end.1, end.0) }
  links.optional(edit item.loose_end, "port")
}

fn at(arena: Arena<Item>, handle: Handle) -> edit Item {
  arena.get(handle) else panic("the test expects this item to exist")
}

// A keyed symbol owns two keyless ports. An instance shares it, and a wire ends on its outlet.
data Diagram {
  arena: Arena<Item>,
  inlet: Handle,
  outlet: Handle,
  symbol: Handle,
  instance: Handle,
  wire: Handle,
}

fn diagram() -> Diagram {
  var arena = Arena<Item>.new()
  inlet = arena.insert(Item { name: "In" })
  outlet = arena.insert(Item { name: "Out" })
  symbol = arena.insert_shared("valve", Item { name: "symbol", parts: [inlet, outlet] }) catch _ {
    panic("the arena is new")
  }

  instance = arena.insert(Item { name: "instance", shares: [symbol] })
  wire = arena.insert(Item { name: "wire", ends: [("port", outlet)] })
  Diagram { arena, inlet, outlet, symbol, instance, wire }
}

fn Diagram.piece(self) -> Piece<Item> { @arena.lift([@instance, @wire], visit) }

test "a wire that's pasted in place ends on the reused symbol's own port" {
  var home = diagram()
  piece = home.piece()
  expect piece.sockets.is_empty()

  planted = home.arena.plant(piece, visit, home.arena.original_connections(piece))
  new = planted.handles
  expect at(home.arena, new[home.wire]).ends == [("port", home.outlet)]
  expect planted.added == [new[home.instance], new[home.wire]]
  expect Set.of(new.keys()) == Set.of([home.instance, home.wire, home.symbol])

  holders = home.arena.cut([home.symbol], visit).broken.map(broken => broken.holder)
  expect holders.size == 4 and Set.of(holders) == Set.of(planted.added + [home.instance, home.wire])
}

// The name of the socket for a value that's left behind.
fn named(label: Str, origin: Handle) -> Text { "{label}@{origin}" }

test "a wire is refused if its port is left behind, and isn't in the destination" {
  var home = diagram()
  piece = home.piece()
  _ = home.arena.remove(home.outlet)
  var arena = each(copy home.arena, diagram().arena)
  before = arena.handles()
  expect arena.plant(piece, visit) fails :unconnected([named("port", home.outlet)])
  expect arena.handles() == before
}

test "an optional end leads to the very port that was left behind, or else to none" {
  var home = diagram(), other = diagram()
  at(edit home.arena, home.wire) = Item { name: "wire", loose_end: home.outlet }
  piece = home.piece()

  in_place = home.arena.plant(piece, visit)
  expect at(home.arena, in_place.handles[home.wire]).loose_end == home.outlet

  elsewhere = other.arena.plant(piece, visit)
  expect elsewhere.added.size == 2
  expect at(other.arena, elsewhere.handles[home.wire]) == Item { name: "wire" }
}

test "what only a reused value shares is left behind too, even if it has a key" {
  var home = diagram(), other = diagram()
  paint = home.arena.insert_shared("paint", Item { name: "paint" })
  at(edit home.arena, home.symbol).shares = [paint]
  at(edit home.arena, home.wire).ends = [("color", paint)]
  piece = home.piece()
  expect other.arena.plant(piece, visit) fails :unconnected([named("color", paint)])

  home.arena.clear_key(paint)
  new = home.arena.plant(piece, visit).handles
  expect at(home.arena, new[home.wire]).ends == [("color", paint)]
  expect not new.has(paint) and home.arena.find("paint") is none
}

test "if no reference is left behind, values are added in the order that any link leads to them" {
  from = diagram()
  var arena = Arena<Item>.new()
  planted = arena.plant(from.arena.lift([from.wire, from.instance], visit), visit)
  expect planted.added.map(new => at(arena, new).name)
    == ["wire", "instance", "Out", "symbol", "In"]
  expect arena.handles() == planted.added
}
