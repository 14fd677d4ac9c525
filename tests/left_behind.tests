// References to the values of a piece that a planting neither adds nor reuses.
import arenas { Arena, Handle, Piece, Socket }
import ./items { Item, at, visit }

// A keyed symbol owns two keyless ports. An instance shares it, and a wire ends on its outlet.
data Circuit {
  arena: Arena<Item>,
  inlet: Handle,
  outlet: Handle,
  symbol: Handle,
  instance: Handle,
  wire: Handle,
}

fn circuit() -> Circuit {
  var arena = Arena<Item>.new()
  inlet = arena.insert(Item { name: "In" })
  outlet = arena.insert(Item { name: "Out" })
  symbol = arena.insert_shared("valve", Item { name: "symbol", parts: [inlet, outlet] }) catch _ {
    panic("the arena is new")
  }

  instance = arena.insert(Item { name: "instance", shares: [symbol] })
  wire = arena.insert(Item { name: "wire", anchors: [("port", outlet)] })
  Circuit { arena, inlet, outlet, symbol, instance, wire }
}

fn Circuit.piece(self) -> Piece<Item> { @arena.lift([@instance, @wire], visit) }

test "a wire that's pasted in place ends on the reused symbol's own port" {
  var home = circuit()
  piece = home.piece()
  expect piece.sockets.is_empty()

  planted = home.arena.plant(piece, visit, home.arena.original_connections(piece))
  new = planted.handles
  expect at(home.arena, new[home.wire]).anchors == [("port", home.outlet)]
  expect planted.added == [new[home.instance], new[home.wire]]
  expect Set.of(new.keys()) == Set.of([home.instance, home.wire, home.symbol])

  holders = home.arena.cut([home.symbol], visit).broken.map(broken => broken.holder)
  expect holders.size == 4 and Set.of(holders) == Set.of(planted.added + [home.instance, home.wire])
}

// The name of the socket for a value that's left behind.
fn named(label: Str, origin: Handle) -> Text { "{label}@{origin}" }

test "a wire is refused if its port is left behind, and isn't in the destination" {
  var home = circuit()
  piece = home.piece()
  _ = home.arena.remove(home.outlet)
  var arena = each(copy home.arena, circuit().arena)
  before = arena.handles()
  expect arena.plant(piece, visit) fails :unconnected([named("port", home.outlet)])
  expect arena.handles() == before
}

test "an optional end leads to the very port that was left behind, or else to none" {
  var home = circuit(), other = circuit()
  at(edit home.arena, home.wire) = Item { name: "wire", pin: home.outlet }
  piece = home.piece()

  in_place = home.arena.plant(piece, visit)
  expect at(home.arena, in_place.handles[home.wire]).pin == home.outlet

  elsewhere = other.arena.plant(piece, visit)
  expect elsewhere.added.size == 2
  expect at(other.arena, elsewhere.handles[home.wire]) == Item { name: "wire" }
}

test "what only a reused value shares is left behind too, even if it has a key" {
  var home = circuit(), other = circuit()
  paint = home.arena.insert_shared("paint", Item { name: "paint" })
  at(edit home.arena, home.symbol).shares = [paint]
  at(edit home.arena, home.wire).anchors = [("color", paint)]
  piece = home.piece()
  expect other.arena.plant(piece, visit) fails :unconnected([named("color", paint)])

  home.arena.clear_key(paint)
  new = home.arena.plant(piece, visit).handles
  expect at(home.arena, new[home.wire]).anchors == [("color", paint)]
  expect not new.has(paint) and home.arena.find("paint") is none
}

test "if no reference is left behind, values are added in the order that any link leads to them" {
  from = circuit()
  var arena = Arena<Item>.new()
  planted = arena.plant(from.arena.lift([from.wire, from.instance], visit), visit)
  expect planted.added.map(new => at(arena, new).name)
    == ["wire", "instance", "Out", "symbol", "In"]
  expect arena.handles() == planted.added
}

fn required(label: Str, origin: Handle) -> (Text, Socket) {
  (named(label, origin), Socket { label, origin, is_required: true })
}

fn connecting(name: Str, to: Handle) -> Map<Text, Handle> { Map.of_pairs([(name, to)]) }

test "a port is left behind once its symbol is there, and can be connected" {
  from = circuit()
  piece = from.piece()
  port = named("port", from.outlet)
  var arena = Arena<Item>.new()
  expect arena.left_behind(piece, visit).is_empty()

  first = arena.plant(piece, visit).handles
  outlet = first[from.outlet]
  expect arena.size() == 5 and at(arena, first[from.symbol]).parts[1] == outlet
  expect arena.left_behind(piece, visit) == Map.of_pairs([required("port", from.outlet)])
  expect arena.plant(piece, visit) fails :unconnected([port])
  expect arena.plant(piece, visit, connecting(port, from.outlet)) fails :bad_connection(port)
  expect arena.size() == 5

  second = arena.plant(piece, visit, connecting(port, outlet))
  expect second.added.size == 2 and not second.handles.has(from.outlet)
  expect [first, second.handles].all(new => at(arena, new[from.wire]).anchors == [("port", outlet)])
}

test "a port that isn't left behind in this planting can't be connected" {
  from = circuit()
  port = named("port", from.outlet)
  var arena = Arena<Item>.new()
  post = arena.insert(Item { name: "post" })
  expect arena.left_behind(from.piece(), visit).is_empty()
  expect arena.plant(from.piece(), visit, connecting(port, post)) fails :unknown_socket(port)
  expect arena.handles() == [post]
}

test "a connection comes before the very port, and may lead to any value" {
  var home = circuit()
  piece = home.piece()
  expect home.arena.left_behind(piece, visit) == Map.of_pairs([required("port", home.outlet)])

  end = each(home.inlet, home.wire)
  new = home.arena.plant(piece, visit, connecting(named("port", home.outlet), end)).handles
  expect at(home.arena, new[home.wire]).anchors == [("port", end)]
}

test "a port with a key is reused where that key is, and left behind where it isn't" {
  var from = circuit(), keyed = circuit(), keyless = circuit()
  from.arena.set_key(from.outlet, "valve/out")
  keyed.arena.set_key(keyed.outlet, "valve/out")
  piece = from.piece()

  expect keyed.arena.left_behind(piece, visit).is_empty()
  new = keyed.arena.plant(piece, visit).handles
  expect at(keyed.arena, new[from.wire]).anchors == [("port", keyed.outlet)]

  expect keyless.arena.left_behind(piece, visit) == Map.of_pairs([required("port", from.outlet)])
  expect keyless.arena.plant(piece, visit) fails :unconnected([named("port", from.outlet)])
}

test "a port that's selected, or that the wire shares, is copied" {
  var home = circuit(), selection: List<Handle> = [home.instance, home.wire]
  is_shared = each(false, true)
  if is_shared {
    at(edit home.arena, home.wire) = Item { name: "wire", shares: [home.outlet] }
  } else {
    selection.push(home.outlet)
  }

  piece = home.arena.lift(selection, visit)
  expect home.arena.left_behind(piece, visit).is_empty()
  planted = home.arena.plant(piece, visit)
  new = planted.handles
  expect planted.added == [new[home.instance], new[home.wire], new[home.outlet]]
  wire = at(home.arena, new[home.wire])
  expect wire.shares + wire.anchors.map(end => end.1) == [new[home.outlet]]
}

test "there's a socket for each label and value that's left behind, at any depth" {
  var home = circuit(), other = circuit()
  pin = home.arena.insert(Item { name: "Pin" })
  at(edit home.arena, home.outlet).parts = [pin]
  ends: List<(Text, Handle)> = [("port", home.outlet), ("port", pin), ("anchor", home.outlet)]
  at(edit home.arena, home.wire).anchors = ends
  piece = home.piece()

  expect other.arena.left_behind(piece, visit) == Map.of(ends, end => required(end.0, end.1))
  expect other.arena.plant(
    piece,
    visit,
    connecting(named("port", home.outlet), other.outlet),
  ) fails :unconnected([named("port", pin), named("anchor", home.outlet)])

  new = home.arena.plant(piece, visit).handles
  expect at(home.arena, new[home.wire]).anchors == ends
}

test "a socket is required only by an added value's external reference with its label" {
  var home = circuit()
  at(edit home.arena, home.symbol).anchors = [("pin", home.outlet)]
  label = each("pin", "anchor")
  at(edit home.arena, home.wire).pin = home.outlet
  at(edit home.arena, home.wire).anchors = [(label, home.outlet)]
  sockets = home.arena.left_behind(home.piece(), visit)
  expect sockets[named("pin", home.outlet)].is_required == (label == "pin")
  expect sockets.size == if label == "pin" { 1 } else { 2 }
}

test "a piece's own socket keeps its name, and one refusal names both kinds" {
  var from = circuit(), to = circuit()
  port = named("port", from.outlet)
  post = from.arena.insert(Item { name: "post" })
  at(edit from.arena, from.instance).anchors = [("port", post), (port, post)]
  piece = from.piece()
  expect to.arena.plant(piece, visit) fails :unconnected(["port", port, port + "#"])

  connections: Map<Text, Handle> =
    Map.of_pairs([("port", to.symbol), (port, to.inlet), (port + "#", to.outlet)])
  new = to.arena.plant(piece, visit, connections).handles
  expect at(to.arena, new[from.instance]).anchors == [("port", to.symbol), (port, to.inlet)]
  expect at(to.arena, new[from.wire]).anchors == [("port", to.outlet)]
}
