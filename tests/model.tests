// Compares the package with a slow model on random documents. The model reads the items'
// fields itself, and uses neither the visitor nor the package's searches.
import arenas { Arena, Handle, Piece, Planted, Reference, Socket }
import json
import random
import ./items { Item, add, at, contents, visit }

// Makes up to eight items with random parts, shares, layers and pins, which include loops, repeats
// and a few that dangle. There are only five keys, so two documents often have some in common.
fn document(edit rng: random.Rng) -> Arena<Item> {
  var arena = Arena<Item>.new()
  handles = List.filled_by(1 + rng.below(8), n => add(edit arena, "item {n}"))
  for handle in handles {
    edit item = at(edit arena, handle)
    item.parts = some_of(edit rng, handles, rng.below(3) * rng.below(2))
    item.shares = some_of(edit rng, handles, rng.below(3) * rng.below(2))
    item.layer = some_of(edit rng, handles, rng.below(2)).first()
    item.pin = some_of(edit rng, handles, rng.below(2)).first()
    key = "key {rng.below(5)}"
    if rng.below(2) == 0 and arena.find(key) is none { arena.set_key(handle, key) }
  }

  if handles.size > 1 and rng.below(5) == 0 { _ = arena.remove(handles[0]) }
  arena
}

// Adds an item that shares a keyed one, and refers to what that owns and shares. Documents seldom
// have one by chance, and it's what leaves a value behind.
fn add_wire(edit rng: random.Rng, edit arena: Arena<Item>) -> Handle {
  key = "key {rng.below(5)}"
  symbol = arena.find(key) else arena.insert_shared(key, Item { name: "symbol" })
  ports = some_of(edit rng, arena.handles(), 2)
  at(edit arena, symbol).parts.push(ports[0])
  at(edit arena, symbol).shares.push(ports[1])
  ends = some_of(edit rng, ports, 2)
  arena.insert(Item { name: "wire", shares: [symbol], layer: ends[0], pin: ends[1] })
}

// Returns a later version of an arena. Keys have moved to shared values, and a value may have gone.
fn drifted(edit rng: random.Rng, source: Arena<Item>) -> Arena<Item> {
  var arena = copy source
  shared = source.handles()
    .flat_map(holder => at(source, holder).shares)
    .filter(target => source.has(target))
  for holder in source.handles() {
    key = source.key_of(holder) else continue
    if rng.below(3) == 0 or shared.is_empty() { continue }
    heir = some_of(edit rng, shared, 1)[0]
    arena.clear_key(holder)
    arena.set_key(heir, key)
    at(edit arena, heir).name = "renamed"
  }

  if arena.size() > 1 and rng.below(3) == 0 {
    _ = arena.remove(some_of(edit rng, arena.handles(), 1)[0])
  }

  arena
}

fn some_of(edit rng: random.Rng, handles: [Handle], count: Int) -> List<Handle> {
  List.filled_by(count, _ => handles[rng.below(handles.size)])
}

fn references(arena: Arena<Item>, holders: [Handle]) -> List<Reference> {
  var all = List<Reference>()
  for holder in holders {
    item = arena.get(holder) else continue
    for target in item.parts { all.push(Reference { holder, role: :owned, target }) }
    for target in item.shares { all.push(Reference { holder, role: :shared, target }) }
    if item.layer is some(target) {
      all.push(Reference { holder, role: :external("layer"), target })
    }

    if item.pin is some(target) {
      all.push(Reference { holder, role: :optional("pin"), target })
    }
  }

  all
}

fn closure(arena: Arena<Item>, start: [Handle], follows: fn(Reference) -> Bool) -> Set<Handle> {
  var found = Set.of(start)
  for _ in 0..arena.size() {
    for link in references(arena, found.keys()) {
      if follows(link) { found.add(link.target) }
    }
  }

  found
}

fn carried(arena: Arena<Item>, selection: [Handle]) -> Set<Handle> {
  closure(arena, selection, link => link.role is :owned | :shared)
}

fn check_piece(source: Arena<Item>, selection: [Handle], piece: Piece<Item>) {
  inside = carried(source, selection)
  expect Set.of(piece.handles()) == inside and Set.of(piece.selection) == Set.of(selection)
  expect inside.all(handle => piece.get(handle) == source.get(handle))

  var sockets = Set<(Text, Handle, Bool)>()
  for link in references(source, inside.keys()) {
    if inside.has(link.target) { continue }
    if link.role is :external(label) { sockets.add((label, link.target, true)) }
    if link.role is :optional(label) { sockets.add((label, link.target, false)) }
  }

  expect piece.sockets.size == sockets.size
  expect piece.sockets.all(
    (_, socket) => sockets.has((socket.label, socket.origin, socket.is_required))
  )
}

type Outcome =
  | not_lifted
  | refused
  | refused_for_left_behind
  | all_added
  | some_reused
  | some_kept
  | copied_to_stay_apart
  | some_left_behind
  | nothing_broken
  | some_broken

fn try_cut(edit rng: random.Rng) -> Outcome {
  before = document(edit rng)
  var arena = copy before
  selection = some_of(edit rng, before.handles(), rng.below(4))
  is_whole = carried(before, selection).all(handle => before.has(handle))
  cut = arena.cut(selection, visit) catch _ {
    expect not is_whole and contents(arena) == contents(before)
    return :not_lifted
  }

  expect is_whole
  check_piece(before, selection, cut.piece)
  owned = closure(before, selection, link => link.role is :owned)
  expect cut.removed == owned
  expect contents(arena) == contents(before).filter((handle, _) => not owned.has(handle))

  broken = references(arena, arena.handles()).filter(link => owned.has(link.target))
  expect cut.broken.size == broken.size
  expect broken.all(link => cut.broken.count(x => x == link) == broken.count(x => x == link))
  if broken.is_empty() { :nothing_broken } else { :some_broken }
}

fn try_plant(edit rng: random.Rng, keep_sharing: Bool) -> Outcome {
  var paste = draw_paste(edit rng, keep_sharing) else return :not_lifted
  model = paste.model()
  for name, _ in model.left_behind {
    if rng.below(3) == 0 { paste.connect(edit rng, name) }
  }

  paste.check(model)
}

// A piece, where it came from, and how it's to be planted.
data Paste {
  source: Arena<Item>,
  selection: List<Handle>,
  piece: Piece<Item>,
  destination: Arena<Item>,
  keep_sharing: Bool,
  connections: Map<Text, Handle> = Map(),
}

// Connects most of the piece's own sockets. Returns none if the selection can't be lifted.
fn draw_paste(edit rng: random.Rng, keep_sharing: Bool) -> Paste? {
  var source = document(edit rng)
  var selection = some_of(edit rng, source.handles(), rng.below(4))
  if rng.below(2) == 0 { selection.push(add_wire(edit rng, edit source)) }
  lifted = source.lift(selection, visit) catch _ {
    expect not carried(source, selection).all(handle => source.has(handle))
    return none
  }

  piece = json.decode<Piece<Item>>(json.encode(lifted))
  check_piece(source, selection, piece)

  destination = match rng.below(5) {
    0 => copy source
    1 | 2 => drifted(edit rng, source)
    else => document(edit rng)
  }

  var paste = Paste { source, selection, piece, destination, keep_sharing }
  for name in paste.piece.sockets.keys() {
    if rng.below(4) > 0 { paste.connect(edit rng, name) }
  }

  paste
}

fn Paste.connect(edit self, edit rng: random.Rng, name: Str) {
  @connections[name] = some_of(edit rng, @destination.handles(), 1)[0]
}

// What a paste should do with the piece's values, however it's connected.
data Model {
  by_key: Map<Handle, Handle>,
  // The matches by key, and the values that are kept as themselves.
  matches: Map<Handle, Handle>,
  to_add: Set<Handle>,
  // Whether a value is added only so that it doesn't merge with another.
  copies_to_stay_apart: Bool,
  left_behind: Map<Text, Socket>,
}

fn Paste.model(self) -> Model {
  inside = carried(@source, @selection)
  by_key = Map.of_pairs(
    inside.filter_map(handle => (handle, try @destination.find(try @source.key_of(handle))))
  )
  here = inside.filter(handle => {
    @keep_sharing
      and @destination.has(handle)
      and not @selection.has(handle)
      and not by_key.has(handle)
  })

  // None is kept if another value is reused as it.
  fewest = needed(@source, @selection, by_key, here)
  very = here.filter(handle => by_key.all((other, found) => found != handle or fewest.has(other)))
  to_add = needed(@source, @selection, by_key, very)
  links = references(@source, to_add.keys())
  var matches = copy by_key
  for link in links {
    if link.role is :shared and very.has(link.target) { matches[link.target] = link.target }
  }

  var left_behind = Map<Text, Socket>()
  for link in links {
    origin = link.target
    if not inside.has(origin) or to_add.has(origin) or matches.has(origin) { continue }
    label = if link.role is :external(_) { "layer" } else { "pin" }
    left_behind["{label}@{origin}"] = Socket { label, origin, is_required: label == "layer" }
  }

  Model { by_key, matches, to_add, copies_to_stay_apart: to_add != fewest, left_behind }
}

// Returns the values that are added, if these can be reused for their keys, and those as
// themselves.
fn needed(
  source: Arena<Item>,
  selection: [Handle],
  by_key: Map<Handle, Handle>,
  very: Set<Handle>,
) -> Set<Handle> {
  closure(source, selection.filter(handle => not by_key.has(handle)), link => {
    link.role is :owned
      or (link.role is :shared and not by_key.has(link.target) and not very.has(link.target))
  })
}

// Returns each socket of the planting by its name, with where it should lead.
fn Paste.ends(self, model: Model) -> Map<Text, (Socket, Handle?)> {
  var ends = Map<Text, (Socket, Handle?)>()
  for name, socket in @piece.sockets { ends[name] = (socket, @connections.get(name)) }
  for name, socket in model.left_behind {
    very = if @destination.has(socket.origin) { some(socket.origin) } else { none }
    ends[name] = (socket, @connections.get(name) else very)
  }

  ends
}

// Plants the piece in a copy of the destination, and compares what happens with the model.
fn Paste.check(self, model: Model) -> Outcome {
  var arena = copy @destination
  expect arena.left_behind(@piece, visit, @keep_sharing) == model.left_behind

  lacking =
    @ends(model).filter((_, (socket, end)) => socket.label == "layer" and end is none).keys()
  planted = arena.plant(@piece, visit, @connections, @keep_sharing) catch e {
    expect e is :unconnected(names) and names.sorted() == lacking.sorted()
    expect not lacking.is_empty() and contents(arena) == contents(@destination)
    is_left_behind = lacking.any(name => model.left_behind.has(name))
    return if is_left_behind { :refused_for_left_behind } else { :refused }
  }

  expect lacking.is_empty()
  @check_table(model, planted)
  @check_values(model, planted, arena)
  check_no_strays(arena, @selection, planted)

  if model.copies_to_stay_apart { return :copied_to_stay_apart }
  if not model.left_behind.is_empty() { return :some_left_behind }
  if planted.handles.any((handle, new) => new == handle and not model.by_key.has(handle)) {
    return :some_kept
  }

  if planted.handles.size > model.to_add.size { :some_reused } else { :all_added }
}

fn Paste.check_table(self, model: Model, planted: Planted) {
  (new, to_add, matches) = (planted.handles, model.to_add, model.matches)
  expect Set.of(new.keys()) == to_add.union(Set.of(matches.keys()))
  expect matches.all((handle, existing) => to_add.has(handle) or new[handle] == existing)
  expect Set.of(planted.added) == Set.of(to_add.map(handle => new[handle]))
  expect planted.added.size == to_add.size

  // Nothing merges, and keeping sharing never adds a value that wouldn't be added anyway.
  expect Set.of(new.values()).size == new.size
  expect needed(@source, @selection, model.by_key, Set()).has_all(to_add)

  // With no reference left behind, values are added in the order that any link leads to them.
  inside = carried(@source, @selection)
  linked = closure(@source, @selection.filter(handle => not matches.has(handle)), link => {
    inside.has(link.target) and (link.role is :owned or not matches.has(link.target))
  })

  expect not model.left_behind.is_empty() or planted.added == linked.map(handle => new[handle])
}

fn Paste.check_values(self, model: Model, planted: Planted, arena: Arena<Item>) {
  new = planted.handles
  ends = Map.of(@ends(model).values(), ((socket, end)) => ((socket.label, socket.origin), end))
  var expected = contents(@destination)
  for handle in model.to_add {
    item = at(@source, handle)
    translated = Item {
      name: item.name,
      parts: item.parts.map(part => new[part]),
      shares: item.shares.map(other => new[other]),
      layer: new_end(item.layer, "layer", new, ends),
      pin: new_end(item.pin, "pin", new, ends),
    }

    key = if model.by_key.has(handle) { none } else { @source.key_of(handle) }
    expected[new[handle]] = (translated, key)
  }

  expect contents(arena) == expected and arena.size() == @destination.size() + model.to_add.size
  expect references(arena, planted.added).all(link => arena.has(link.target))
}

fn new_end(
  end: Handle?,
  label: Str,
  new: Map<Handle, Handle>,
  ends: Map<(Text, Handle), Handle?>,
) -> Handle? {
  target = try end
  if new.has(target) { new[target] } else { ends[(label, target)] }
}

fn check_no_strays(arena: Arena<Item>, selection: [Handle], planted: Planted) {
  selected = selection.map(handle => planted.handles[handle]).filter(new => planted.added.has(new))
  reached = closure(arena, selected, link => {
    link.role is :owned | :shared and planted.added.has(link.target)
  })

  expect reached == Set.of(planted.added)
}

test "cutting and planting agree with the model" (seed: u64) {
  var rng = random.new(seed)
  _ = try_cut(edit rng)
  _ = try_plant(edit rng, keep_sharing: false)
  _ = try_plant(edit rng, keep_sharing: true)
}

test "the random documents often reach every outcome" {
  var rng = random.new(1), counts = Map<Outcome, Int>()
  for _ in 0..8_000 {
    counts.increment(try_cut(edit rng))
    counts.increment(try_plant(edit rng, keep_sharing: false))
    counts.increment(try_plant(edit rng, keep_sharing: true))
  }

  expect Outcome.all.all(outcome => counts[outcome] >= 100)
}
