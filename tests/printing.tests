// The wording. test/importer.sh checks that another package is allowed to print these.
import arenas { Arena, Handle, MendError, Role }
import ./items { Item, add, visit }

test "a role prints as it's written" {
  roles: List<Role> = [:owned, :shared, :external("layer"), :optional("pin")]
  expect "{roles}" == `[owned, shared, external("layer"), optional("pin")]`
}

test "a socket, a planting and a broken reference say what they are" {
  var arena = Arena<Item>.new()
  layer = add(edit arena, "layer")
  post = add(edit arena, "post")
  oak = arena.insert_shared("oak", Item { name: "oak" })
  bolt = add(edit arena, "bolt")
  sign = arena.insert(Item { name: "sign", parts: [bolt], shares: [oak], layer, pin: post })
  arrow = arena.insert(Item { name: "arrow", pin: sign })

  cut = arena.cut([sign], visit)
  expect "{cut.broken[0]}" == "optional(\"pin\") reference from {arrow} to {sign}"
  expect "{cut.piece.sockets["layer"]}" == "required socket \"layer\" for {layer}"
  expect "{cut.piece.sockets["pin"]}" == "optional socket \"pin\" for {post}"

  planted = arena.plant(cut.piece, visit, arena.original_connections(cut.piece))
  expect "{planted}" == "2 added, 1 reused"
}

test "a mend and its refusals say what happened" {
  var arena = Arena<Item>.new()
  layer = add(edit arena, "layer")
  sign = arena.insert(Item { name: "sign", layer })
  _ = arena.insert(Item { name: "arrow", pin: sign })
  _ = arena.remove(layer)

  broken = arena.broken_references(visit)
  expect "{MendError.stuck(broken)}" == "these can't be redirected or dropped: [{broken[0]}]"
  expect "{MendError.mishandled(broken[0])}" == "the visitor mishandled the {broken[0]}"
  expect "{MendError.bad_entry(layer, sign)}"
    == "the table leads {layer} to {sign}, which isn't in this arena"
  expect "{arena.mend(visit, may_remove: true)}" == "1 removed, 0 redirected, 1 dropped"
}

// Returns the text of the error that a call has to fail with.
fn refusal_of<T, E: Shown>(call: fn() -> T fails E) -> Text {
  _ = call() catch e { return "{e}" }
  panic("the call should be refused")
}

test "a refused planting names its first wrong connection, or else all that it lacks" {
  var source = Arena<Item>.new(), target = Arena<Item>.new()
  layer = add(edit source, "layer")
  sign = source.insert(Item { name: "sign", layer, anchors: [("end", add(edit source, "end"))] })
  piece = source.lift([sign], visit)
  post = add(edit target, "post")

  cases: List<(List<(Text, Handle)>, Text)> = [
    ([], "these sockets have to be connected: layer, end"),
    (
      [("layer", layer), ("peg", post)],
      `the socket "layer" is connected to something outside this arena`,
    ),
    ([("peg", post), ("layer", layer)], `the piece has no socket named "peg"`),
  ]

  for (connections, text) in cases {
    expect refusal_of(() => target.plant(piece, visit, Map.of_pairs(connections))) == text
    expect target.handles() == [post]
  }
}

test "a refused lift or key says what's missing or taken" {
  var arena = Arena<Item>.new()
  wheel = add(edit arena, "wheel")
  car = arena.insert_shared("car", Item { name: "car", parts: [wheel] })
  _ = arena.remove(wheel)

  expect refusal_of(() => arena.lift([wheel], visit))
    == "{wheel} is selected, but isn't in this arena"
  expect refusal_of(() => arena.lift([car], visit))
    == "{car} needs {wheel}, which isn't in this arena"
  expect refusal_of(() => arena.set_key(wheel, "wheel")) == "{wheel} isn't in this arena"
  expect refusal_of(() => arena.insert_shared("car", Item { name: "van" }))
    == `another value has the key "car"`
}
