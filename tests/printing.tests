// The wording. test/importer.sh checks that another package is allowed to print these.
import arenas { Arena, MendError, Role }
import ./nodes { Node, add, visit }

test "a role prints as it's written" {
  roles: List<Role> = [:owned, :shared, :external("layer"), :optional("pin")]
  expect "{roles}" == `[owned, shared, external("layer"), optional("pin")]`
}

test "a socket, a planting and a broken reference say what they are" {
  var arena = Arena<Node>.new()
  layer = add(edit arena, "layer")
  post = add(edit arena, "post")
  oak = arena.insert_shared("oak", Node { name: "oak" })
  bolt = add(edit arena, "bolt")
  sign = arena.insert(Node { name: "sign", parts: [bolt], styles: [oak], layer, pin: post })
  arrow = arena.insert(Node { name: "arrow", pin: sign })

  cut = arena.cut([sign], visit)
  expect "{cut.broken[0]}" == "optional(\"pin\") reference from {arrow} to {sign}"
  expect "{cut.piece.sockets["layer"]}" == "required socket \"layer\" for {layer}"
  expect "{cut.piece.sockets["pin"]}" == "optional socket \"pin\" for {post}"

  planted = arena.plant(cut.piece, visit, arena.original_connections(cut.piece))
  expect "{planted}" == "2 added, 1 reused"
}

test "a mend and its refusals say what happened" {
  var arena = Arena<Node>.new()
  layer = add(edit arena, "layer")
  sign = arena.insert(Node { name: "sign", layer })
  _ = arena.insert(Node { name: "arrow", pin: sign })
  _ = arena.remove(layer)

  broken = arena.broken_references(visit)
  expect "{MendError.stuck(broken)}" == "these can't be redirected or dropped: [{broken[0]}]"
  expect "{MendError.mishandled(broken[0])}" == "the visitor mishandled the {broken[0]}"
  expect "{MendError.bad_entry(layer, sign)}"
    == "the table leads {layer} to {sign}, which isn't in this arena"
  expect "{arena.mend(visit, may_remove: true)}" == "1 removed, 0 redirected, 1 dropped"
}
