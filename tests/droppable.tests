// Lifting, cutting and planting take no notice of whether a reference is droppable.
import arenas { Arena, Handle, Links, Reference }
import json
import random
import ./items { Item, at, contents, tangle, visit, visit_one_by_one }

test "a droppable owned or shared handle that finds nothing has a lift refused" {
  var arena = Arena<Item>.new()
  gone = arena.insert(Item { name: "gone" })
  holder = arena.insert(
    each(
      Item { name: "group", children: [gone] },
      Item { name: "title", fonts: [gone] },
      Item { name: "wire", text: gone },
      Item { name: "pump", style: gone },
    )
  )

  _ = arena.remove(gone)
  expect arena.lift([holder], visit) fails :dangling(Reference { holder, target: gone, .. })
}

test "a droppable external handle makes a socket that has to be connected" {
  var arena = Arena<Item>.new()
  left = arena.insert(Item { name: "left" })
  right = arena.insert(Item { name: "right" })
  box = arena.insert(Item { name: "box", guides: [left] })
  piece = arena.lift([box], visit)
  expect arena.plant(piece, visit) fails :unconnected(["end"])

  planted = arena.plant(piece, visit, Map.of_pairs([("end", right)]))
  expect at(arena, planted.handles[box]).guides == [right]
}

// Cuts a value and pastes it in place. Returns all that the calls reported.
fn move(
  edit arena: Arena<Item>,
  selected: Handle,
  visitor: pure fn(edit Item, edit Links),
) -> Text {
  cut = arena.cut([selected], visitor)
  sockets = arena.left_behind(cut.piece, visitor)
  report = "{json.encode(cut.piece)} {cut.removed.keys()} {cut.broken} {sockets}"

  // Every move gives out the same handles, so that two can be compared.
  Random.bytes.answer_next(List.filled(8, u8(7)))
  planted = arena.plant(cut.piece, visitor, arena.original_connections(cut.piece))
  "{report} {json.encode(planted)}"
}

test "a move is the same whether or not the references are droppable" (seed: u64) {
  var rng = random.new(seed)
  var arena = tangle(edit rng)
  var twin = copy arena
  selected = arena.handles()[0]
  expect move(edit arena, selected, visit) == move(edit twin, selected, visit_one_by_one)
  expect contents(arena) == contents(twin)
  expect arena.broken_references(visit) == twin.broken_references(visit_one_by_one)
}
