// What a snapshot costs, once an arena has been larger than it is.
import arenas { Arena, Handle }
import sim
import ./items { Item, visit }

type Removal = by_cut | one_at_a_time | by_mend

// Inserts values with keys, and removes them all. Returns their handles.
fn Removal.fill_and_empty(self, edit arena: Arena<Item>, count: Size) -> List<Handle> {
  post = arena.insert(Item { name: "post" })
  wires =
    List.filled_by(count, n => arena.insert_shared("{n}", Item { name: "wire", ends: [post] }))
  _ = arena.remove(post)
  match self {
    :by_cut => _ = arena.cut(wires, visit)
    :one_at_a_time => for wire in wires { _ = arena.remove(wire) }
    :by_mend => _ = arena.mend(visit, may_remove: true)
  }

  wires
}

test "snapshots of one value are small, however 200,000 others went" {
  set_time_limit(120s)
  var arena = Arena<Item>.new(), snapshots = List<Arena<Item>>()
  gone = each(Removal.all).fill_and_empty(edit arena, 200_000)
  only = arena.insert(Item { name: "only" })
  expect sim.bytes_allocated(() => for _ in 0..200 { snapshots.push(copy arena) }) < 10_000_000
  for n, snapshot in snapshots {
    expect snapshot.handles() == [only] and snapshot.get(only)?.name == "only"
    expect snapshot.get(gone[n]) is none and snapshot.key_of(gone[n]) is none
    expect snapshot.find("{n}") is none
  }
}
