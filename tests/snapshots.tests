// What a snapshot costs, once an arena has been larger than it is.
import arenas { Arena, Handle }
import sim
import ./items { Item, at, visit }

type Removal = by_cut | one_at_a_time | by_mend

fn Removal.apply(self, edit arena: Arena<Item>, handles: [Handle]) {
  match self {
    :by_cut => _ = arena.cut(handles, visit)
    :one_at_a_time => for handle in handles { _ = arena.remove(handle) }
    :by_mend => {
      post = arena.insert(Item { name: "post" })
      for handle in handles { at(edit arena, handle).ends = [post] }
      _ = arena.remove(post)
      _ = arena.mend(visit, may_remove: true)
    }
  }
}

// Inserts values with keys, and removes them all. Returns their handles.
fn Removal.fill_and_empty(self, edit arena: Arena<Item>, count: Size) -> List<Handle> {
  handles = List.filled_by(count, n => arena.insert_shared("{n}", Item { name: "" }))
  @apply(edit arena, handles)
  handles
}

test "snapshots of one value are small, however 200,000 others went" {
  set_time_limit(120s)
  var arena = Arena<Item>.new(), snapshots = List<Arena<Item>>()
  gone = each(Removal.all).fill_and_empty(edit arena, 200_000)
  only = arena.insert(Item { name: "only" })
  expect sim.bytes_allocated(() => for _ in 0..200 { snapshots.push(copy arena) }) < 10_000_000
  for n, snapshot in snapshots {
    expect snapshot.handles() == [only] and snapshot.get(only)?.name == "only"
    expect snapshot.get(gone[n]) is none and snapshot.key_of(gone[n]) is none
    expect snapshot.find("{n}") is none
  }
}

type Count = Int where 0 <= it <= 2_000

type Change =
  | insert(Count)
  | plant(Count)
  | give_keys
  | clear_keys
  | keep_only(u8, Removal)
  | come_and_go(Count, Removal)
  | go_back_to_a_snapshot

type Changes = List<Change> where it.size <= 8

fn Change.apply(self, edit arena: Arena<Item>) {
  match self {
    :insert(count) => for _ in 0..count { _ = arena.insert(Item { name: "" }) }
    :plant(count) => {
      var source = Arena<Item>.new()
      handles = List.filled_by(count, _ => source.insert(Item { name: "" }))
      for handle in handles { source.set_key(handle, "{handle}") }
      _ = arena.plant(source.lift(handles, visit), visit)
    }
    :give_keys => for handle in arena.handles() { arena.set_key(handle, "{handle}") }
    :clear_keys => for handle in arena.handles() { arena.clear_key(handle) }
    :keep_only(count, removal) => {
      removal.apply(edit arena, arena.handles().last_items(max(arena.size() - count, 0)))
    }
    :come_and_go(count, removal) => _ = removal.fill_and_empty(edit arena, count)
    :go_back_to_a_snapshot => arena = copy arena
  }
}

fn snapshot_bytes(arena: Arena<Item>) -> Int {
  var snapshots = List<Arena<Item>>()
  sim.bytes_allocated(() => snapshots.push(copy arena))
}

test "whatever its history, a snapshot costs about as much as one of a new arena like it" (
  changes: Changes,
) {
  set_time_limit(120s)
  var arena = Arena<Item>.new()
  for change in changes {
    change.apply(edit arena)
    var alike = Arena<Item>.new()
    _ = alike.plant(arena.lift(arena.handles(), visit), visit)
    expect snapshot_bytes(arena) <= 3 * snapshot_bytes(alike)
  }
}
