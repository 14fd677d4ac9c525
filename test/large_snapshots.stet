// Empties a large arena one value at a time, and takes snapshots of what's left. Then it inserts
// and removes at several sizes. If each removal resized the arena's tables, that wouldn't finish.
import arenas { Arena }

const count = 200_000

fn main() {
  var arena = Arena<Int>.new()
  handles = List.filled_by(count, n => arena.insert_shared("{n}", n))
  start = Clock.monotonic()
  for handle in handles { _ = arena.remove(handle) }
  only = arena.insert(0)
  was_emptied = Clock.monotonic()
  snapshots = List.filled_by(200, _ => copy arena)
  Console.print("remove {was_emptied - start}, snapshots {Clock.monotonic() - was_emptied}")
  if snapshots.any(snapshot => snapshot.handles() != [only]) { panic("a snapshot is wrong") }

  // Some of these are just where a table grows or shrinks.
  for size in [count, count / 4, count / 4 - 1, 32_768, 1] {
    while arena.size() < size { _ = arena.insert(0) }
    for handle in arena.handles()[size..] { _ = arena.remove(handle) }
    before = Clock.monotonic()
    for n in 0..count { _ = arena.remove(arena.insert(n)) }
    Console.print("insert and remove at {size}: {Clock.monotonic() - before}")
  }
}
