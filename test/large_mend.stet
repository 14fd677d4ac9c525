// Mends a chain of removals that runs either way, a group that loses most of its many children, and
// a ring of groups that would each own the next. A recursive search would crash here, and a
// quadratic step wouldn't finish.
import arenas { Arena, Handle, Links }

const length = 200_000

data Group { children: List<Handle> = [], end: Handle? = none }

fn visit(edit value: Group, edit links: Links) {
  links.droppable_owned_list(edit value.children)
  if edit value.end is some(end) { links.external(edit end, "end") }
}

fn remove_chain(is_reversed: Bool) {
  var arena = Arena<Group>.new()
  bystander = arena.insert(Group {})
  var chain = List.filled_by(length, _ => arena.insert(Group {}))
  if is_reversed { chain.reverse() }
  for n in 1..length {
    if edit arena.get(chain[n - 1]) is some(value) { value.end = chain[n] }
  }

  _ = arena.remove(chain[length - 1])
  start = Clock.monotonic()
  broken = arena.broken_references(visit)
  was_listed = Clock.monotonic()
  mended = arena.mend(visit, may_remove: true)
  Console.print("chain: list {was_listed - start}, mend {Clock.monotonic() - was_listed}")

  if broken.size != 1 { panic("the listing is wrong") }
  if mended.removed.size != length - 1 or arena.handles() != [bystander] { panic("a link is left") }
}

fn thin_out_group() {
  var arena = Arena<Group>.new(), table = Map<Handle, Handle>()
  children = List.filled_by(length, _ => arena.insert(Group {}))
  group = arena.insert(Group { children })
  for n, child in children {
    _ = arena.remove(child)
    if n % 4 == 0 { table[child] = arena.insert(Group {}) }
  }

  start = Clock.monotonic()
  mended = arena.mend(visit, table)
  Console.print("group: mend {Clock.monotonic() - start}")

  if mended.dropped.size != length - table.size { panic("a child isn't reported") }
  if arena.get(group) != Group { children: table.values() } { panic("the children are wrong") }
}

fn join_groups(is_ring: Bool) {
  var arena = Arena<Group>.new()
  lost = List.filled_by(length, _ => arena.insert(Group {}))
  groups = lost.map(child => arena.insert(Group { children: [child] }))
  for child in lost { _ = arena.remove(child) }
  var table = Map<Handle, Handle>()
  for n in 1..length { table[lost[n - 1]] = groups[n] }
  if is_ring { table[lost[length - 1]] = groups[0] }

  start = Clock.monotonic()
  mended = arena.mend(visit, table)
  Console.print("{if is_ring { "ring" } else { "row" }}: mend {Clock.monotonic() - start}")

  redirected = if is_ring { 0 } else { length - 1 }
  if mended.redirected.size != redirected or mended.dropped.size != length - redirected {
    panic("the wrong groups were joined")
  }
}

fn main() {
  remove_chain(is_reversed: false)
  remove_chain(is_reversed: true)
  thin_out_group()
  join_groups(is_ring: true)
  join_groups(is_ring: false)
}
