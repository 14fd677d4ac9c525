// Mends whose tables would have a value own itself.
import arenas { Arena, Handle, Links, Mended, Reference }
import bytes
import json
import ./items { Item, at, contents, visit }

fn owned(holder: Handle, target: Handle) -> Reference { Reference { holder, role: :owned, target } }

// The pump has been cut, and the table leads it to the outer group.
data Nest {
  arena: Arena<Item>,
  pump: Handle,
  inner: Handle,
  outer: Handle,
  wire: Handle,
  table: Map<Handle, Handle>,
}

fn nest(is_droppable: Bool) -> Nest {
  var arena = Arena<Item>.new()
  pump = arena.insert(Item { name: "pump" })
  inner = arena.insert(
    if is_droppable {
      Item { name: "inner", children: [pump] }
    } else {
      Item { name: "inner", parts: [pump] }
    }
  )

  outer = arena.insert(Item { name: "outer", children: [inner] })
  wire = arena.insert(Item { name: "wire", ends: [pump] })
  _ = arena.cut([pump], visit)
  Nest { arena, pump, inner, outer, wire, table: Map.of_pairs([(pump, outer)]) }
}

test "a wire follows the table to the outer group, but the inner group doesn't" {
  var plan = nest(is_droppable: true)
  expect plan.arena.mend(visit, plan.table) == Mended {
    removed: Set(),
    redirected: [Reference { holder: plan.wire, role: :external("end"), target: plan.pump }],
    dropped: [owned(plan.inner, plan.pump)],
  }

  expect at(plan.arena, plan.wire).ends == [plan.outer]
  expect at(plan.arena, plan.inner).children.is_empty()
  expect plan.arena.cut([plan.inner], visit).removed == Set.of([plan.inner])
}

test "a reference that would close a loop is stuck if it isn't droppable" {
  var plan = nest(is_droppable: false)
  before = contents(plan.arena)
  part = owned(plan.inner, plan.pump)
  expect plan.arena.mend(visit, plan.table) fails :stuck([part])
  expect contents(plan.arena) == before

  expect plan.arena.mend(visit, plan.table, may_remove: true).removed == Set.of([plan.inner])
  expect at(plan.arena, plan.outer).children.is_empty()
  expect at(plan.arena, plan.wire).ends == [plan.outer]
}

fn visit_children_first(edit item: Item, edit links: Links) {
  links.droppable_owned_list(edit item.children)
  for edit other in item.shares { links.shared(edit other) }
  for edit end in item.ends { links.external(edit end, "end") }
}

test "only a loop of ownership is held back, and the mend's report reads back" {
  var arena = Arena<Item>.new()
  lost = arena.insert(Item { name: "lost" })
  inner = arena.insert(Item { name: "inner", children: [lost], shares: [lost], ends: [lost] })
  outer = arena.insert(Item { name: "outer", children: [inner] })
  _ = arena.remove(lost)

  mended = arena.mend(visit_children_first, Map.of_pairs([(lost, outer)]))
  expect "{mended}" == "0 removed, 2 redirected, 1 dropped"
  expect at(arena, inner) == Item { name: "inner", shares: [outer], ends: [outer] }

  form = concat([
    `{"removed":[],"redirected":[{"holder":"I","role":"shared","target":"L"},`,
    `{"holder":"I","role":{"external":"end"},"target":"L"}],`,
    `"dropped":[{"holder":"I","role":"owned","target":"L"}]}`,
  ]).utf8_lossy()
  expect json.encode(mended) == form.replace("I", "{inner}").replace("L", "{lost}")
  expect json.decode<Mended>(json.encode(mended)) == mended
  expect bytes.try_decode<Mended>(bytes.encode(mended)) == mended
}

// Groups with no owners, each of which has lost its one child.
data Groups { arena: Arena<Item>, groups: List<Handle>, lost: List<Handle> }

fn groups(count: Size) -> Groups {
  var arena = Arena<Item>.new()
  lost = List.filled_by(count, _ => arena.insert(Item { name: "child" }))
  groups = lost.map(child => arena.insert(Item { name: "group", children: [child] }))
  _ = arena.cut(lost, visit)
  Groups { arena, groups, lost }
}

// For each pair, leads the lost child of the first group to the second. Returns what each then
// owns.
fn Groups.mend(edit self, pairs: [(Int, Int)]) -> List<List<Int>> {
  _ = @arena.mend(visit, Map.of(pairs, ((from, to)) => (@lost[from], @groups[to])))
  @groups.map(group => at(@arena, group).children.filter_map(child => @groups.find(child)))
}

test "just the redirections that would lie on a loop stay broken" {
  (a, b, c) = (0, 1, 2)
  var alone = groups(3), each_other = groups(3), in_a_row = groups(3)
  expect alone.mend([(a, a)]) == [[], [], []]
  expect each_other.mend([(a, b), (b, a), (c, a)]) == [[], [], [a]]
  expect in_a_row.mend([(a, b), (c, a)]) == [[b], [], [a]]
}

test "of two owners of a lost child, only the one on the loop loses it" {
  var plan = groups(2)
  at(edit plan.arena, plan.groups[1]).children = [plan.lost[0]]
  expect plan.mend([(0, 0)]) == [[], [0]]
}

test "a loop that was already there stays, and its lost child is redirected" {
  var plan = groups(2)
  (a, b) = (plan.groups[0], plan.groups[1])
  at(edit plan.arena, a).children.push(b)
  at(edit plan.arena, b).children = [a]
  new = plan.arena.insert(Item { name: "new" })
  mended = plan.arena.mend(visit, Map.of_pairs([(plan.lost[0], new)]))
  expect mended == Mended { removed: Set(), redirected: [owned(a, plan.lost[0])], dropped: [] }
  expect at(plan.arena, a).children == [new, b] and at(plan.arena, b).children == [a]
}

test "a loop counts even if a removal would have opened it" {
  var plan = groups(2)
  (a, b) = (plan.groups[0], plan.groups[1])
  at(edit plan.arena, b).ends = [plan.lost[1]]
  at(edit plan.arena, b).children = []
  at(edit plan.arena, b).parts = [plan.lost[0]]
  at(edit plan.arena, a).children = [b]
  mended = plan.arena.mend(visit, Map.of_pairs([(plan.lost[0], a)]), may_remove: true)
  expect mended == Mended { removed: Set.of([b]), redirected: [], dropped: [owned(a, b)] }
}
