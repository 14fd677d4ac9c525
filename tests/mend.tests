import arenas { Arena, Handle, Links, Mended, Planted, Reference }
import ./items { Item, at, contents, visit, visit_one_by_one }

data Diagram {
  arena: Arena<Item>,
  style: Handle,
  pump: Handle,
  valve: Handle,
  text: Handle,
  wire: Handle,
  tag: Handle,
  note: Handle,
  a: Handle,
  b: Handle,
}

fn diagram() -> Diagram {
  var arena = Arena<Item>.new()
  style = arena.insert(Item { name: "style" })
  pump = arena.insert(Item { name: "pump", shares: [style] })
  valve = arena.insert(Item { name: "valve", shares: [style] })
  text = arena.insert(Item { name: "text" })
  wire = arena.insert(Item { name: "wire", text, ends: [pump, valve] })
  tag = arena.insert(Item { name: "tag", ends: [wire] })
  note = arena.insert(Item { name: "note", pin: pump })
  a = arena.insert(Item { name: "A", children: [pump, wire, valve] })
  b = arena.insert(Item { name: "B" })
  Diagram { arena, style, pump, valve, text, wire, tag, note, a, b }
}

// Cuts the pump, and plants it in place.
fn Diagram.move_pump(edit self) -> Planted {
  cut = @arena.cut([@pump], visit)
  @arena.plant(cut.piece, visit)
}

fn Diagram.wire_to_pump(self) -> Reference {
  Reference { holder: @wire, role: :external("end"), target: @pump }
}

fn Diagram.note_to_pump(self) -> Reference {
  Reference { holder: @note, role: :optional("pin"), target: @pump }
}

fn Diagram.a_to(self, target: Handle) -> Reference {
  Reference { holder: @a, role: :owned, target }
}

test "a sound arena has nothing to mend" {
  var plan = diagram()
  before = contents(plan.arena)
  expect plan.arena.broken_references(visit).is_empty()
  mended = plan.arena.mend(visit, may_remove: each(false, true))
  expect mended == Mended { removed: Set(), redirected: [], dropped: [] }
  expect contents(plan.arena) == before
}

test "a wire does without its text, and what a later cut breaks is listed" {
  var plan = diagram()
  _ = plan.arena.remove(plan.text)
  mended = plan.arena.mend(visit)
  expect mended.dropped == [Reference { holder: plan.wire, role: :owned, target: plan.text }]
  expect at(plan.arena, plan.wire).text is none
  expect mended.removed.is_empty() and plan.arena.size() == 8

  _ = plan.arena.cut([plan.pump], visit)
  expect plan.arena.broken_references(visit)
    == [plan.wire_to_pump(), plan.note_to_pump(), plan.a_to(plan.pump)]
}

test "references follow a pump that's pasted in place, whether or not they're droppable" {
  var plan = diagram()
  planted = plan.move_pump()
  pump = planted.handles[plan.pump]
  expect planted.added == [pump, planted.handles[plan.style]]

  mended = if each(true, false) {
    plan.arena.mend(visit, planted.handles)
  } else {
    plan.arena.mend(visit_one_by_one, planted.handles)
  }

  expect mended.redirected == [plan.wire_to_pump(), plan.note_to_pump(), plan.a_to(plan.pump)]
  expect mended.dropped.is_empty() and mended.removed.is_empty() and plan.arena.size() == 10
  expect at(plan.arena, plan.a).children == [pump, plan.wire, plan.valve]
  expect at(plan.arena, plan.wire).ends == [pump, plan.valve]
  expect at(plan.arena, plan.valve).shares == [plan.style]
  expect plan.arena.broken_references(visit).is_empty()
}

test "a pump that's put in another group leaves its old one" {
  var plan = diagram()
  planted = plan.move_pump()
  at(edit plan.arena, plan.b).children.push(planted.handles[plan.pump])
  mended = plan.arena.mend(visit, planted.handles)
  expect mended.redirected == [plan.wire_to_pump(), plan.note_to_pump()]
  expect mended.dropped == [plan.a_to(plan.pump)]
  expect at(plan.arena, plan.a).children == [plan.wire, plan.valve]
}

test "stuck references have a mend refused, and nothing is dropped" {
  var plan = diagram()
  _ = plan.arena.cut([plan.pump], visit)
  before = contents(plan.arena)
  end = plan.wire_to_pump()
  child = plan.a_to(plan.pump)
  expect plan.arena.mend(visit) fails :stuck([end])
  expect plan.arena.mend(visit_one_by_one) fails :stuck([end, child])
  expect contents(plan.arena) == before
}

test "a table that leads to another arena is refused, and one that leads to the valve isn't" {
  var plan = diagram(), other = Arena<Item>.new()
  cut = plan.arena.cut([plan.pump], visit)
  table = other.plant(cut.piece, visit).handles
  elsewhere = table[plan.pump]
  before = contents(plan.arena)
  pump = plan.pump
  expect plan.arena.mend(visit, table, may_remove: each(false, true)) fails :bad_entry(
    pump, elsewhere,
  )
  expect contents(plan.arena) == before

  _ = plan.arena.mend(visit, Map.of_pairs([(plan.pump, plan.valve)]))
  expect at(plan.arena, plan.wire).ends == [plan.valve, plan.valve]
  expect at(plan.arena, plan.note).pin == plan.valve
  expect at(plan.arena, plan.a).children == [plan.wire, plan.valve]
}

test "an entry that no broken reference needs is ignored, wherever it leads" {
  var plan = diagram(), other = diagram()
  before = contents(plan.arena)
  _ = plan.arena.mend(visit, Map.of_pairs([(plan.pump, other.pump), (other.tag, other.wire)]))
  expect contents(plan.arena) == before
}

test "a handle that's held both ways is stuck only where it isn't droppable" {
  var plan = diagram()
  _ = plan.arena.remove(plan.pump)
  at(edit plan.arena, plan.wire).guides = [plan.pump, plan.pump]
  end = plan.wire_to_pump()
  expect plan.arena.mend(visit) fails :stuck([end])
}

test "every owner follows a value that had no owner before the mend" {
  var plan = diagram()
  at(edit plan.arena, plan.b).children = [plan.pump]
  table = plan.move_pump().handles
  _ = plan.arena.mend(visit, table)
  expect at(plan.arena, plan.a).children[0] == table[plan.pump]
  expect at(plan.arena, plan.b).children == [table[plan.pump]]
}

test "moving one of a part's two owners leaves the other stuck, or has it removed" {
  var arena = Arena<Item>.new()
  part = arena.insert(Item { name: "part" })
  a = arena.insert(Item { name: "A", parts: [part] })
  b = arena.insert(Item { name: "B", parts: [part] })
  cut = arena.cut([a], visit)
  table = arena.plant(cut.piece, visit).handles
  stuck = Reference { holder: b, role: :owned, target: part }
  expect arena.mend(visit, table) fails :stuck([stuck])

  mended = arena.mend(visit, table, may_remove: true)
  expect "{mended}" == "1 removed, 0 redirected, 0 dropped" and mended.removed == Set.of([b])
  expect arena.handles() == [table[a], table[part]]
}

test "deleting the pump takes the wire, its text and its tag, if removal is allowed" {
  var plan = diagram()
  plan.arena.set_key(plan.tag, "t")
  _ = plan.arena.cut([plan.pump], visit)
  expect plan.arena.mend(visit, may_remove: true) == Mended {
    removed: Set.of([plan.wire, plan.text, plan.tag]),
    redirected: [],
    dropped: [plan.note_to_pump(), plan.a_to(plan.pump), plan.a_to(plan.wire)],
  }

  expect plan.arena.find("t") is none and plan.arena.size() == 5
  expect plan.arena.lift(plan.arena.handles(), visit).sockets.is_empty()
}

test "a reference that's redirected to what's then removed counts only as dropped" {
  var plan = diagram()
  _ = plan.arena.remove(plan.pump)
  _ = plan.arena.remove(plan.valve)
  expect plan.arena.mend(visit, Map.of_pairs([(plan.pump, plan.tag)]), may_remove: true) == Mended {
    removed: Set.of([plan.wire, plan.text, plan.tag]),
    redirected: [],
    dropped: [
      plan.note_to_pump(),
      plan.a_to(plan.pump),
      plan.a_to(plan.wire),
      plan.a_to(plan.valve),
    ],
  }

  expect plan.arena.handles() == [plan.style, plan.note, plan.a, plan.b]
  expect at(plan.arena, plan.a).children.is_empty() and at(plan.arena, plan.note).pin is none
}

test "a removed holder takes the part that it's redirected to, but not one that had an owner" {
  var plan = diagram()
  _ = plan.arena.remove(plan.pump)
  _ = plan.arena.remove(plan.text)
  unowned = plan.arena.mend(visit, Map.of_pairs([(plan.text, plan.note)]), may_remove: true)
  expect unowned.removed == Set.of([plan.wire, plan.tag, plan.note])

  plan = diagram()
  _ = plan.arena.remove(plan.pump)
  _ = plan.arena.remove(plan.text)
  owned = plan.arena.mend(visit, Map.of_pairs([(plan.text, plan.valve)]), may_remove: true)
  expect owned.removed == Set.of([plan.wire, plan.tag])
}

test "the references that a removal breaks don't follow the table" {
  var plan = diagram()
  _ = plan.arena.remove(plan.pump)
  mended = plan.arena.mend(visit, Map.of_pairs([(plan.wire, plan.b)]), may_remove: true)
  expect mended.removed.has(plan.tag) and mended.redirected.is_empty()
  expect at(plan.arena, plan.a).children == [plan.valve]
}

// Forgets to take a dropped child out of its list.
fn keep_children(edit item: Item, edit links: Links) {
  children = item.children
  visit(edit item, edit links)
  item.children = children
}

test "a mend that's refused for its visitor removes nothing" {
  var plan = diagram()
  _ = plan.arena.remove(plan.pump)
  before = contents(plan.arena)
  child = plan.a_to(plan.pump)
  expect plan.arena.mend(keep_children, may_remove: true) fails :mishandled(child)
  expect contents(plan.arena) == before
}

test "a chain of removals leaves the rest of the diagram as it was, whichever way it runs" {
  var plan = diagram()
  before = contents(plan.arena)
  var chain = List.filled_by(200_000, _ => plan.arena.insert(Item { name: "bead" }))
  if each(false, true) { chain.reverse() }
  for n in 1..chain.size { at(edit plan.arena, chain[n - 1]).ends = [chain[n]] }
  _ = plan.arena.remove(chain[chain.size - 1])
  expect plan.arena.broken_references(visit).size == 1
  expect plan.arena.mend(visit, may_remove: true).removed.size == chain.size - 1
  expect contents(plan.arena) == before
}
