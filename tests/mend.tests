import arenas { Arena, Handle, Planted, Reference }
import ./items { Item, at, contents, visit, visit_one_by_one }

data Diagram {
  arena: Arena<Item>,
  style: Handle,
  pump: Handle,
  valve: Handle,
  text: Handle,
  wire: Handle,
  tag: Handle,
  note: Handle,
  a: Handle,
  b: Handle,
}

fn diagram() -> Diagram {
  var arena = Arena<Item>.new()
  style = arena.insert(Item { name: "style" })
  pump = arena.insert(Item { name: "pump", symbols: [style] })
  valve = arena.insert(Item { name: "valve", symbols: [style] })
  text = arena.insert(Item { name: "text" })
  wire = arena.insert(Item { name: "wire", text, ends: [pump, valve] })
  tag = arena.insert(Item { name: "tag", ends: [wire] })
  note = arena.insert(Item { name: "note", about: pump })
  a = arena.insert(Item { name: "A", children: [pump, wire, valve] })
  b = arena.insert(Item { name: "B" })
  Diagram { arena, style, pump, valve, text, wire, tag, note, a, b }
}

// Cuts the pump, and plants it in place.
fn Diagram.move_pump(edit self) -> Planted {
  cut = @arena.cut([@pump], visit)
  @arena.plant(cut.piece, visit)
}

fn Diagram.wire_to_pump(self) -> Reference {
  Reference { holder: @wire, role: :external("end"), target: @pump }
}

fn Diagram.note_to_pump(self) -> Reference {
  Reference { holder: @note, role: :optional("about"), target: @pump }
}

fn Diagram.a_to(self, target: Handle) -> Reference {
  Reference { holder: @a, role: :owned, target }
}

test "a sound arena has nothing to mend" {
  var plan = diagram()
  before = contents(plan.arena)
  expect plan.arena.broken_references(visit).is_empty()
  mended = plan.arena.mend(visit)
  expect mended.redirected.is_empty() and mended.dropped.is_empty()
  expect contents(plan.arena) == before
}

test "a wire does without its text, and what a later cut breaks is listed" {
  var plan = diagram()
  _ = plan.arena.remove(plan.text)
  mended = plan.arena.mend(visit)
  expect mended.dropped == [Reference { holder: plan.wire, role: :owned, target: plan.text }]
  expect at(plan.arena, plan.wire).text is none and plan.arena.size() == 8

  _ = plan.arena.cut([plan.pump], visit)
  expect plan.arena.broken_references(visit)
    == [plan.wire_to_pump(), plan.note_to_pump(), plan.a_to(plan.pump)]
}

test "references follow a pump that's pasted in place, whether or not they're droppable" {
  var plan = diagram()
  planted = plan.move_pump()
  pump = planted.handles[plan.pump]
  expect planted.added == [pump, planted.handles[plan.style]]

  mended = if each(true, false) {
    plan.arena.mend(visit, planted.handles)
  } else {
    plan.arena.mend(visit_one_by_one, planted.handles)
  }

  expect mended.redirected == [plan.wire_to_pump(), plan.note_to_pump(), plan.a_to(plan.pump)]
  expect mended.dropped.is_empty() and plan.arena.size() == 10
  expect at(plan.arena, plan.a).children == [pump, plan.wire, plan.valve]
  expect at(plan.arena, plan.wire).ends == [pump, plan.valve]
  expect at(plan.arena, plan.valve).symbols == [plan.style]
  expect plan.arena.broken_references(visit).is_empty()
}

test "a pump that's put in another group leaves its old one" {
  var plan = diagram()
  planted = plan.move_pump()
  at(edit plan.arena, plan.b).children.push(planted.handles[plan.pump])
  mended = plan.arena.mend(visit, planted.handles)
  expect mended.redirected == [plan.wire_to_pump(), plan.note_to_pump()]
  expect mended.dropped == [plan.a_to(plan.pump)]
  expect at(plan.arena, plan.a).children == [plan.wire, plan.valve]
}

test "stuck references have a mend refused, and nothing is dropped" {
  var plan = diagram()
  _ = plan.arena.cut([plan.pump], visit)
  before = contents(plan.arena)
  end = plan.wire_to_pump()
  child = plan.a_to(plan.pump)
  expect plan.arena.mend(visit) fails :stuck([end])
  expect plan.arena.mend(visit_one_by_one) fails :stuck([end, child])
  expect contents(plan.arena) == before
}

test "a table that leads to another arena is refused, and one that leads to the valve isn't" {
  var plan = diagram(), other = Arena<Item>.new()
  cut = plan.arena.cut([plan.pump], visit)
  table = other.plant(cut.piece, visit).handles
  elsewhere = table[plan.pump]
  before = contents(plan.arena)
  expect plan.arena.mend(visit, table) fails :bad_entry(plan.pump, elsewhere)
  expect contents(plan.arena) == before

  _ = plan.arena.mend(visit, Map.of_pairs([(plan.pump, plan.valve)]))
  expect at(plan.arena, plan.wire).ends == [plan.valve, plan.valve]
  expect at(plan.arena, plan.note).about == plan.valve
  expect at(plan.arena, plan.a).children == [plan.wire, plan.valve]
}

test "an entry that no broken reference needs is ignored, wherever it leads" {
  var plan = diagram(), other = diagram()
  before = contents(plan.arena)
  _ = plan.arena.mend(visit, Map.of_pairs([(plan.pump, other.pump), (other.tag, other.wire)]))
  expect contents(plan.arena) == before
}

test "a handle that's held both ways is stuck only where it isn't droppable" {
  var plan = diagram()
  _ = plan.arena.remove(plan.pump)
  at(edit plan.arena, plan.wire).guides = [plan.pump, plan.pump]
  end = plan.wire_to_pump()
  expect plan.arena.mend(visit) fails :stuck([end])
}

test "every owner follows a value that had no owner before the mend" {
  var plan = diagram()
  at(edit plan.arena, plan.b).children = [plan.pump]
  table = plan.move_pump().handles
  _ = plan.arena.mend(visit, table)
  expect at(plan.arena, plan.a).children[0] == table[plan.pump]
  expect at(plan.arena, plan.b).children == [table[plan.pump]]
}
