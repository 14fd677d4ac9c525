// Compares listing and mending with a slow model on random tangles of items. The model reads the
// items' fields itself, and uses neither the visitor nor the package's searches.
import arenas { Arena, Handle, Mended, Reference, Role }
import random
import ./items { Item, at, contents, tangle, visit }

// A reference as it was before the mend, the number of the field that holds it, and where it leads.
data Held { was: Reference, field: Int, is_droppable: Bool, target: Handle }

fn Held.place(self) -> (Handle, Int, Handle) { (@was.holder, @field, @target) }

fn all_held(arena: Arena<Item>) -> List<Held> {
  var all = List<Held>()
  for holder in arena.handles() {
    item = at(arena, holder)
    fields: List<(Role, Bool, List<Handle>)> = [
      (:owned, false, item.parts),
      (:shared, false, item.shares),
      (:external("end"), false, item.ends),
      (:owned, true, item.children),
      (:shared, true, item.fonts),
      (:external("end"), true, item.guides),
      (:owned, true, list_of(item.text)),
      (:shared, true, list_of(item.style)),
      (:optional("pin"), true, list_of(item.pin)),
    ]

    for field, (role, is_droppable, targets) in fields {
      for target in targets {
        all.push(Held { was: Reference { holder, role, target }, field, is_droppable, target })
      }
    }
  }

  all
}

fn list_of(handle: Handle?) -> List<Handle> {
  if handle is some(target) { [target] } else { [] }
}

// Whether this is an owned reference whose target owns its holder, directly or not, or is its
// holder.
fn Held.is_on_loop(self, all: [Held]) -> Bool {
  var below = Set.of([@target])
  for _ in all {
    for link in all {
      if link.was.role is :owned and below.has(link.was.holder) { below.add(link.target) }
    }
  }

  @was.role is :owned and below.has(@was.holder)
}

type Outcome =
  | sound
  | bad_entry
  | stuck
  | redirected
  | dropped
  | kept_from_second_owner
  | kept_from_loop
  | removed_in_turn
  | redirected_and_dropped

// Returns all the outcomes that one random mend had.
fn try_mend(edit rng: random.Rng) -> List<Outcome> {
  var before = tangle(edit rng), table = Map<Handle, Handle>()
  handles = before.handles()
  for handle in handles {
    if rng.below(3) == 0 { _ = before.remove(handle) }
    if rng.below(3) > 0 { table[handle] = handles[rng.below(handles.size)] }
  }

  may_remove = rng.below(3) > 0
  var arena = copy before, held = all_held(before), outcomes = List<Outcome>()
  broken = held.filter(link => not before.has(link.target)).map(link => link.was)
  expect arena.broken_references(visit) == broken
  if broken.is_empty() { outcomes.push(:sound) }

  bad = broken.first_where(link => table.get(link.target) is some(entry) and not before.has(entry))
  if bad is some(reference) {
    (target, entry) = (reference.target, table[reference.target])
    expect arena.mend(visit, table, may_remove) fails :bad_entry(target, entry)
    expect contents(arena) == contents(before)
    return [:bad_entry]
  }

  owned = held.filter(link => link.was.role is :owned).map(link => link.target)
  for edit link in held {
    if before.has(link.target) { continue }
    entry = table.get(link.target) else continue
    if link.was.role is :owned and owned.has(entry) {
      outcomes.push(:kept_from_second_owner)
    } else {
      link.target = entry
    }
  }

  proposed = copy held
  for edit link in held {
    if link.target != link.was.target and link.is_on_loop(proposed) {
      link.target = link.was.target
      outcomes.push(:kept_from_loop)
    }
  }

  stuck =
    held.filter(link => not link.is_droppable and not before.has(link.target)).map(link => link.was)
  if not stuck.is_empty() and not may_remove {
    expect arena.mend(visit, table) fails :stuck(stuck)
    expect contents(arena) == contents(before)
    return [:stuck]
  }

  var left = Set.of(before.handles())
  for _ in 0..before.size() {
    for link in held {
      if not link.is_droppable and not left.has(link.target) { left.swap_remove(link.was.holder) }
      if link.was.role is :owned and not left.has(link.was.holder) { left.swap_remove(link.target) }
    }
  }

  held.retain(link => left.has(link.was.holder))
  mended = arena.mend(visit, table, may_remove)
  expect mended == Mended {
    removed: Set.of(before.handles()).difference(left),
    redirected: held
      .filter(link => left.has(link.target) and link.target != link.was.target)
      .map(link => link.was),
    dropped: held.filter(link => not left.has(link.target)).map(link => link.was),
  }

  check_what_is_left(arena, before, left, held.filter(link => left.has(link.target)))
  if not mended.redirected.is_empty() { outcomes.push(:redirected) }
  if not mended.dropped.is_empty() { outcomes.push(:dropped) }
  if mended.removed.size > stuck.size { outcomes.push(:removed_in_turn) }
  if held.any(link => link.target != link.was.target and not left.has(link.target)) {
    outcomes.push(:redirected_and_dropped)
  }

  outcomes
}

fn check_what_is_left(arena: Arena<Item>, before: Arena<Item>, left: Set<Handle>, kept: [Held]) {
  expect Set.of(arena.handles()) == left
  expect all_held(arena).map(link => link.place()) == kept.map(link => link.place())
  for handle in before.handles() {
    if left.has(handle) { expect at(arena, handle).name == at(before, handle).name }
    key = before.key_of(handle)
    expect arena.key_of(handle) == if left.has(handle) { key } else { none }
    if key is some(text) { expect (arena.find(text) is none) == not left.has(handle) }
  }

  // Whatever the rules did, the document can be saved.
  expect arena.broken_references(visit).is_empty()
  expect arena.lift(arena.handles(), visit).sockets.is_empty()
}

test "listing and mending agree with the model" (seed: u64) {
  var rng = random.new(seed)
  _ = try_mend(edit rng)
}

// This doesn't use the rules. Its tables are all good, so that every mend is carried out.
test "whatever the table, a mend makes no new loop of ownership" (seed: u64) {
  var rng = random.new(seed)
  for _ in 0..20 {
    var arena = tangle(edit rng)
    gone = arena.handles()[1..].filter(_ => rng.below(3) == 0)
    for handle in gone { _ = arena.remove(handle) }
    left = arena.handles()
    table = Map.of(gone, handle => (handle, left[rng.below(left.size)]))
    before = all_held(arena).map(link => link.was)
    _ = arena.mend(visit, table, may_remove: true)
    after = all_held(arena)
    expect after.all(link => before.has(link.was) or not link.is_on_loop(after))
  }
}

test "the random mends often reach every outcome" {
  var rng = random.new(1), counts = Map<Outcome, Int>()
  for _ in 0..20_000 {
    for outcome in Set.of(try_mend(edit rng)) { counts.increment(outcome) }
  }

  expect Outcome.all.all(outcome => counts[outcome] >= 100)
}
