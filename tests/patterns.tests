// Draws values whose type has the strictest rule that there can be about which handles are equal:
// they have to be equal just as they are now, or just as they are in the right result.
import arenas { Arena, Handle, Links }

type Kind = part | style | end | anchor | loose_end

data Slot { kind: Kind, target: Handle? }

// For each slot that has a handle, the first slot with the same one.
type Pattern = List<Int?>

// With no `allowed` patterns, there's no rule.
data Panel { slots: List<Slot> = [], allowed: List<Pattern> = [], is_backward: Bool = false }
  where allowed.is_empty() or allowed.has(pattern_of(slots))

fn pattern_of(slots: [Slot]) -> Pattern {
  slots.map(
    slot => slots.find_where(other => other.target is not none and other.target == slot.target)
  )
}

fn Slot.pass(edit self, edit links: Links) {
  match @kind {
    :part => links.droppable_owned(edit @target)
    :style => links.droppable_shared(edit @target)
    :end => if edit @target is some(end) { links.external(edit end, "end") }
    :anchor => if edit @target is some(anchor) { links.external(edit anchor, "anchor") }
    :loose_end => links.optional(edit @target, "end")
  }
}

fn visit_plainly(edit panel: Panel, edit links: Links) {
  for edit slot in panel.slots { slot.pass(edit links) }
}

// Passes the slots in the opposite order each time, so they never come back just as expected.
fn visit_to_and_fro(edit panel: Panel, edit links: Links) {
  var slots = panel.slots
  for n in 0..slots.size {
    slots[if panel.is_backward { slots.size - 1 - n } else { n }].pass(edit links)
  }

  panel = Panel { slots, allowed: panel.allowed, is_backward: not panel.is_backward }
}

type Post = Int where 0 <= it < 4

// Posts, and a panel whose slots lead to them.
data Board { arena: Arena<Panel>, posts: List<Handle>, panel: Handle }

fn board(slots: [(Kind, Post)]) -> Board {
  var arena = Arena<Panel>.new()
  posts = List.filled_by(4, _ => arena.insert(Panel {}))
  panel =
    arena.insert(Panel { slots: slots.map(((kind, post)) => Slot { kind, target: posts[post] }) })
  Board { arena, posts, panel }
}

fn Board.slots_of(self, panel: Handle) -> List<Slot> {
  (@arena.get(panel) else panic("the panel is here")).slots
}

// Allows the panel only the pattern that it has, and that of this result.
fn Board.restrict(edit self, result: [Slot]) {
  allowed: List<Pattern> = [pattern_of(@slots_of(@panel)), pattern_of(result)]
  if edit @arena.get(@panel) is some(panel) { panel.allowed = allowed }
}

// Pastes the panel back, with its nth socket connected to `choices[n]`, if that's a post. Returns
// the new panel.
fn Board.paste(edit self, choices: [Post?], visit: pure fn(edit Panel, edit Links)) -> Handle {
  piece = @arena.lift([@panel], visit)
  var connections = @arena.original_connections(piece)
  for n, name in piece.sockets.keys() {
    if choices[n] is some(post) {
      connections[name] = @posts[post]
    } else if not piece.sockets[name].is_required {
      connections.swap_remove(name)
    }
  }

  @arena.plant(piece, visit, connections).handles[@panel]
}

// Two plantings give out different handles, so their targets are compared by age.
fn Board.ages_in(self, panel: Handle) -> List<Int?> {
  @slots_of(panel).map(slot => @arena.handles().find_where(handle => handle == slot.target))
}

test "a value is planted alike, whatever it demands of which handles are equal" (
  slots: [(Kind, Post); 5],
  choices: [Post?; 5],
) {
  var strict = board(slots), plain = copy strict
  right = plain.paste(choices, visit_plainly)
  strict.restrict(plain.slots_of(right))
  pasted = strict.paste(choices, visit_to_and_fro)
  expect strict.ages_in(pasted) == plain.ages_in(right)
}

type Fate = stays | goes | gives_way_to(Post)

test "a value is mended alike, whatever it demands of which handles are equal" (
  slots: [(Kind, Post); 5],
  fates: [Fate; 4],
) {
  var strict = board(slots), table = Map<Handle, Handle>()
  var heirs = copy strict.posts
  for n, post in strict.posts {
    if fates[n] is :stays { continue }
    _ = strict.arena.remove(post)
    heirs[n] = strict.arena.insert(Panel {})
  }

  for n, post in strict.posts {
    if fates[n] is :gives_way_to(heir) { table[post] = heirs[heir] }
  }

  var plain = copy strict
  right = plain.arena.mend(visit_plainly, table, may_remove: true)
  if plain.arena.has(plain.panel) { strict.restrict(plain.slots_of(plain.panel)) }
  expect strict.arena.mend(visit_to_and_fro, table, may_remove: true) == right
  expect strict.arena.get(strict.panel)?.slots == plain.arena.get(plain.panel)?.slots
}
