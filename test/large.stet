// Moves a chain of owners that's far deeper than any stack, in which every link has a socket of its
// own under one label. A recursive search would crash here, and a quadratic step wouldn't finish.
import arenas { Arena, Handle, Links, Piece }
import json { Json }

const length = 200_000

data Bead is Json { next: Handle? = none, color: Handle? = none, hook: Handle? = none }

fn visit(edit bead: Bead, edit links: Links) {
  if edit bead.next is some(next) { links.owned(edit next) }
  if edit bead.color is some(color) { links.shared(edit color) }
  if edit bead.hook is some(hook) { links.external(edit hook, "hook") }
}

fn main() {
  var arena = Arena<Bead>.new(), head: Handle? = none
  for n in 0..length {
    key = "color {n / 2}"
    color = arena.find(key) else arena.insert_shared(key, Bead {})
    hook = arena.insert(Bead {})
    head = arena.insert(Bead { next: head, color, hook })
    if edit arena.get(hook) is some(bead) { bead.hook = head }
  }

  size = arena.size()
  start = Clock.monotonic()
  cut = arena.cut([head else panic("the chain isn't empty")], visit)
  was_cut = Clock.monotonic()
  piece = json.decode<Piece<Bead>>(json.encode(cut.piece))
  was_read = Clock.monotonic()
  planted = arena.plant(piece, visit, arena.original_connections(piece))
  was_planted = Clock.monotonic()
  Console.print("cut {was_cut - start}, JSON {was_read - was_cut}, plant {was_planted - was_read}")

  if cut.removed.size != length or cut.broken.size != length { panic("the cut is wrong") }
  if piece.sockets.size != length { panic("the sockets are wrong") }
  if planted.added.size != length or arena.size() != size { panic("the planting is wrong") }
  for broken in cut.broken {
    if arena.get(planted.handles[broken.target])?.hook != broken.holder { panic("a hook is wrong") }
  }
}
