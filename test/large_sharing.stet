// Duplicates many shapes in place, each with a keyless style of its own, and keeps their sharing. A
// quadratic step wouldn't finish.
import arenas { Arena, Handle, Links }

const shape_count = 200_000

data Shape { style: Handle? = none }

fn visit(edit shape: Shape, edit links: Links) { links.droppable_shared(edit shape.style) }

fn main() {
  var arena = Arena<Shape>.new()
  styles = List.filled_by(shape_count, _ => arena.insert(Shape {}))
  shapes = styles.map(style => arena.insert(Shape { style }))
  piece = arena.lift(shapes, visit)

  start = Clock.monotonic()
  sockets = arena.left_behind(piece, visit, keep_sharing: true)
  was_asked = Clock.monotonic()
  planted = arena.plant(piece, visit, keep_sharing: true)
  was_planted = Clock.monotonic()
  Console.print("ask {was_asked - start}, plant {was_planted - was_asked}")

  if not sockets.is_empty() { panic("the sockets are wrong") }
  if planted.added.size != shape_count or arena.size() != 3 * shape_count {
    panic("more or less than the shapes was added")
  }

  for at, shape in shapes {
    if planted.handles[shape] == shape { panic("a shape wasn't copied") }
    if arena.get(planted.handles[shape])?.style != styles[at] { panic("a style wasn't kept") }
  }

  // A small piece takes no longer for the arena's being large.
  one = arena.lift([shapes[0]], visit)
  was_lifted = Clock.monotonic()
  for _ in 0..shape_count { _ = arena.plant(one, visit, keep_sharing: true) }
  Console.print("plant one at a time {Clock.monotonic() - was_lifted}")
  if arena.size() != 4 * shape_count { panic("a style was copied") }
}
