// This file is only here for its proofs. A generic function is proved for the types and visitors
// that the package gives it, so these functions give it a value that may have any links at all.
import ./arenas { Arena, Cut, Handle, Links, Piece, Planted }

pub data Node {
  parts: List<Handle>,
  styles: List<Handle>,
  anchors: List<(Text, Handle)>,
  pins: List<(Text, Handle?)>,
}

fn visit(edit node: Node, edit links: Links) {
  for edit part in node.parts { links.owned(edit part) }
  for edit style in node.styles { links.shared(edit style) }
  for edit anchor in node.anchors { links.external(edit anchor.1, anchor.0) }
  for edit pin in node.pins { links.optional(edit pin.1, pin.0) }
}

pub fn lift(arena: Arena<Node>, selection: [Handle]) -> Piece<Node> { arena.lift(selection, visit) }

pub fn cut(edit arena: Arena<Node>, selection: [Handle]) -> Cut<Node> {
  arena.cut(selection, visit)
}

pub fn plant(
  edit arena: Arena<Node>,
  piece: Piece<Node>,
  connections: Map<Text, Handle>,
) -> Planted {
  arena.plant(piece, visit, connections)
}
