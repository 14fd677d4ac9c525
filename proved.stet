// This file is only here for its proofs. A generic function is proved for the types and visitors
// that the package gives it, so these functions give it a value that may have any links at all.
// They also prove what's only true of a visitor that makes no mistakes.
part proofs/visitor

import ./arenas {
  Arena, Cut, Handle, Job, Link, Links, Piece, Planted, Role, Wiring, disobeys, links_of, rewired,
}

pub data Node {
  parts: List<Handle>,
  styles: List<Handle>,
  anchors: List<(Text, Handle)>,
  pins: List<(Text, Handle?)>,
}

pub fn lift(arena: Arena<Node>, selection: [Handle]) -> Piece<Node> { arena.lift(selection, visit) }

pub fn cut(edit arena: Arena<Node>, selection: [Handle]) -> Cut<Node> {
  arena.cut(selection, visit)
}

pub fn plant(
  edit arena: Arena<Node>,
  piece: Piece<Node>,
  connections: Map<Text, Handle>,
) -> Planted {
  plant_with(edit arena, piece, visit, connections)
}

// Each mention of `visit` is a different closure to the prover, so these claims take it as an
// argument.
fn plant_with(
  edit arena: Arena<Node>,
  piece: Piece<Node>,
  visitor: pure fn(edit Node, edit Links),
  connections: Map<Text, Handle>,
) -> Planted {
  // A piece as `lift` or `cut` made it is accepted just when it's well connected.
  claim if piece.is_whole(visitor) { succeeds == is_well_connected(old arena, piece, connections) }

  prove every node: Node {
    every wiring: Frozen<Wiring> { not disobeys(node, wiring, visitor) }
  } by {
    visitor_obeys(node, wiring, visitor)
  }

  arena.plant(piece, visitor, connections)
}

spec fn is_well_connected(
  arena: Arena<Node>,
  piece: Piece<Node>,
  connections: Map<Text, Handle>,
) -> Bool {
  (every name, socket in piece.sockets { connections.has(name) or not socket.is_required })
    and every name, handle in connections { piece.sockets.has(name) and arena.has(handle) }
}
