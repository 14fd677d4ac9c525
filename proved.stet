// This file is only here for its proofs. A generic function is proved for the types and visitors
// that the package gives it, so these functions give it a value that may have any links at all.
// They also prove what's only true of a visitor that makes no mistakes.
part proofs/visitor
part proofs/mended_node

import ./arenas {
  Arena, Cut, Handle, Job, Link, Links, Mended, Mending, Piece, PlantError, Planted, Planting,
  Reference, Repairs, Role, Wiring, disobeys, links_of, links_with, misrepairs, repaired, rewired,
}

pub data Node {
  name: Text,
  parts: List<Handle>,
  styles: List<Handle>,
  anchors: List<(Text, Handle)>,
  pins: List<(Text, Handle?)>,
  // These are passed as droppable.
  children: List<Handle>,
  fonts: List<Handle>,
  guides: List<Handle>,
  guide_label: Text,
  caption: Handle?,
  theme: Handle?,
}

pub fn lift(arena: Arena<Node>, selection: [Handle]) -> Piece<Node> { arena.lift(selection, visit) }

pub fn cut(edit arena: Arena<Node>, selection: [Handle]) -> Cut<Node> {
  arena.cut(selection, visit)
}

pub fn plant(
  edit arena: Arena<Node>,
  piece: Piece<Node>,
  connections: Map<Text, Handle>,
  keep_sharing: Bool,
) -> Planted {
  plant_with(edit arena, piece, visit, connections, keep_sharing)
}

// Each mention of `visit` is a different closure to the prover, so these claims take it as an
// argument.
fn plant_with(
  edit arena: Arena<Node>,
  piece: Piece<Node>,
  visitor: pure fn(edit Node, edit Links),
  connections: Map<Text, Handle>,
  keep_sharing: Bool,
) -> Planted {
  spec left_behind = (old arena).left_behind(piece, visitor, keep_sharing)

  // A piece as `lift` or `cut` made it is accepted just when it's well connected.
  claim if piece.is_whole(visitor) {
    succeeds == (old arena).is_well_connected(piece.sockets, left_behind, connections)
  }

  // Each handle is replaced in its own place, and nothing else about a value changes.
  claim if succeeds {
    planting = Planting.of(old arena, piece, left_behind, connections, result)
    every handle, new in result.handles {
      if result.added.has(new) {
        piece.get(handle) is some(original)
          and arena.get(new) is some(node)
          and is_planted_as(original, node, planting)
      }
    }
  }

  prove every node: Node {
    every wiring: Frozen<Wiring> { not disobeys(node, wiring, visitor) }
  } by {
    visitor_obeys(node, wiring, visitor)
  }

  // The claims of `plant` speak of this call, so making it shows that it returns.
  listed = arena.left_behind(piece, visitor, keep_sharing)

  // A refusal can only be about the connections. Without this, the search for that is too long.
  prove every error: PlantError {
    if piece.is_whole(visitor)
        and arena.justifies_refusal(error, piece, visitor, listed, connections) {
      not arena.is_well_connected(piece.sockets, listed, connections)
    }
  } by {
    if error is :unconnected(names) { prove names.has(names[0]) }
  }

  planted = arena.plant(piece, visitor, connections, keep_sharing)
  spec done = Planting.of(old arena, piece, listed, connections, planted)
  prove every handle, new in planted.handles {
    if planted.added.has(new)
        and piece.get(handle) is some(original)
        and arena.get(new) is some(node) {
      is_planted_as(original, node, done)
    }
  } by {
    if piece.get(handle) is some(original) and arena.get(new) is some(node) {
      rewired_is_planted(original, node, done, visitor)
    }
  }

  planted
}

spec fn is_planted_as(original: Node, planted: Node, planting: Planting<Node>) -> Bool {
  table = planting.table
  planted.name == original.name
    and planted.parts.size == original.parts.size
    and planted.styles.size == original.styles.size
    and planted.anchors.size == original.anchors.size
    and planted.pins.size == original.pins.size
    and (every i, part in original.parts { table.get(part) == planted.parts[i] })
    and (every i, style in original.styles { table.get(style) == planted.styles[i] })
    and (every i, anchor in original.anchors {
      planted.anchors[i].0 == anchor.0
        and is_new_end(anchor.0, anchor.1, planted.anchors[i].1, planting)
    })
    and (every i, pin in original.pins {
      planted.pins[i].0 == pin.0 and is_new_end(pin.0, pin.1, planted.pins[i].1, planting)
    })
    and are_droppables_planted_as(original, planted, planting)
}

// A droppable handle is planted like any other with its role, so none is dropped.
spec fn are_droppables_planted_as(original: Node, planted: Node, planting: Planting<Node>) -> Bool {
  table = planting.table
  planted.children.size == original.children.size
    and planted.fonts.size == original.fonts.size
    and planted.guides.size == original.guides.size
    and planted.guide_label == original.guide_label
    and (every i, child in original.children { table.get(child) == planted.children[i] })
    and (every i, font in original.fonts { table.get(font) == planted.fonts[i] })
    and (every i, guide in original.guides {
      is_new_end(original.guide_label, guide, planted.guides[i], planting)
    })
    and is_entry_of(original.caption, planted.caption, table)
    and is_entry_of(original.theme, planted.theme, table)
}

spec fn is_entry_of(before: Handle?, after: Handle?, table: Map<Handle, Handle>) -> Bool {
  target = before else return after is none
  table.has(target) and after == table.get(target)
}

// Whether an external or optional handle with this label should go from `before` to `after`.
spec fn is_new_end(label: Str, before: Handle?, after: Handle?, planting: Planting<Node>) -> Bool {
  target = before else return after is none
  if planting.piece.get(target) is none {
    return any name, socket in planting.piece.sockets {
      socket.label == label and socket.origin == target and after == planting.connections.get(name)
    }
  }

  if planting.table.has(target) { return after == planting.table.get(target) }
  very_value = if planting.destination.has(target) { some(target) } else { none }
  any name, socket in planting.left_behind {
    socket.label == label
      and socket.origin == target
      and after == (planting.connections.get(name) else very_value)
  }
}

pub fn broken_references(arena: Arena<Node>) -> List<Reference> { arena.broken_references(visit) }

pub fn mend(edit arena: Arena<Node>, table: Map<Handle, Handle>, may_remove: Bool) -> Mended {
  mend_with(edit arena, visit, table, may_remove)
}

fn mend_with(
  edit arena: Arena<Node>,
  visitor: pure fn(edit Node, edit Links),
  table: Map<Handle, Handle>,
  may_remove: Bool,
) -> Mended {
  spec mending = Mending {
    graph: (old arena).graph(visitor),
    undroppable: (old arena).graph(visitor, :undroppable),
    table,
  }

  // So what `mend` claims of removals and stuck references always applies.
  claim mending.is_consistent()

  // It's refused just when a needed entry is outside the arena, or a reference is stuck and removal
  // isn't allowed.
  claim succeeds == (mending.has_good_entries() and (may_remove or mending.has_just_stuck([])))

  // Each handle is redirected in its own place or dropped, and nothing else about a value changes.
  claim if succeeds {
    every handle: Handle {
      if arena.get(handle) is some(node) {
        (old arena).get(handle) is some(original)
          and is_mended_as(handle, original, node, mending, result.removed)
      }
    }
  }

  // The claims speak of these calls, so making them shows that they return.
  graph = arena.graph(visitor)
  undroppable = arena.graph(visitor, :undroppable)
  prove every handle, links in graph {
    arena.get(handle) is some(node)
      and links == node.links()
      and undroppable[handle] == node.undroppable_links()
  }

  proof undroppables_are_links(arena, mending)
  prove every node: Node {
    every holder: Handle {
      every repairs: Frozen<Repairs> {
        if node.undroppable_links().all(link => repairs.new_end(holder, link) is not none) {
          not misrepairs(node, holder, repairs, visitor)
        }
      }
    }
  } by {
    visitor_repairs(node, holder, repairs, visitor)
  }

  prove every stuck: List<Reference> {
    if not stuck.is_empty() and mending.has_just_stuck(stuck) { not mending.has_just_stuck([]) }
  } by {
    prove stuck.has(stuck[0])
  }

  mended = arena.mend(visitor, table, may_remove)
  prove every handle: Handle {
    if arena.get(handle) is some(node) and (old arena).get(handle) is some(original) {
      is_mended_as(handle, original, node, mending, mended.removed)
    }
  } by {
    if arena.get(handle) is some(node) and (old arena).get(handle) is some(original) {
      undroppables_have_ends(mending, mended.removed, handle)
      repaired_is_mended(handle, original, node, mending, mended.removed, visitor)
    }
  }

  mended
}

spec fn is_mended_as(
  holder: Handle,
  original: Node,
  node: Node,
  mending: Mending,
  removed: Set<Handle>,
) -> Bool {
  opaque
  node.name == original.name
    and node.parts.size == original.parts.size
    and node.styles.size == original.styles.size
    and node.anchors.size == original.anchors.size
    and node.pins.size == original.pins.size
    and (every i, part in original.parts {
      mended_end(holder, part, :owned, mending, removed) == node.parts[i]
    })
    and (every i, style in original.styles {
      mended_end(holder, style, :shared, mending, removed) == node.styles[i]
    })
    and (every i, anchor in original.anchors {
      node.anchors[i].0 == anchor.0
        and mended_end(holder, anchor.1, :external(anchor.0), mending, removed) == node.anchors[i].1
    })
    and (every i, pin in original.pins {
      node.pins[i] == (pin.0, mended_end(holder, pin.1, :optional(pin.0), mending, removed))
    })
    and node.children == mended_list(holder, original.children, :owned, mending, removed)
    and node.fonts == mended_list(holder, original.fonts, :shared, mending, removed)
    and node.guides
      == mended_list(holder, original.guides, :external(original.guide_label), mending, removed)
    and node.guide_label == original.guide_label
    and node.caption == mended_end(holder, original.caption, :owned, mending, removed)
    and node.theme == mended_end(holder, original.theme, :shared, mending, removed)
}

spec fn mended_end(
  holder: Handle,
  handle: Handle?,
  role: Role,
  mending: Mending,
  removed: Set<Handle>,
) -> Handle? {
  mending.new_end(holder, Link { role, target: try handle }, removed)
}

spec fn mended_list(
  holder: Handle,
  handles: [Handle],
  role: Role,
  mending: Mending,
  removed: Set<Handle>,
) -> [Handle] {
  handles.filter_map(target => mending.new_end(holder, Link { role, target }, removed))
}
