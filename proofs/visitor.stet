// A Node's visitor, and the proof that the package collects and replaces exactly what it passes.
part of proved

fn visit(edit node: Node, edit links: Links) {
  spec job = (old links).job
  claim if job is :collect(before) {
    links.job is :collect(after) and after == before + (old node).links()
  }

  claim if job is :rewire(wiring) { node.is_rewiring_of(old node, wiring) }

  for at, edit part in node.parts {
    invariant has_met(links, job, owned_links((old node).parts[..at]))
    invariant if job is :rewire(wiring) {
      every i in 0..at { node.parts[i] == end_of(wiring, :owned, (old node).parts[i]) }
    }

    links.owned(edit part)
  }

  spec after_parts = links.job
  for at, edit style in node.styles {
    invariant has_met(links, after_parts, shared_links((old node).styles[..at]))
    invariant if job is :rewire(wiring) {
      every i in 0..at {
        node.styles[i] == end_of(wiring, :shared, (old node).styles[i])
      }
    }

    links.shared(edit style)
  }

  spec after_styles = links.job
  for at, edit anchor in node.anchors {
    invariant has_met(links, after_styles, external_links((old node).anchors[..at]))
    invariant if job is :rewire(wiring) {
      every i in 0..at {
        node.anchors[i] == moved_anchor(wiring, (old node).anchors[i])
      }
    }

    links.external(edit anchor.1, anchor.0)
  }

  spec after_anchors = links.job
  for at, edit pin in node.pins {
    invariant has_met(links, after_anchors, optional_links((old node).pins[..at]))
    invariant if job is :rewire(wiring) {
      every i in 0..at { node.pins[i] == moved_pin(wiring, (old node).pins[i]) }
    }

    links.optional(edit pin.1, pin.0)
  }
}

// Whether `links` had this job, and has since been passed these links.
spec fn has_met(links: Links, job: Job, met: [Link]) -> Bool {
  match job {
    :collect(before) => links.job is :collect(after) and after == before + met
    :rewire(_) => identical(links.job, job)
    :collect_undroppable(_) | :repair(_) | :mark(_) => true
  }
}

spec fn owned_links(parts: [Handle]) -> [Link] {
  parts.map(target => Link { role: :owned, target })
}

spec fn shared_links(styles: [Handle]) -> [Link] {
  styles.map(target => Link { role: :shared, target })
}

spec fn external_links(anchors: [(Text, Handle)]) -> [Link] {
  anchors.map(anchor => Link { role: :external(anchor.0), target: anchor.1 })
}

spec fn optional_links(pins: [(Text, Handle?)]) -> [Link] { pins.filter_map(pin => pin_link(pin)) }

spec fn pin_link(pin: (Text, Handle?)) -> Link? {
  Link { role: :optional(pin.0), target: try pin.1 }
}

spec fn Node.links(self) -> [Link] {
  owned_links(@parts) + shared_links(@styles) + external_links(@anchors) + optional_links(@pins)
}

// What the wiring makes of a handle that isn't optional.
spec fn end_of(wiring: Wiring, role: Role, target: Handle) -> Handle {
  if wiring.route(Link { role, target }) is :to(new) { new } else { target }
}

spec fn moved_anchor(wiring: Wiring, anchor: (Text, Handle)) -> (Text, Handle) {
  (anchor.0, end_of(wiring, :external(anchor.0), anchor.1))
}

spec fn moved_pin(wiring: Wiring, pin: (Text, Handle?)) -> (Text, Handle?) {
  link = pin_link(pin) else return pin
  match wiring.route(link) {
    :to(new) => (pin.0, some(new))
    :unconnected => (pin.0, none)
    :unknown => pin
  }
}

spec fn Node.is_rewiring_of(self, before: Node, wiring: Wiring) -> Bool {
  @name == before.name
    and @parts == before.parts.map(part => end_of(wiring, :owned, part))
    and @styles == before.styles.map(style => end_of(wiring, :shared, style))
    and @anchors == before.anchors.map(anchor => moved_anchor(wiring, anchor))
    and @pins == before.pins.map(pin => moved_pin(wiring, pin))
}

// The package's claims speak of the links that it collects. These are exactly a node's handles.
proof fn finds_every_link(node: Node, visitor: pure fn(edit Node, edit Links)) {
  claim if links_of(node, visitor) returns found { found == node.links() }
}

proof fn visitor_obeys(
  node: Node,
  wiring: Frozen<Wiring>,
  visitor: pure fn(edit Node, edit Links),
) {
  claim not disobeys(node, wiring, visitor)

  if disobeys(node, wiring, visitor) {
    // The links that are read back are compared with those in the node's fields.
    finds_every_link(node, visitor)
    spec new = rewired(node, wiring, visitor)
    rewiring_moves_links(node, new, wiring)
  }
}

proof fn rewired_is_planted(
  original: Node,
  planted: Node,
  planting: Planting<Node>,
  visitor: pure fn(edit Node, edit Links),
) {
  require planting.is_rewired(original, planted, visitor)
  claim is_planted_as(original, planted, planting)

  prove every wiring: Frozen<Wiring> {
    if rewired(original, wiring, visitor) returns _
        and identical(planted, rewired(original, wiring, visitor))
        and planting.is_wired_by(wiring, original.links()) {
      is_planted_as(original, planted, planting)
    }
  } by {
    rewiring_is_planting(original, planted, planting, wiring)
  }
}

proof fn rewiring_is_planting(
  original: Node,
  planted: Node,
  planting: Planting<Node>,
  wiring: Wiring,
) {
  require planted.is_rewiring_of(original, wiring)
    and planting.is_wired_by(wiring, original.links())
  claim is_planted_as(original, planted, planting)

  prove every part in original.parts { original.links().has(Link { role: :owned, target: part }) }
  prove every style in original.styles {
    original.links().has(Link { role: :shared, target: style })
  }

  prove every anchor in original.anchors {
    original.links().has(Link { role: :external(anchor.0), target: anchor.1 })
  }

  prove every pin in original.pins {
    if pin_link(pin) is some(link) { original.links().has(link) }
  }
}

proof fn rewiring_moves_links(node: Node, new: Node, wiring: Wiring) {
  require new.is_rewiring_of(node, wiring) and every link in node.links() { wiring.can_route(link) }
  claim new.links() == moved_links(wiring, node.links())

  moved_are(wiring, owned_links(node.parts), owned_links(new.parts))
  moved_are(wiring, shared_links(node.styles), shared_links(new.styles))
  moved_are(wiring, external_links(node.anchors), external_links(new.anchors))
  pins_move(wiring, node.pins, new.pins)
}

proof fn moved_are(wiring: Wiring, before: [Link], after: [Link]) {
  require before.size == after.size
    and every i in 0..before.size { wiring.moved(before[i]) == after[i] }
  claim moved_links(wiring, before) == after

  if before.size > 0 {
    moved_are(wiring, before[..before.size - 1], after[..after.size - 1])
  }
}

proof fn pins_move(wiring: Wiring, before: [(Text, Handle?)], after: [(Text, Handle?)]) {
  require before.size == after.size
    and every i in 0..before.size { moved_pin(wiring, before[i]) == after[i] }
  require every link in optional_links(before) { wiring.can_route(link) }
  claim moved_links(wiring, optional_links(before)) == optional_links(after)

  if before.size > 0 {
    pins_move(wiring, before[..before.size - 1], after[..after.size - 1])
  }
}

spec fn moved_links(wiring: Wiring, links: [Link]) -> [Link] {
  links.filter_map(link => wiring.moved(link))
}
