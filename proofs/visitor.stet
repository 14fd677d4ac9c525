// A Node's visitor, and the proof that the package collects and replaces exactly what it passes.
part of proved

fn visit(edit node: Node, edit links: Links) {
  spec job = (old links).job
  claim if job is :collect(:all) { links.noted == (old links).noted + (old node).links() }
  claim if job is :collect(:undroppable) {
    links.noted == (old links).noted + (old node).undroppable_links()
  }

  claim if job is :rewire(_) | :repair(_, _) { node.is_result_of(job, old node) }

  pass_parts(edit node.parts, edit links)
  pass_styles(edit node.styles, edit links)
  pass_anchors(edit node.anchors, edit links)
  pass_pins(edit node.pins, edit links)
  links.droppable_owned_list(edit node.children)
  links.droppable_shared_list(edit node.fonts)
  links.droppable_external_list(edit node.guides, node.guide_label)
  pass_caption_and_theme(edit node.caption, edit node.theme, edit links)
}

fn pass_parts(edit parts: List<Handle>, edit links: Links) {
  spec job = (old links).job
  claim links.has_met(old links, links_with(:owned, old parts), is_droppable: false)
  claim parts == (old parts).map(part => end_of(job, :owned, part))

  for at, edit part in parts {
    invariant every i in 0..at { parts[i] == end_of(job, :owned, (old parts)[i]) }

    links.owned(edit part)
  }
}

fn pass_styles(edit styles: List<Handle>, edit links: Links) {
  spec job = (old links).job
  claim links.has_met(old links, links_with(:shared, old styles), is_droppable: false)
  claim styles == (old styles).map(style => end_of(job, :shared, style))

  for at, edit style in styles {
    invariant every i in 0..at { styles[i] == end_of(job, :shared, (old styles)[i]) }

    links.shared(edit style)
  }
}

fn pass_anchors(edit anchors: List<(Text, Handle)>, edit links: Links) {
  spec job = (old links).job
  claim links.has_met(old links, external_links(old anchors), is_droppable: false)
  claim anchors == (old anchors).map(anchor => moved_anchor(job, anchor))

  for at, edit anchor in anchors {
    invariant every i in 0..at { anchors[i] == moved_anchor(job, (old anchors)[i]) }

    links.external(edit anchor.1, anchor.0)
  }
}

fn pass_pins(edit pins: List<(Text, Handle?)>, edit links: Links) {
  spec job = (old links).job
  claim links.has_met(old links, optional_links(old pins), is_droppable: true)
  claim pins == (old pins).map(pin => moved_pin(job, pin))

  for at, edit pin in pins {
    invariant links.has_met(old links, optional_links((old pins)[..at]), is_droppable: true)

    links.optional(edit pin.1, pin.0)
  }
}

fn pass_caption_and_theme(edit caption: Handle?, edit theme: Handle?, edit links: Links) {
  spec job = (old links).job
  claim links.has_met(
    old links,
    link_if_any(:owned, old caption) + link_if_any(:shared, old theme),
    is_droppable: true,
  )
  claim caption == end_if_any(job, :owned, old caption)
    and theme == end_if_any(job, :shared, old theme)

  links.droppable_owned(edit caption)
  links.droppable_shared(edit theme)
}

spec fn external_links(anchors: [(Text, Handle)]) -> [Link] {
  anchors.map(anchor => Link { role: :external(anchor.0), target: anchor.1 })
}

spec fn optional_links(pins: [(Text, Handle?)]) -> [Link] { pins.filter_map(pin => pin_link(pin)) }

spec fn pin_link(pin: (Text, Handle?)) -> Link? {
  Link { role: :optional(pin.0), target: try pin.1 }
}

spec fn link_if_any(role: Role, handle: Handle?) -> [Link] {
  if handle is some(target) { [Link { role, target }] } else { [] }
}

spec fn Node.undroppable_links(self) -> [Link] {
  links_with(:owned, @parts) + links_with(:shared, @styles) + external_links(@anchors)
}

spec fn Node.links(self) -> [Link] {
  @undroppable_links()
    + optional_links(@pins)
    + links_with(:owned, @children)
    + links_with(:shared, @fonts)
    + links_with(:external(@guide_label), @guides)
    + link_if_any(:owned, @caption)
    + link_if_any(:shared, @theme)
}

// What a job makes of a handle that isn't droppable.
spec fn end_of(job: Job, role: Role, target: Handle) -> Handle {
  job.end_for(Link { role, target }) else target
}

spec fn end_if_any(job: Job, role: Role, handle: Handle?) -> Handle? {
  job.end_for(Link { role, target: try handle })
}

spec fn ends_of(job: Job, role: Role, handles: [Handle]) -> [Handle] {
  handles.filter_map(target => job.end_for(Link { role, target }))
}

spec fn moved_anchor(job: Job, anchor: (Text, Handle)) -> (Text, Handle) {
  (anchor.0, end_of(job, :external(anchor.0), anchor.1))
}

spec fn moved_pin(job: Job, pin: (Text, Handle?)) -> (Text, Handle?) {
  (pin.0, end_if_any(job, :optional(pin.0), pin.1))
}

spec fn Node.is_result_of(self, job: Job, before: Node) -> Bool {
  @name == before.name
    and @parts == before.parts.map(part => end_of(job, :owned, part))
    and @styles == before.styles.map(style => end_of(job, :shared, style))
    and @anchors == before.anchors.map(anchor => moved_anchor(job, anchor))
    and @pins == before.pins.map(pin => moved_pin(job, pin))
    and @children == ends_of(job, :owned, before.children)
    and @fonts == ends_of(job, :shared, before.fonts)
    and @guides == ends_of(job, :external(before.guide_label), before.guides)
    and @guide_label == before.guide_label
    and @caption == end_if_any(job, :owned, before.caption)
    and @theme == end_if_any(job, :shared, before.theme)
}

// The package's claims speak of the links that it collects. These are exactly a node's handles.
proof fn finds_every_link(node: Node, visitor: pure fn(edit Node, edit Links)) {
  claim if links_of(node, visitor) returns found { found == node.links() }
  claim if links_of(node, visitor, :undroppable) returns found { found == node.undroppable_links() }
}

proof fn visitor_obeys(
  node: Node,
  wiring: Frozen<Wiring>,
  visitor: pure fn(edit Node, edit Links),
) {
  claim not disobeys(node, wiring, visitor)

  if disobeys(node, wiring, visitor) {
    // The links that are read back are compared with those in the node's fields.
    finds_every_link(node, visitor)
    spec new = rewired(node, wiring, visitor)
    job_moves_links(:rewire(wiring), node, new)
    wiring_moves_alike(wiring, node.links())
  }
}

proof fn rewired_is_planted(
  original: Node,
  planted: Node,
  planting: Planting<Node>,
  visitor: pure fn(edit Node, edit Links),
) {
  require planting.is_rewired(original, planted, visitor)
  claim is_planted_as(original, planted, planting)

  prove every wiring: Frozen<Wiring> {
    if rewired(original, wiring, visitor) returns _
        and identical(planted, rewired(original, wiring, visitor))
        and planting.is_wired_by(wiring, original.links()) {
      is_planted_as(original, planted, planting)
    }
  } by {
    rewiring_is_planting(original, planted, planting, wiring)
  }
}

proof fn rewiring_is_planting(
  original: Node,
  planted: Node,
  planting: Planting<Node>,
  wiring: Frozen<Wiring>,
) {
  require planted.is_result_of(:rewire(wiring), original)
    and planting.is_wired_by(wiring, original.links())
  claim is_planted_as(original, planted, planting)

  spec job = Job.rewire(wiring)
  links_are_listed(original)
  none_is_dropped(job, :owned, original.children)
  none_is_dropped(job, :shared, original.fonts)
  none_is_dropped(job, :external(original.guide_label), original.guides)
  prove every anchor in original.anchors {
    is_new_end(anchor.0, anchor.1, moved_anchor(job, anchor).1, planting)
  } by {
    wired_end_is_new(planting, wiring, :external(anchor.0), anchor.0, anchor.1, original.links())
  }

  prove every pin in original.pins {
    is_new_end(pin.0, pin.1, moved_pin(job, pin).1, planting)
  } by {
    if pin.1 is some(target) {
      wired_end_is_new(planting, wiring, :optional(pin.0), pin.0, target, original.links())
    }
  }
}

proof fn wired_end_is_new(
  planting: Planting<Node>,
  wiring: Frozen<Wiring>,
  role: Role,
  label: Text,
  target: Handle,
  links: [Link],
) {
  require role == :external(label) or role == :optional(label)
  require planting.is_wired_by(wiring, links) and links.has(Link { role, target })
  claim is_new_end(label, target, Job.rewire(wiring).end_for(Link { role, target }), planting)
}

proof fn links_are_listed(node: Node) {
  claim every target in node.parts { node.undroppable_links().has(Link { role: :owned, target }) }
  claim every target in node.styles { node.undroppable_links().has(Link { role: :shared, target }) }
  claim every anchor in node.anchors {
    node.undroppable_links().has(Link { role: :external(anchor.0), target: anchor.1 })
  }

  claim every link in node.undroppable_links() { node.links().has(link) }
  claim every pin in node.pins {
    if pin_link(pin) is some(link) { node.links().has(link) }
  }

  claim every target in node.children { node.links().has(Link { role: :owned, target }) }
  claim every target in node.fonts { node.links().has(Link { role: :shared, target }) }
  claim every target in node.guides {
    node.links().has(Link { role: :external(node.guide_label), target })
  }

  claim if node.caption is some(target) { node.links().has(Link { role: :owned, target }) }
  claim if node.theme is some(target) { node.links().has(Link { role: :shared, target }) }
}

proof fn none_is_dropped(job: Job, role: Role, handles: [Handle]) {
  require every target in handles { job.end_for(Link { role, target }) is not none }
  claim ends_of(job, role, handles).size == handles.size
  claim every i, target in handles {
    job.end_for(Link { role, target }) == ends_of(job, role, handles)[i]
  }

  if handles.size > 0 { none_is_dropped(job, role, handles[..handles.size - 1]) }
}

proof fn wiring_moves_alike(wiring: Frozen<Wiring>, links: [Link]) {
  require every link in links { wiring.can_route(link) }
  claim moved_links(:rewire(wiring), links) == links.filter_map(link => wiring.moved(link))

  if links.size > 0 { wiring_moves_alike(wiring, links[..links.size - 1]) }
}

proof fn job_moves_links(job: Job, node: Node, new: Node) {
  require new.is_result_of(job, node)
  require every link in node.undroppable_links() { job.end_for(link) is not none }
  claim new.links() == moved_links(job, node.links())

  moved_are(job, links_with(:owned, node.parts), links_with(:owned, new.parts))
  moved_are(job, links_with(:shared, node.styles), links_with(:shared, new.styles))
  moved_are(job, external_links(node.anchors), external_links(new.anchors))
  pins_move(job, node.pins, new.pins)
  list_moves(job, :owned, node.children)
  list_moves(job, :shared, node.fonts)
  list_moves(job, :external(node.guide_label), node.guides)
  prove moved_links(job, link_if_any(:owned, node.caption)) == link_if_any(:owned, new.caption)
  prove moved_links(job, link_if_any(:shared, node.theme)) == link_if_any(:shared, new.theme)
}

proof fn moved_are(job: Job, before: [Link], after: [Link]) {
  require before.size == after.size
    and every i in 0..before.size { moved(job, before[i]) == after[i] }
  claim moved_links(job, before) == after

  if before.size > 0 {
    moved_are(job, before[..before.size - 1], after[..after.size - 1])
  }
}

proof fn pins_move(job: Job, before: [(Text, Handle?)], after: [(Text, Handle?)]) {
  require before.size == after.size
    and every i in 0..before.size { moved_pin(job, before[i]) == after[i] }
  claim moved_links(job, optional_links(before)) == optional_links(after)

  if before.size > 0 {
    pins_move(job, before[..before.size - 1], after[..after.size - 1])
  }
}

proof fn list_moves(job: Job, role: Role, handles: [Handle]) {
  claim moved_links(job, links_with(role, handles)) == links_with(role, ends_of(job, role, handles))

  if handles.size > 0 { list_moves(job, role, handles[..handles.size - 1]) }
}

spec fn moved(job: Job, link: Link) -> Link? {
  Link { role: link.role, target: try job.end_for(link) }
}

spec fn moved_links(job: Job, links: [Link]) -> [Link] {
  links.filter_map(link => moved(job, link))
}
