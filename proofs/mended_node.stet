// Shows that a mend does to each of a Node's fields just what the rules say.
part of proved

proof fn undroppables_are_links(arena: Arena<Node>, mending: Mending) {
  require every handle: Handle { mending.undroppable.has(handle) == mending.graph.has(handle) }
  require every handle, links in mending.graph {
    arena.get(handle) is some(node)
      and links == node.links()
      and mending.undroppable[handle] == node.undroppable_links()
  }

  claim mending.is_consistent()
}

proof fn undroppables_have_ends(mending: Mending, removed: Set<Handle>, holder: Handle) {
  require mending.calls_for(removed) and mending.undroppable.has(holder) and not removed.has(holder)
  claim every link in mending.undroppable[holder] {
    mending.new_end(holder, link, removed) is not none
  }
}

proof fn visitor_repairs(
  node: Node,
  holder: Handle,
  repairs: Frozen<Repairs>,
  visitor: pure fn(edit Node, edit Links),
) {
  require every link in node.undroppable_links() { repairs.new_end(holder, link) is not none }
  claim not misrepairs(node, holder, repairs, visitor)

  if misrepairs(node, holder, repairs, visitor) {
    finds_every_link(node, visitor)
    spec new = repaired(node, holder, repairs, visitor)
    finds_every_link(new, visitor)
    job_moves_links(:repair(repairs, holder), node, new)
  }
}

proof fn repaired_is_mended(
  holder: Handle,
  original: Node,
  node: Node,
  mending: Mending,
  removed: Set<Handle>,
  visitor: pure fn(edit Node, edit Links),
) {
  require mending.is_repaired(holder, original, node, removed, visitor)
  require every link in original.undroppable_links() {
    mending.new_end(holder, link, removed) is not none
  }

  claim is_mended_as(holder, original, node, mending, removed)

  prove every repairs: Frozen<Repairs> {
    if repaired(original, holder, repairs, visitor) returns _
        and identical(node, repaired(original, holder, repairs, visitor))
        and original.links()
          .all(link => repairs.new_end(holder, link) == mending.new_end(holder, link, removed)) {
      is_mended_as(holder, original, node, mending, removed)
    }
  } by {
    result_is_mended(holder, original, node, mending, removed, :repair(repairs, holder))
  }

  // A node that's left alone is like one whose links were only collected.
  if identical(node, original)
      and original.links().all(link => mending.new_end(holder, link, removed) == link.target) {
    spec job = Job.collect(:all)
    none_is_dropped(job, :owned, node.children)
    none_is_dropped(job, :shared, node.fonts)
    none_is_dropped(job, :external(node.guide_label), node.guides)
    result_is_mended(holder, original, node, mending, removed, job)
  }
}

proof fn result_is_mended(
  holder: Handle,
  original: Node,
  node: Node,
  mending: Mending,
  removed: Set<Handle>,
  job: Job,
) {
  require node.is_result_of(job, original)
  require every link in original.links() {
    job.end_for(link) == mending.new_end(holder, link, removed)
  }

  require every link in original.undroppable_links() {
    mending.new_end(holder, link, removed) is not none
  }

  claim is_mended_as(holder, original, node, mending, removed)

  links_are_listed(original)
  ends_agree(holder, job, mending, removed, :owned, original.children)
  ends_agree(holder, job, mending, removed, :shared, original.fonts)
  ends_agree(holder, job, mending, removed, :external(original.guide_label), original.guides)
}

proof fn ends_agree(
  holder: Handle,
  job: Job,
  mending: Mending,
  removed: Set<Handle>,
  role: Role,
  handles: [Handle],
) {
  require every target in handles {
    job.end_for(Link { role, target }) == mending.new_end(holder, Link { role, target }, removed)
  }

  claim ends_of(job, role, handles) == mended_list(holder, handles, role, mending, removed)

  if handles.size > 0 {
    ends_agree(holder, job, mending, removed, role, handles[..handles.size - 1])
  }
}
