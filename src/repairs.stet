// Works out where a mend sends each link, and has the visitor put it there.
part of arenas

type Redirection {
  // The target of each broken link, with its entry in the table if it has one.
  entries: Map<Handle, Handle?>,
  // The values that had an owner before the mend.
  owned: Set<Handle>,
  // Owners and parts that would lie on a loop of ownership, if loops held nothing back.
  on_loops: Set<Edge> = Set(),
}

internal type Repairs { redirection: Redirection, removed: Set<Handle> }

// Fails if the table has a bad entry, or a reference is stuck and removal isn't allowed.
fn repairs_for(
  graph: Graph,
  undroppable: Graph,
  table: Map<Handle, Handle>,
  may_remove: Bool,
) -> Repairs fails MendError {
  spec mending = Mending { graph, undroppable, table }

  proved require every holder, _ in undroppable { graph.has(holder) }
  claim if succeeds {
    mending.has_good_entries() and mending.is_followed_by(result.redirection)
  }

  claim if succeeds {
    every handle in result.removed { graph.has(handle) }
  }

  claim if succeeds { may_remove or result.removed.is_empty() }
  claim if succeeds and mending.is_consistent() { mending.allows(result) }
  claim if fails MendError(error) { mending.calls_for_refusal(error, may_remove) }

  redirection = redirection_for(graph, undroppable, table)
  stuck = references_where(undroppable, (holder, link) => redirection.end_of(holder, link) is none)
  proof stuck_ones_agree(mending, redirection, stuck)
  if not stuck.is_empty() and not may_remove { fail :stuck(stuck) }

  removed = redirection.removals(stuck, graph, undroppable)
  repairs = Repairs { redirection, removed }
  prove if mending.is_consistent() { mending.allows(repairs) } by {
    removals_agree(mending, repairs, stuck)
  }

  repairs
}

// Only the claims need `undroppable`.
fn redirection_for(graph: Graph, undroppable: Graph, table: Map<Handle, Handle>) -> Redirection
    fails MendError {
  spec mending = Mending { graph, undroppable, table }

  claim succeeds == mending.has_good_entries()
  claim if succeeds { mending.is_followed_by(result) }
  claim if fails MendError(error) {
    error is :bad_entry(target, entry) and mending.is_bad_entry(target, entry)
  }

  proposal = proposal_for(graph, table)

  // A new loop has to pass through an entry, so only what those own is searched.
  entries = proposal.entries.values().filter_map(entry => entry)
  below = reach(graph, entries, link => link.target_if(link.role is :owned))
  edges = proposal.ownership(graph, below)
  prove mending.has_ownership(below, edges)
  spec proposed = proposal
  redirection = Redirection { ..proposal, on_loops: Set.of(edges_on_loops(edges)) }
  proof loops_agree(mending, below, edges, redirection, proposed)
  redirection
}

// Returns the redirection that there would be if loops didn't matter.
fn proposal_for(graph: Graph, table: Map<Handle, Handle>) -> Redirection fails MendError {
  spec mending = Mending { graph, undroppable: Graph(), table }

  claim succeeds == mending.has_good_entries()
  claim if succeeds { mending.is_proposed_by(result) }
  claim if fails MendError(error) {
    error is :bad_entry(target, entry) and mending.is_bad_entry(target, entry)
  }

  var entries = Map<Handle, Handle?>(), owned = Set<Handle>()
  for _, links in graph {
    invariant every target, entry in entries {
      not graph.has(target)
        and entry == table.get(target)
        and if entry is some(new) { graph.has(new) }
    }

    invariant every handle in owned { mending.has_owner(handle) }
    invariant every holder, earlier in graph {
      _rest.has(holder) or every link in earlier { is_noted(link, graph, entries, owned) }
    }

    spec before = Redirection { entries, owned }
    for at, link in links {
      invariant every target, entry in entries {
        not graph.has(target)
          and entry == table.get(target)
          and if entry is some(new) { graph.has(new) }
      }

      invariant every handle in owned { mending.has_owner(handle) }
      invariant every target, _ in before.entries { entries.has(target) }
      invariant every handle in before.owned { owned.has(handle) }
      invariant every earlier in links[..at] { is_noted(earlier, graph, entries, owned) }

      if not graph.has(link.target) {
        entry = table.get(link.target)
        if entry is some(new) and not graph.has(new) { fail :bad_entry(link.target, new) }
        entries[link.target] = entry
      } else if link.role is :owned {
        owned.add(link.target)
      }
    }
  }

  Redirection { entries, owned }
}

// Returns each owned link of these values after redirection, as an edge from owner to part.
fn Redirection.ownership(self, graph: Graph, holders: [Handle]) -> List<Edge> {
  proved require every holder in holders { graph.has(holder) }
  claim every edge in result {
    holders.has(edge.0)
      and any link in graph[edge.0] { link.role is :owned and @end_of(edge.0, link) == edge.1 }
  }

  claim every holder in holders {
    every link in graph[holder] {
      if link.role is :owned and @end_of(holder, link) is some(part) { result.has((holder, part)) }
    }
  }

  var edges = List<Edge>()
  for holder in holders {
    for link in graph[holder] {
      if @part_of(holder, link) is some(part) { edges.push((holder, part)) }
    }
  }

  edges
}

// Returns where a link leads after redirection, or none if it's still broken.
fn Redirection.end_of(self, holder: Handle, link: Link) -> Handle? {
  entry = try (@entries.get(link.target) else return link.target)
  if link.role is :owned and (@owned.has(entry) or @on_loops.has((holder, entry))) {
    none
  } else {
    entry
  }
}

// Returns the holders of the stuck references, and all that has to be removed with them.
fn Redirection.removals(self, stuck: [Reference], graph: Graph, undroppable: Graph) -> Set<Handle> {
  proved require every reference in stuck { graph.has(reference.holder) }
  claim if stuck.is_empty() { result.is_empty() }
  claim every handle in result { graph.has(handle) }
  claim @removes_just(result, stuck, graph, undroppable)

  if stuck.is_empty() { return Set() }
  holders = stuck.map(reference => reference.holder)
  Set.of(reach(@casualties(graph, undroppable), holders, next => next))
}

// Leads each value to what goes when it does: its parts, and the values that can't do without it.
// So one search finds a whole chain of removals.
fn Redirection.casualties(self, graph: Graph, undroppable: Graph) -> Successors {
  claim every handle: Handle { result.has(handle) == graph.has(handle) }
  claim @lists_only_casualties(result, graph, undroppable)
  claim every holder, links in graph {
    every link in links {
      if @part_of(holder, link) is some(part) { result[holder].has(part) }
    }
  }

  claim every holder, links in undroppable {
    every link in links { @is_listed(holder, link, result) }
  }

  var casualties = Successors()
  casualties.reserve(graph.size)
  for holder, links in graph {
    casualties[holder] = links.filter_map(link => @part_of(holder, link))
  }

  prove every holder, links in graph {
    casualties.has(holder)
      and casualties[holder] == links.filter_map(link => @part_of(holder, link))
  }

  prove every holder, links in graph {
    every link in links {
      if @part_of(holder, link) is some(part) { casualties[holder].has(part) }
    }
  }

  spec parts = casualties
  for holder, links in undroppable {
    invariant extends(casualties, parts) and @lists_only_casualties(casualties, graph, undroppable)
    invariant every other, earlier in undroppable {
      _rest.has(other) or every link in earlier { @is_listed(other, link, casualties) }
    }

    spec before = casualties
    for at, link in links {
      invariant extends(casualties, before)
        and @lists_only_casualties(casualties, graph, undroppable)
      invariant every earlier in links[..at] { @is_listed(holder, earlier, casualties) }

      end = @end_of(holder, link) else continue
      casualties[end].push(holder)
    }
  }

  casualties
}

// Returns where an owned link leads after redirection, or none for any other.
fn Redirection.part_of(self, holder: Handle, link: Link) -> Handle? {
  if link.role is :owned { @end_of(holder, link) } else { none }
}

// Returns where a link leads after the mend, or none if it's left with nowhere to lead.
internal fn Repairs.new_end(self, holder: Handle, link: Link) -> Handle? {
  end = try @redirection.end_of(holder, link)
  if @removed.has(end) { none } else { end }
}

// Returns what a link becomes, or none if it's dropped.
internal fn Repairs.moved(self, holder: Handle, link: Link) -> Link? {
  Link { role: link.role, target: try @new_end(holder, link) }
}

// Returns repaired copies of the values that stay and need repairs. A visitor may tidy a value as
// it goes, so the others are left alone.
fn Arena.repair_all<T: Owned + Copy>(
  self,
  graph: Graph,
  repairs: Frozen<Repairs>,
  visit: pure fn(edit T, edit Links),
) -> Map<Handle, T> fails MendError {
  proved require @is_mapped_by(graph, visit, :all)
  claim if succeeds { @are_repaired(result, graph, repairs, visit) }
  claim if fails MendError(error) {
    error is :mishandled(reference)
      and graph.has(reference.holder)
      and not repairs.removed.has(reference.holder)
      and misrepairs(@values[reference.holder], reference.holder, repairs, visit)
  }

  var values = Map<Handle, T>()
  for holder, links in graph {
    if repairs.removed.has(holder) { continue }
    if links.any(link => repairs.new_end(holder, link) != link.target) {
      values[holder] = repair(@values[holder], holder, links, repairs, visit)
    }
  }

  values
}

// Returns a copy of a value, which has these links, with its handles redirected or dropped.
fn repair<T: Owned + Copy>(
  value: T,
  holder: Handle,
  links: [Link],
  repairs: Frozen<Repairs>,
  visit: pure fn(edit T, edit Links),
) -> T fails MendError {
  proved require links_of(value, visit) returns _ and links == links_of(value, visit)
  claim if succeeds {
    links_of(result, visit) returns _ and repairs.translates(holder, links, links_of(result, visit))
  }

  claim if succeeds {
    repaired(value, holder, repairs, visit) returns _
      and identical(result, repaired(value, holder, repairs, visit))
  }

  claim if fails MendError(error) {
    error is :mishandled(reference)
      and reference.holder == holder
      and misrepairs(value, holder, repairs, visit)
  }

  expected = links.filter_map(link => repairs.moved(holder, link))
  new = repaired(value, holder, repairs, visit)
  slip = read_back(new, expected, value, links, link => repairs.moved(holder, link), visit)
  if slip is some(link) { fail :mishandled(link.held_by(holder)) }
  new
}

internal fn repaired<T: Owned + Copy>(
  value: T,
  holder: Handle,
  repairs: Frozen<Repairs>,
  visit: pure fn(edit T, edit Links),
) -> T {
  run_visitor(value, :repair(repairs, holder), visit).value
}

spec fn is_noted(
  link: Link,
  graph: Graph,
  entries: Map<Handle, Handle?>,
  owned: Set<Handle>,
) -> Bool {
  if graph.has(link.target) {
    link.role is not :owned or owned.has(link.target)
  } else {
    entries.has(link.target) and if entries[link.target] is some(entry) { graph.has(entry) }
  }
}

spec fn Redirection.is_listed(self, holder: Handle, link: Link, casualties: Successors) -> Bool {
  if @end_of(holder, link) is some(end) { casualties.has(end) and casualties[end].has(holder) }
}

spec fn Redirection.lists_only_casualties(
  self,
  casualties: Successors,
  graph: Graph,
  undroppable: Graph,
) -> Bool {
  every handle, others in casualties {
    every other in others { @takes(handle, other, graph, undroppable) }
  }
}

spec fn extends(successors: Successors, before: Successors) -> Bool {
  every handle, others in before {
    successors.has(handle) and every other in others { successors[handle].has(other) }
  }
}

// Whether removing one value removes another.
spec fn Redirection.takes(
  self,
  handle: Handle,
  other: Handle,
  graph: Graph,
  undroppable: Graph,
) -> Bool {
  (graph.has(handle)
      and any link in graph[handle] { link.role is :owned and @end_of(handle, link) == other })
    or (undroppable.has(other)
      and any link in undroppable[other] { @end_of(other, link) == handle })
}

// Whether these include the holders of the stuck references, and all that any of them takes.
spec fn Redirection.is_closed(
  self,
  handles: SpecSet<Handle>,
  stuck: [Reference],
  graph: Graph,
  undroppable: Graph,
) -> Bool {
  stuck.all(reference => handles.has(reference.holder)) and every handle, _ in graph {
    every other, _ in graph {
      if handles.has(handle) and @takes(handle, other, graph, undroppable) { handles.has(other) }
    }
  }
}

spec fn Redirection.removes_just(
  self,
  removed: Set<Handle>,
  stuck: [Reference],
  graph: Graph,
  undroppable: Graph,
) -> Bool {
  opaque
  @is_closed(SpecSet.of(removed.keys()), stuck, graph, undroppable)
    and every other: SpecSet<Handle> {
      if @is_closed(other, stuck, graph, undroppable) {
        every handle in removed { other.has(handle) }
      }
    }
}

spec fn lists_stuck(stuck: [Reference], redirection: Redirection, undroppable: Graph) -> Bool {
  every reference: Reference {
    stuck.has(reference)
      == (has_reference(undroppable, reference)
        and redirection.end_of(reference.holder, reference.link()) is none)
  }
}

spec fn Repairs.is_reported_by(self, mended: Mended, graph: Graph) -> Bool {
  opaque
  identical(mended.removed, @removed) and every reference: Reference {
    remains = has_reference(graph, reference) and not @removed.has(reference.holder)
    end = @new_end(reference.holder, reference.link())
    mended.dropped.has(reference) == (remains and end is none)
      and mended.redirected.has(reference)
        == (remains and end is not none and end != reference.target)
  }
}

// Whether these are the repaired copies of just the values that stay and need repairs.
spec fn Arena.are_repaired<T: Owned + Copy>(
  self,
  values: Map<Handle, T>,
  graph: Graph,
  repairs: Frozen<Repairs>,
  visit: pure fn(edit T, edit Links),
) -> Bool {
  (every holder: Handle {
    values.has(holder) == (graph.has(holder) and repairs.changes(holder, graph[holder]))
  })
    and every holder, value in values {
      links_of(value, visit) returns _
        and repairs.translates(holder, graph[holder], links_of(value, visit))
        and repaired(@values[holder], holder, repairs, visit) returns _
        and identical(value, repaired(@values[holder], holder, repairs, visit))
    }
}

spec fn Repairs.changes(self, holder: Handle, links: [Link]) -> Bool {
  not @removed.has(holder) and any link in links { @new_end(holder, link) != link.target }
}

spec fn Repairs.translates(self, holder: Handle, before: [Link], after: [Link]) -> Bool {
  opaque
  (every link in before {
    if @moved(holder, link) is some(new) { after.has(new) }
  })
    and every new in after {
      any link in before { @moved(holder, link) == new }
    }
}

// Whether the visitor does anything to a value's links but replace or drop each in its place.
internal spec fn misrepairs<T: Owned + Copy>(
  value: T,
  holder: Handle,
  repairs: Frozen<Repairs>,
  visit: pure fn(edit T, edit Links),
) -> Bool {
  opaque
  links_of(value, visit) returns _
    and repaired(value, holder, repairs, visit) returns _
    and links_of(repaired(value, holder, repairs, visit), visit) returns _
    and links_of(repaired(value, holder, repairs, visit), visit)
      != links_of(value, visit).filter_map(link => repairs.moved(holder, link))
}
