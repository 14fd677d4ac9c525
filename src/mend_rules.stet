// The terms of `mend`'s claims. They work out what should happen from the arena's links and the
// table alone. Keep them apart from `Redirection` and `Repairs`, or one slip could change both.
part of arenas

internal spec data Mending {
  // Each value's links before the mend, and those of them that aren't droppable.
  graph: Graph,
  undroppable: Graph,
  table: Map<Handle, Handle>,
}

internal spec fn Mending.has_owner(self, handle: Handle) -> Bool {
  any _, links in @graph { links.has(Link { role: :owned, target: handle }) }
}

// Where a link would lead after redirection if loops didn't matter, or none if it would be broken.
internal spec fn Mending.proposed_end(self, link: Link) -> Handle? {
  if @graph.has(link.target) { return link.target }
  entry = try @table.get(link.target)
  if link.role is :owned and @has_owner(entry) { none } else { entry }
}

// Whether these include all that any of them would own, if each link led to its proposed end.
spec fn Mending.has_proposed_parts(self, handles: SpecSet<Handle>) -> Bool {
  every holder, links in @graph {
    every link in links {
      if handles.has(holder) and link.role is :owned and @proposed_end(link) is some(part) {
        handles.has(part)
      }
    }
  }
}

// Whether one value is the other, or would then own it, directly or not.
spec fn Mending.would_contain(self, whole: Handle, part: Handle) -> Bool {
  opaque
  every handles: SpecSet<Handle> {
    if handles.has(whole) and @has_proposed_parts(handles) { handles.has(part) }
  }
}

// Where a link should lead after redirection, or none if it should still be broken.
internal spec fn Mending.redirected_end(self, holder: Handle, link: Link) -> Handle? {
  end = try @proposed_end(link)
  is_new_part = link.role is :owned and not @graph.has(link.target)
  if is_new_part and @would_contain(end, holder) { none } else { end }
}

// Where a link should lead in the end, or none if it should be dropped.
internal spec fn Mending.new_end(
  self,
  holder: Handle,
  link: Link,
  removed: Set<Handle>,
) -> Handle? {
  if @redirected_end(holder, link) is some(end) and not removed.has(end) { end } else { none }
}

// Whether the table's entry for each broken link, if it has one, is in the arena.
internal spec fn Mending.has_good_entries(self) -> Bool {
  every _, links in @graph {
    every link in links {
      if not @graph.has(link.target) and @table.get(link.target) is some(entry) {
        @graph.has(entry)
      }
    }
  }
}

spec fn Mending.is_bad_entry(self, target: Handle, entry: Handle) -> Bool {
  @table.get(target) == entry
    and not @graph.has(entry)
    and not @graph.has(target)
    and any _, links in @graph { links.any(link => link.target == target) }
}

// Whether the visitor passed the same handles both times that it was asked. It can't tell those
// apart, but the prover only knows that of a visitor that it has looked into.
internal spec fn Mending.is_consistent(self) -> Bool {
  opaque
  every holder, links in @undroppable {
    @graph.has(holder) and every link in links { @graph[holder].has(link) }
  }
}

// Whether these are just the references that can be neither redirected nor dropped.
internal spec fn Mending.has_just_stuck(self, references: [Reference]) -> Bool {
  every reference: Reference {
    references.has(reference)
      == (has_reference(@undroppable, reference)
        and @redirected_end(reference.holder, reference.link()) is none)
  }
}

// Whether removing these values leaves no part of a removed value, and no holder of a link that's
// neither droppable nor sound.
internal spec fn Mending.is_settled_by(self, removed: SpecSet<Handle>) -> Bool {
  (every holder, links in @undroppable {
    every link in links {
      removed.has(holder) or (@redirected_end(holder, link) is some(end) and not removed.has(end))
    }
  })
    and every holder, links in @graph {
      every link in links {
        if removed.has(holder)
            and link.role is :owned
            and @redirected_end(holder, link) is some(part) {
          removed.has(part)
        }
      }
    }
}

// Whether these are just the values that the rules call for removing.
internal spec fn Mending.calls_for(self, removed: Set<Handle>) -> Bool {
  opaque
  @is_settled_by(SpecSet.of(removed.keys())) and every other: SpecSet<Handle> {
    if @is_settled_by(other) {
      every handle in removed { other.has(handle) }
    }
  }
}

// Whether a report has just the references of remaining holders that were redirected or dropped.
spec fn Mending.is_reported_by(self, mended: Mended) -> Bool {
  opaque
  every reference: Reference {
    remains = has_reference(@graph, reference) and not mended.removed.has(reference.holder)
    end = @new_end(reference.holder, reference.link(), mended.removed)
    mended.dropped.has(reference) == (remains and end is none)
      and mended.redirected.has(reference)
        == (remains and end is not none and end != reference.target)
  }
}

// Whether a mended value has the links that it should, given those that it had.
spec fn Mending.translates(
  self,
  holder: Handle,
  before: [Link],
  after: [Link],
  removed: Set<Handle>,
) -> Bool {
  opaque
  (every link in before {
    if @new_end(holder, link, removed) is some(target) {
      after.has(Link { role: link.role, target })
    }
  })
    and every new in after {
      any link in before {
        link.role == new.role and @new_end(holder, link, removed) == new.target
      }
    }
}

// Whether `new` is what the visitor makes of a copy of `value` when it's given each link's new end,
// or is the value as it was, and no link has to change.
internal spec fn Mending.is_repaired<T: Owned + Copy>(
  self,
  holder: Handle,
  value: T,
  new: T,
  removed: Set<Handle>,
  visit: pure fn(edit T, edit Links),
) -> Bool {
  opaque
  links_of(value, visit) returns _
    and ((identical(new, value)
        and links_of(value, visit).all(link => @new_end(holder, link, removed) == link.target))
      or any repairs: Frozen<Repairs> {
        repaired(value, holder, repairs, visit) returns _
          and identical(new, repaired(value, holder, repairs, visit))
          and links_of(value, visit)
            .all(link => repairs.new_end(holder, link) == @new_end(holder, link, removed))
      })
}

// Whether these repairs ask a holder to drop only what it can do without.
internal spec fn Mending.can_be_followed(self, repairs: Repairs, holder: Handle) -> Bool {
  @undroppable.has(holder)
    and every link in @undroppable[holder] { repairs.new_end(holder, link) is not none }
}

// Whether these repairs remove just what the rules call for, and the rest can follow them.
spec fn Mending.allows(self, repairs: Repairs) -> Bool {
  @calls_for(repairs.removed) and every holder, _ in @undroppable {
    repairs.removed.has(holder) or @can_be_followed(repairs, holder)
  }
}

// Whether the arena's links and the table call for this refusal, whatever the visitor does.
spec fn Mending.calls_for_refusal(self, error: MendError, may_remove: Bool) -> Bool {
  match error {
    :bad_entry(target, entry) => @is_bad_entry(target, entry)
    :stuck(references) => not may_remove
      and not references.is_empty()
      and if @is_consistent() { @has_just_stuck(references) }
    :mishandled(_) => false
  }
}

// Whether what the error says is true.
spec fn Mending.justifies<T: Owned + Copy>(
  self,
  error: MendError,
  arena: Arena<T>,
  may_remove: Bool,
  visit: pure fn(edit T, edit Links),
) -> Bool {
  :mishandled(reference) = error else return @calls_for_refusal(error, may_remove)
  arena.has(reference.holder) and any repairs: Frozen<Repairs> {
    misrepairs(arena.values[reference.holder], reference.holder, repairs, visit)
      and if @is_consistent() { @can_be_followed(repairs, reference.holder) }
  }
}

// Whether a redirection follows the rules, for each link of the arena.
spec fn Mending.is_followed_by(self, redirection: Redirection) -> Bool {
  every holder, links in @graph {
    every link in links {
      redirection.end_of(holder, link) == @redirected_end(holder, link)
    }
  }
}

// Whether it follows all of them but the one about loops.
spec fn Mending.is_proposed_by(self, proposal: Redirection) -> Bool {
  proposal.on_loops.is_empty()
    and (every target, entry in proposal.entries {
      not @graph.has(target) and if entry is some(new) { @graph.has(new) }
    })
    and every holder, links in @graph {
      every link in links {
        (@graph.has(link.target) or proposal.entries.has(link.target))
          and proposal.end_of(holder, link) == @proposed_end(link)
      }
    }
}

// Whether these values have all of their proposed parts, and the edges lead from each to just
// those.
spec fn Mending.has_ownership(self, holders: [Handle], edges: [Edge]) -> Bool {
  (every holder in holders {
    @graph.has(holder) and every link in @graph[holder] {
      if link.role is :owned and @proposed_end(link) is some(part) {
        holders.has(part) and edges.has((holder, part))
      }
    }
  })
    and every edge in edges {
      holders.has(edge.0)
        and any link in @graph[edge.0] { link.role is :owned and @proposed_end(link) == edge.1 }
    }
}

// Whether no reference is broken.
spec fn Arena.is_sound<T: Owned + Copy>(self, visit: pure fn(edit T, edit Links)) -> Bool {
  every _, value in @values {
    every link in links_of(value, visit) { @has(link.target) }
  }
}

// Whether `removed` is exactly what the arena has lost, and every other value has kept its handle
// and key.
spec fn Arena.has_lost_just(self, removed: Set<Handle>, before: Arena<T>) -> Bool {
  every handle: Handle {
    if removed.has(handle) {
      before.has(handle) and @has_expired(handle)
    } else {
      @has(handle) == before.has(handle) and @key_of(handle) == before.key_of(handle)
    }
  }
}

// Whether each value has its old links at their new ends, and is otherwise as it was.
spec fn Arena.has_repairs<T: Owned + Copy>(
  self,
  mending: Mending,
  removed: Set<Handle>,
  before: Arena<T>,
  visit: pure fn(edit T, edit Links),
) -> Bool {
  every holder, value in @values {
    mending.translates(holder, mending.graph[holder], links_of(value, visit), removed)
      and mending.is_repaired(holder, before.values[holder], value, removed, visit)
  }
}

// Whether each value was left alone if all that it referred to is still here.
spec fn Arena.has_kept_sound_values<T: Owned + Copy>(
  self,
  before: Arena<T>,
  visit: pure fn(edit T, edit Links),
) -> Bool {
  every holder, value in before.values {
    if @has(holder) and links_of(value, visit).all(link => @has(link.target)) {
      @agrees_on(holder, before)
    }
  }
}

// Whether each owned link that's on a loop was there before.
spec fn Arena.has_no_new_loop<T: Owned + Copy>(
  self,
  before: Graph,
  visit: pure fn(edit T, edit Links),
) -> Bool {
  every holder, value in @values {
    every link in links_of(value, visit) {
      if link.role is :owned and @contains(link.target, holder, visit) { before[holder].has(link) }
    }
  }
}

// Whether these include all that any of them owns.
spec fn Arena.has_parts<T: Owned + Copy>(
  self,
  handles: SpecSet<Handle>,
  visit: pure fn(edit T, edit Links),
) -> Bool {
  every holder, value in @values {
    links_of(value, visit) returns _ and every link in links_of(value, visit) {
      if handles.has(holder) and link.role is :owned { handles.has(link.target) }
    }
  }
}

// Whether one value is the other, or owns it, directly or not.
spec fn Arena.contains<T: Owned + Copy>(
  self,
  whole: Handle,
  part: Handle,
  visit: pure fn(edit T, edit Links),
) -> Bool {
  opaque
  every handles: SpecSet<Handle> {
    if handles.has(whole) and @has_parts(handles, visit) { handles.has(part) }
  }
}
