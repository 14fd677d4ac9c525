// Shows that a mend's Repairs do what the rules of mending say.
part of arenas

proof fn stuck_ones_agree(mending: Mending, redirection: Redirection, stuck: [Reference]) {
  require mending.is_followed_by(redirection)
    and lists_stuck(stuck, redirection, mending.undroppable)
  claim if mending.is_consistent() { mending.has_just_stuck(stuck) }
}

proof fn removals_agree(
  mending: Mending,
  redirection: Redirection,
  stuck: [Reference],
  removed: Set<Handle>,
) {
  require mending.is_followed_by(redirection) and mending.has_good_entries()
  require mending.is_consistent() and mending.has_just_stuck(stuck)
  require redirection.removes_just(removed, stuck, mending.graph, mending.undroppable)
  claim mending.calls_for(removed)

  closed_is_settled(mending, redirection, stuck, SpecSet.of(removed.keys()))
}

proof fn closed_is_settled(
  mending: Mending,
  redirection: Redirection,
  stuck: [Reference],
  handles: SpecSet<Handle>,
) {
  require mending.is_followed_by(redirection) and mending.has_good_entries()
  require mending.is_consistent() and mending.has_just_stuck(stuck)
  claim mending.is_settled_by(handles)
    == redirection.is_closed(handles, stuck, mending.graph, mending.undroppable)

  prove every holder, links in mending.undroppable {
    every link in links {
      redirection.end_of(holder, link) == mending.redirected_end(holder, link)
        and stuck.has(link.held_by(holder)) == (redirection.end_of(holder, link) is none)
    }
  }
}

// A value that stays is either repaired, or has only links that stay as they are.
proof fn links_agree(mending: Mending, repairs: Repairs, holder: Handle, after: [Link]) {
  spec before = mending.graph[holder]

  require mending.is_followed_by(repairs.redirection) and mending.has_good_entries()
  require mending.graph.has(holder) and not repairs.removed.has(holder)
  require if repairs.changes(holder, before) {
    repairs.translates(holder, before, after)
  } else {
    after == before
  }

  claim mending.translates(holder, before, after, repairs.removed)
  claim every link in after {
    mending.graph.has(link.target) and not repairs.removed.has(link.target)
  }
}

proof fn reports_agree(mending: Mending, repairs: Repairs, mended: Mended) {
  require mending.is_followed_by(repairs.redirection)
    and repairs.is_reported_by(mended, mending.graph)
  claim mending.is_reported_by(mended)
}

proof fn only_droppables_go(mending: Mending, repairs: Repairs, holder: Handle) {
  require mending.is_followed_by(repairs.redirection) and mending.is_consistent()
  require mending.calls_for(repairs.removed)
  require mending.undroppable.has(holder) and not repairs.removed.has(holder)
  claim mending.can_be_followed(repairs, holder)
}

proof fn value_is_repaired<T: Owned + Copy>(
  mending: Mending,
  repairs: Frozen<Repairs>,
  holder: Handle,
  value: T,
  new: T,
  visit: pure fn(edit T, edit Links),
) {
  require mending.is_followed_by(repairs.redirection)
  require mending.graph.has(holder) and not repairs.removed.has(holder)
  require links_of(value, visit) returns _ and mending.graph[holder] == links_of(value, visit)
  require if repairs.changes(holder, mending.graph[holder]) {
    repaired(value, holder, repairs, visit) returns _
      and identical(new, repaired(value, holder, repairs, visit))
  } else {
    identical(new, value)
  }

  claim mending.is_repaired(holder, value, new, repairs.removed, visit)
}
