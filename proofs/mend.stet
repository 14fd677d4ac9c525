// Shows that a mend's Repairs do what the rules of mending say.
part of arenas

proof fn stuck_ones_agree(mending: Mending, redirection: Redirection, stuck: [Reference]) {
  require mending.is_followed_by(redirection)
    and lists_stuck(stuck, redirection, mending.undroppable)
  claim if mending.is_consistent() { mending.has_just_stuck(stuck) }
}

proof fn removals_agree(mending: Mending, repairs: Repairs, stuck: [Reference]) {
  require mending.is_followed_by(repairs.redirection) and mending.has_good_entries()
  require mending.is_consistent() and mending.has_just_stuck(stuck)
  require repairs.redirection.removes_just(
    repairs.removed, stuck, mending.graph, mending.undroppable,
  )
  claim mending.allows(repairs)

  closed_is_settled(mending, repairs.redirection, stuck, SpecSet.of(repairs.removed.keys()))
}

proof fn closed_is_settled(
  mending: Mending,
  redirection: Redirection,
  stuck: [Reference],
  handles: SpecSet<Handle>,
) {
  require mending.is_followed_by(redirection) and mending.has_good_entries()
  require mending.is_consistent() and mending.has_just_stuck(stuck)
  claim mending.is_settled_by(handles)
    == redirection.is_closed(handles, stuck, mending.graph, mending.undroppable)

  prove every holder, links in mending.undroppable {
    every link in links {
      redirection.end_of(holder, link) == mending.redirected_end(holder, link)
        and stuck.has(link.held_by(holder)) == (redirection.end_of(holder, link) is none)
    }
  }
}

proof fn repairs_keep_rules<T: Owned + Copy>(
  before: Arena<T>,
  after: Arena<T>,
  mending: Mending,
  repairs: Frozen<Repairs>,
  values: Map<Handle, T>,
  visit: pure fn(edit T, edit Links),
) {
  spec graph = mending.graph

  require before.is_mapped_by(graph, visit, :all)
    and every handle: Handle { graph.has(handle) == before.has(handle) }
  require mending.is_followed_by(repairs.redirection) and mending.has_good_entries()
  require before.are_repaired(values, graph, repairs, visit)
  require after.has_lost_just(repairs.removed, before)
  require every holder, value in after.values {
    identical(value, if values.has(holder) { values[holder] } else { before.values[holder] })
  }

  claim after.is_sound(visit) and after.has_no_new_loop(graph, visit)
  claim after.has_repairs(mending, repairs.removed, before, visit)
  claim after.has_kept_sound_values(before, visit)

  prove every holder, value in after.values {
    graph.has(holder) and not repairs.removed.has(holder) and links_of(value, visit) returns _
  }

  prove every holder, value in after.values {
    mending.translates(holder, graph[holder], links_of(value, visit), repairs.removed)
      and every link in links_of(value, visit) { after.has(link.target) }
  } by {
    links_agree(mending, repairs, holder, links_of(value, visit))
  }

  prove every holder, value in after.values {
    mending.is_repaired(holder, before.values[holder], value, repairs.removed, visit)
  } by {
    value_is_repaired(mending, repairs, holder, before.values[holder], value, visit)
  }

  prove every holder, links in graph {
    if links.all(link => after.has(link.target)) { not repairs.changes(holder, links) }
  }

  prove every holder, value in after.values {
    every link in links_of(value, visit) {
      if link.role is :owned and not graph[holder].has(link) {
        not after.contains(link.target, holder, visit)
      }
    }
  } by {
    makes_no_loop(after, mending, repairs.removed, holder, link, visit)
  }
}

// A value that stays is either repaired, or has only links that stay as they are.
proof fn links_agree(mending: Mending, repairs: Repairs, holder: Handle, after: [Link]) {
  spec before = mending.graph[holder]

  require mending.is_followed_by(repairs.redirection) and mending.has_good_entries()
  require mending.graph.has(holder) and not repairs.removed.has(holder)
  require if repairs.changes(holder, before) {
    repairs.translates(holder, before, after)
  } else {
    after == before
  }

  claim mending.translates(holder, before, after, repairs.removed)
  claim every link in after {
    mending.graph.has(link.target) and not repairs.removed.has(link.target)
  }
}

proof fn reports_agree(mending: Mending, repairs: Repairs, mended: Mended) {
  require mending.is_followed_by(repairs.redirection)
    and repairs.is_reported_by(mended, mending.graph)
  claim mending.is_reported_by(mended)
}

proof fn value_is_repaired<T: Owned + Copy>(
  mending: Mending,
  repairs: Frozen<Repairs>,
  holder: Handle,
  value: T,
  new: T,
  visit: pure fn(edit T, edit Links),
) {
  require mending.is_followed_by(repairs.redirection)
  require mending.graph.has(holder) and not repairs.removed.has(holder)
  require links_of(value, visit) returns _ and mending.graph[holder] == links_of(value, visit)
  require if repairs.changes(holder, mending.graph[holder]) {
    repaired(value, holder, repairs, visit) returns _
      and identical(new, repaired(value, holder, repairs, visit))
  } else {
    identical(new, value)
  }

  claim mending.is_repaired(holder, value, new, repairs.removed, visit)
}
