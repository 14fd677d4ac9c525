part of arenas

// The references are as they were before the mend, in the order that `broken_references` uses, and
// are only those whose holders remain. One that was redirected to a removed value is just dropped.
pub data Mended { removed: Set<Handle>, redirected: List<Reference>, dropped: List<Reference> }

pub Mended is Json, Bytes

pub Mended is Shown {
  fn text(self) -> Text {
    "{@removed.size} removed, {@redirected.size} redirected, {@dropped.size} dropped"
  }
}

pub type MendError =
  | bad_entry(Handle, Handle)  // A broken target, and its entry, which isn't in this arena.
  | stuck(List<Reference>)     // All the references that can't be redirected or dropped.
  | mishandled(Reference)      // The visitor didn't replace or drop this one as it was told to.

pub MendError is Shown {
  fn text(self) -> Text {
    match self {
      :bad_entry(target, entry) => "the table leads {target} to {entry}, which isn't in this arena"
      :stuck(references) => "these can't be redirected or dropped: {references}"
      :mishandled(reference) => "the visitor mishandled the {reference}"
    }
  }
}

// Leaves no reference in the arena broken, or fails and changes nothing. A broken reference is
// redirected to its target's entry in `table`, such as a planting's `handles`, unless it's owned
// and that value already had an owner, or it would lie on a loop of owned references. Otherwise
// it's dropped, if it's droppable.
//
// Any other is stuck, and has the mend refused unless `may_remove` is true. Then its holder is
// removed with all that it owns, and the references that this breaks are dropped or stuck in turn.
pub fn Arena.mend<T: Owned + Copy>(
  edit self,
  visit: pure fn(edit T, edit Links),
  table: Map<Handle, Handle> = Map(),
  may_remove: Bool = false,
) -> Mended fails MendError {
  spec mending = Mending {
    graph: (old self).graph(visit),
    undroppable: (old self).undroppable_graph(visit),
    table,
  }

  // No reference is left broken, and a refusal changes nothing.
  claim if succeeds {
    every _, value in @values {
      every link in links_of(value, visit) { @has(link.target) }
    }
  }

  claim if fails { identical(self, old self) }

  // It makes no new loop of ownership: an owned link that's on one was there before.
  claim if succeeds {
    every holder, value in @values {
      every link in links_of(value, visit) {
        if link.role is :owned and @contains(link.target, holder, visit) {
          mending.graph[holder].has(link)
        }
      }
    }
  }

  // `removed` is exactly what the arena has lost, and every other value keeps its handle and key.
  claim if succeeds {
    every handle: Handle {
      if result.removed.has(handle) {
        (old self).has(handle) and @has_expired(handle)
      } else {
        @has(handle) == (old self).has(handle) and @key_of(handle) == (old self).key_of(handle)
      }
    }
  }

  // A value is left alone if all that it referred to is still here.
  claim if succeeds {
    every holder, value in old @values {
      if @has(holder) and links_of(value, visit).all(link => @has(link.target)) {
        @agrees_on(holder, old self)
      }
    }
  }

  // Nothing is removed unless that's allowed, and then only what the rules call for.
  claim if succeeds { may_remove or result.removed.is_empty() }
  claim if succeeds and mending.is_consistent() { mending.calls_for(result.removed) }

  // Each link keeps its role and leads where the rules say, and the report tells which changed.
  claim if succeeds {
    every holder, value in @values {
      mending.translates(holder, mending.graph[holder], links_of(value, visit), result.removed)
    }
  }

  claim if succeeds {
    every holder, value in @values {
      mending.is_repaired(holder, (old @values)[holder], value, result.removed, visit)
    }
  }

  claim if succeeds {
    mending.has_good_entries() and mending.is_reported_by(result)
  }

  // It's refused only for a true reason.
  claim if fails MendError(error) {
    match error {
      :bad_entry(target, entry) => mending.is_bad_entry(target, entry)
      :stuck(references) => not may_remove
        and not references.is_empty()
        and if mending.is_consistent() { mending.has_just_stuck(references) }
      :mishandled(reference) => @has(reference.holder) and any repairs: Frozen<Repairs> {
        misrepairs(@values[reference.holder], reference.holder, repairs, visit)
          and if mending.is_consistent() { mending.can_be_followed(repairs, reference.holder) }
      }
    }
  }

  graph = @graph(visit)
  undroppable = @undroppable_graph(visit)
  redirection = redirection_for(graph, undroppable, table)
  stuck = references_where(undroppable, (holder, link) => redirection.end_of(holder, link) is none)
  proof stuck_ones_agree(mending, redirection, stuck)
  if not stuck.is_empty() and not may_remove { fail :stuck(stuck) }

  removed = redirection.removals(stuck, graph, undroppable)
  prove if mending.is_consistent() { mending.calls_for(removed) } by {
    removals_agree(mending, redirection, stuck, removed)
  }

  repairs = Frozen.of(Repairs { redirection, removed })
  prove every holder, _ in graph {
    if mending.is_consistent() and not repairs.removed.has(holder) {
      mending.can_be_followed(repairs, holder)
    }
  } by {
    only_droppables_go(mending, repairs, holder)
  }

  values = @repair_all(graph, repairs, visit)

  // Nothing can be refused from here on.
  spec new = values
  @replace_all(values)
  @remove_all(repairs.removed)
  prove every holder, value in @values {
    graph.has(holder)
      and not repairs.removed.has(holder)
      and identical(value, if new.has(holder) { new[holder] } else { (old @values)[holder] })
  }

  prove every holder, value in @values {
    mending.translates(holder, graph[holder], links_of(value, visit), repairs.removed)
      and every link in links_of(value, visit) { @has(link.target) }
  } by {
    links_agree(mending, repairs, holder, links_of(value, visit))
  }

  prove every holder, value in @values {
    mending.is_repaired(holder, (old @values)[holder], value, repairs.removed, visit)
  } by {
    value_is_repaired(mending, repairs, holder, (old @values)[holder], value, visit)
  }

  prove every holder, links in graph {
    if links.all(link => @has(link.target)) { not repairs.changes(holder, links) }
  }

  prove every holder, value in @values {
    every link in links_of(value, visit) {
      if link.role is :owned and not graph[holder].has(link) {
        not @contains(link.target, holder, visit)
      }
    }
  } by {
    makes_no_loop(self, mending, repairs.removed, holder, link, visit)
  }

  mended = repairs.report(graph)
  proof reports_agree(mending, repairs, mended)
  mended
}

fn Arena.replace_all(edit self, take values: Map<Handle, T>) {
  proved require every handle, _ in values { @has(handle) }
  claim identical(@keys, old @keys) and @issued == old @issued
  claim every handle: Handle {
    identical(
      @get(handle),
      if (old values).has(handle) { (old values).get(handle) } else { (old self).get(handle) },
    )
  }

  for handle, value in take values { @values[handle] = value }
}

fn Repairs.report(self, graph: Graph) -> Mended {
  claim identical(result.removed, @removed) and @is_reported_by(result, graph)

  redirected = references_where(graph, (holder, link) => {
    @new_end(holder, link) is some(end) and end != link.target and not @removed.has(holder)
  })

  dropped = references_where(graph, (holder, link) => {
    @new_end(holder, link) is none and not @removed.has(holder)
  })

  Mended { removed: @removed, redirected, dropped }
}
