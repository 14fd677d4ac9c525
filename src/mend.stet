part of arenas

// The references are as they were before the mend, in the order that `broken_references` uses, and
// are only those whose holders remain. One that was redirected to a removed value is just dropped.
pub data Mended { removed: Set<Handle>, redirected: List<Reference>, dropped: List<Reference> }

pub Mended is Json, Bytes

pub Mended is Shown {
  fn text(self) -> Text {
    "{@removed.size} removed, {@redirected.size} redirected, {@dropped.size} dropped"
  }
}

pub type MendError =
  | bad_entry(Handle, Handle)  // A broken target, and its entry, which isn't in this arena.
  | stuck(List<Reference>)     // All the references that can't be redirected or dropped.
  | mishandled(Reference)      // The visitor didn't replace or drop this one as it was told to.

pub MendError is Shown {
  fn text(self) -> Text {
    match self {
      :bad_entry(target, entry) => "the table leads {target} to {entry}, which isn't in this arena"
      :stuck(references) => "these can't be redirected or dropped: {references}"
      :mishandled(reference) => "the visitor mishandled the {reference}"
    }
  }
}

// Leaves no reference in the arena broken, or fails and changes nothing. A broken reference is
// redirected to its target's entry in `table`, such as a planting's `handles`, unless it's owned
// and that value already had an owner, or it would lie on a loop of owned references. Otherwise
// it's dropped, if it's droppable.
//
// Any other is stuck, and has the mend refused unless `may_remove` is true. Then its holder is
// removed with all that it owns, and the references that this breaks are dropped or stuck in turn.
pub fn Arena.mend<T: Owned + Copy>(
  edit self,
  visit: pure fn(edit T, edit Links),
  table: Map<Handle, Handle> = Map(),
  may_remove: Bool = false,
) -> Mended fails MendError {
  spec mending = Mending {
    graph: (old self).graph(visit),
    undroppable: (old self).graph(visit, :undroppable),
    table,
  }

  // It's refused only for a true reason, and then changes nothing.
  claim if fails { identical(self, old self) }
  claim if fails MendError(error) { mending.justifies(error, self, may_remove, visit) }
  claim if succeeds { mending.has_good_entries() }

  // No reference is left broken, and there's no new loop of ownership.
  claim if succeeds { @is_sound(visit) }
  claim if succeeds { @has_no_new_loop(mending.graph, visit) }

  // Nothing is removed unless that's allowed, and then only what the rules call for.
  claim if succeeds { may_remove or result.removed.is_empty() }
  claim if succeeds and mending.is_consistent() { mending.calls_for(result.removed) }
  claim if succeeds { @has_lost_just(result.removed, old self) }

  // Each link keeps its role and leads where the rules say, and the report tells which changed.
  claim if succeeds { @has_repairs(mending, result.removed, old self, visit) }
  claim if succeeds { @has_kept_sound_values(old self, visit) }
  claim if succeeds { mending.is_reported_by(result) }

  graph = @graph(visit)
  undroppable = @graph(visit, :undroppable)
  repairs = Frozen.of(repairs_for(graph, undroppable, table, may_remove))
  values = @repair_all(graph, repairs, visit)

  // Nothing can be refused from here on.
  spec stored = values
  @replace_all(values)
  @remove_all(repairs.removed)
  mended = repairs.report(graph)

  proof repairs_keep_rules(old self, self, mending, repairs, stored, visit)
  proof reports_agree(mending, repairs, mended)
  mended
}

fn Arena.replace_all(edit self, take values: Map<Handle, T>) {
  proved require every handle, _ in values { @has(handle) }
  claim identical(@keys, old @keys) and @issued == old @issued
  claim every handle: Handle {
    identical(
      @get(handle),
      if (old values).has(handle) { (old values).get(handle) } else { (old self).get(handle) },
    )
  }

  for handle, value in take values { @values[handle] = value }
}

fn Repairs.report(self, graph: Graph) -> Mended {
  claim identical(result.removed, @removed) and @is_reported_by(result, graph)

  redirected = references_where(graph, (holder, link) => {
    @new_end(holder, link) is some(end) and end != link.target and not @removed.has(holder)
  })

  dropped = references_where(graph, (holder, link) => {
    @new_end(holder, link) is none and not @removed.has(holder)
  })

  Mended { removed: @removed, redirected, dropped }
}
