part of arenas

// The references are as they were before the mend, in the order that `broken_references` uses, and
// are only those whose holders remain. One that was redirected to a removed value is just dropped.
pub data Mended { removed: Set<Handle>, redirected: List<Reference>, dropped: List<Reference> }

pub Mended is Json, Bytes

pub Mended is Shown {
  fn text(self) -> Text {
    "{@removed.size} removed, {@redirected.size} redirected, {@dropped.size} dropped"
  }
}

pub type MendError =
  | bad_entry(Handle, Handle)  // A broken target, and its entry, which isn't in this arena.
  | stuck(List<Reference>)     // All the references that can't be redirected or dropped.
  | mishandled(Reference)      // The visitor didn't replace or drop this one as it was told to.

pub MendError is Shown {
  fn text(self) -> Text {
    match self {
      :bad_entry(target, entry) => "the table leads {target} to {entry}, which isn't in this arena"
      :stuck(references) => "these can't be redirected or dropped: {references}"
      :mishandled(reference) => "the visitor mishandled the {reference}"
    }
  }
}

// Leaves no reference in the arena broken, or fails and changes nothing. A broken reference is
// redirected to its target's entry in `table`, such as a planting's `handles`, unless that would
// make it a second owner of what had one already. Otherwise it's dropped, if it's droppable.
//
// Any other is stuck, and has the mend refused unless `may_remove` is true. Then its holder is
// removed with all that it owns, and the references that this breaks are dropped or stuck in turn.
pub fn Arena.mend<T: Owned + Copy>(
  edit self,
  visit: pure fn(edit T, edit Links),
  table: Map<Handle, Handle> = Map(),
  may_remove: Bool = false,
) -> Mended fails MendError {
  graph = @graph(visit)
  undroppable = @undroppable_graph(visit)
  redirection = redirection_for(graph, table)
  stuck = references_where(undroppable, (_, link) => redirection.end_of(link) is none)
  if not stuck.is_empty() and not may_remove { fail :stuck(stuck) }

  removed = redirection.removals(stuck, graph, undroppable)
  repairs = Frozen.of(Repairs { redirection, removed })
  repaired = @repair_all(graph, repairs, visit)

  // Nothing can be refused from here on.
  @replace_all(repaired)
  @remove_all(repairs.removed)
  repairs.report(graph)
}

fn Arena.replace_all(edit self, take values: Map<Handle, T>) {
  for handle, value in take values { @values[handle] = value }
}

fn Repairs.report(self, graph: Graph) -> Mended {
  redirected = references_where(graph, (holder, link) => {
    @new_end(link) is some(end) and end != link.target and not @removed.has(holder)
  })

  dropped = references_where(graph, (holder, link) => {
    @new_end(link) is none and not @removed.has(holder)
  })

  Mended { removed: @removed, redirected, dropped }
}
