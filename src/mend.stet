part of arenas

// The references are as they were before the mend, in the order that `broken_references` uses, and
// are only those whose holders remain. One that was redirected to a removed value is just dropped.
pub data Mended { removed: Set<Handle>, redirected: List<Reference>, dropped: List<Reference> }

pub Mended is Json, Bytes

pub Mended is Shown {
  fn text(self) -> Text {
    "{@removed.size} removed, {@redirected.size} redirected, {@dropped.size} dropped"
  }
}

pub type MendError =
  | bad_entry(Handle, Handle)  // A broken target, and its entry, which isn't in this arena.
  | stuck(List<Reference>)     // All the references that can't be redirected or dropped.
  | mishandled(Reference)      // The visitor didn't replace or drop this one as it was told to.

pub MendError is Shown {
  fn text(self) -> Text {
    match self {
      :bad_entry(target, entry) => "the table leads {target} to {entry}, which isn't in this arena"
      :stuck(references) => "these can't be redirected or dropped: {references}"
      :mishandled(reference) => "the visitor mishandled the {reference}"
    }
  }
}

// Leaves no reference in the arena broken, or fails and changes nothing. A broken reference is
// redirected to its target's entry in `table`, such as a planting's `handles`, unless that would
// make it a second owner of what had one already. Otherwise it's dropped, if it's droppable.
//
// Any other is stuck, and has the mend refused unless `may_remove` is true. Then its holder is
// removed with all that it owns, and the references that this breaks are dropped or stuck in turn.
pub fn Arena.mend<T: Owned + Copy>(
  edit self,
  visit: pure fn(edit T, edit Links),
  table: Map<Handle, Handle> = Map(),
  may_remove: Bool = false,
) -> Mended fails MendError {
  graph = @graph(value => links_of(value, visit))
  undroppable = @graph(value => undroppable_links_of(value, visit))
  var planned = repairs_for(graph, table)
  stuck = references_where(undroppable, (_, link) => planned.redirected_end(link) is none)
  if not stuck.is_empty() {
    if not may_remove { fail :stuck(stuck) }
    planned.removed = planned.removals(stuck, graph, undroppable)
  }

  repairs = Frozen.of(planned)
  repaired = @repair_all(graph, repairs, visit)

  // Nothing can be refused from here on.
  for holder, value in take repaired { @values[holder] = value }
  @remove_all(repairs.removed)
  Mended {
    removed: repairs.removed,
    redirected: references_where(graph, (holder, link) => {
      repairs.new_end(link) is some(end) and end != link.target and @has(holder)
    }),
    dropped: references_where(
      graph,
      (holder, link) => repairs.new_end(link) is none and @has(holder),
    ),
  }
}
