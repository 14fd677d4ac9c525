part of arenas

// The references are as they were before the mend, in the order that `broken_references` uses.
pub data Mended { redirected: List<Reference>, dropped: List<Reference> }

pub Mended is Json, Bytes

pub Mended is Shown {
  fn text(self) -> Text { "{@redirected.size} redirected, {@dropped.size} dropped" }
}

pub type MendError =
  | bad_entry(Handle, Handle)  // A broken target, and its entry, which isn't in this arena.
  | stuck(List<Reference>)     // All the references that can't be redirected or dropped.
  | mishandled(Reference)      // The visitor didn't replace or drop this one as it was told to.

pub MendError is Shown {
  fn text(self) -> Text {
    match self {
      :bad_entry(target, entry) => "the table leads {target} to {entry}, which isn't in this arena"
      :stuck(references) => "these can't be redirected or dropped: {references}"
      :mishandled(reference) => "the visitor mishandled the {reference}"
    }
  }
}

// Leaves no reference in the arena broken, or fails and changes nothing. A broken reference is
// redirected to its target's entry in `table`, such as a planting's `handles`, unless that would
// make it a second owner of what had one already. Otherwise it's dropped, if it's droppable.
pub fn Arena.mend<T: Owned + Copy>(
  edit self,
  visit: pure fn(edit T, edit Links),
  table: Map<Handle, Handle> = Map(),
) -> Mended fails MendError {
  graph = @graph(value => links_of(value, visit))
  undroppable = @graph(value => undroppable_links_of(value, visit))
  repairs = Frozen.of(repairs_for(graph, table))
  stuck = references_where(undroppable, (_, link) => repairs.new_end(link) is none)
  if not stuck.is_empty() { fail :stuck(stuck) }

  repaired = @repair_all(graph, repairs, visit)

  // Nothing can be refused from here on.
  for holder, value in take repaired { @values[holder] = value }
  Mended {
    redirected: references_where(graph, (_, link) => {
      repairs.new_end(link) is some(end) and end != link.target
    }),
    dropped: references_where(graph, (_, link) => repairs.new_end(link) is none),
  }
}
