part of arenas

pub data Cut<T: Owned> {
  piece: Piece<T>,
  // The selection and all that it owned.
  removed: List<Handle>,
  // Every handle to a removed value that's left in the arena, in no particular order. They're left
  // as they were, and find nothing.
  broken: List<Reference>,
}

// Lifts the selection, and removes it and all that it owns, or fails and changes nothing. What it
// only shares is in the piece, and stays in the arena too. This visits every value in the arena.
pub fn Arena.cut<T: Owned + Copy>(
  edit self,
  selection: [Handle],
  visit: pure fn(edit T, edit Links),
) -> Cut<T> fails LiftError {
  graph = @gather(selection, visit)
  piece = @piece_of(selection, graph)
  removed = reach(graph, selection, link => link.role is :owned)
  for handle in removed { _ = @remove(handle) }
  broken = @references_to(removed, visit)
  Cut { piece, removed: removed.into_list(), broken }
}

fn Arena.references_to<T: Owned + Copy>(
  self,
  targets: Set<Handle>,
  visit: pure fn(edit T, edit Links),
) -> List<Reference> {
  var references = List<Reference>()
  for holder, value in @values {
    for link in links_of(value, visit) {
      if targets.has(link.target) { references.push(link.held_by(holder)) }
    }
  }

  references
}
