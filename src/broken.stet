// Finds the references whose targets aren't in the arena.
part of arenas

// Returns each reference whose target finds nothing here, once for each time that it's held. The
// oldest holder comes first, and one holder's references are in the visitor's order.
pub fn Arena.broken_references<T: Owned + Copy>(
  self,
  visit: pure fn(edit T, edit Links),
) -> List<Reference> {
  claim every holder, value in @values {
    every link in links_of(value, visit) { @has(link.target) or result.has(link.held_by(holder)) }
  }

  claim every reference in result { @holds(reference, visit) and not @has(reference.target) }

  references_where(@graph(visit), (_, link) => not @has(link.target))
}
