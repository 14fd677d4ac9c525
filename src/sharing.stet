// Finds the values that a planting reuses if it keeps sharing. They need no key, since the
// destination holds those very values.
part of arenas

// Given the matches by key, matches each such value with itself if an added value shares it. From
// then on it's planted like any other that has a match.
fn Arena.match_very_values(
  self,
  edit matches: Map<Handle, Handle>,
  graph: Graph,
  selection: [Handle],
) {
  proved require every handle in selection { graph.has(handle) }

  selected = Set.of(selection)
  var keepable = Set.of(graph.keys().filter(handle => {
    @has(handle) and not selected.has(handle) and not matches.has(handle)
  }))

  var added = added_if_kept(graph, selection, matches, keepable)

  // A key may have moved to one of them since the lift. If the value that had the key is reused as
  // that one, keeping it too would merge the two. The key comes first, so it's copied.
  taken = reused_by_key(matches, Set.of(added))
  if keepable.has_any(taken) {
    keepable = keepable.difference(taken)
    added = added_if_kept(graph, selection, matches, keepable)
  }

  for holder in added {
    for link in graph[holder] {
      if link.role is :shared and keepable.has(link.target) { matches[link.target] = link.target }
    }
  }
}

// Returns what a planting adds if it can reuse these values, as well as those that have a match.
fn added_if_kept(
  graph: Graph,
  selection: [Handle],
  matches: Map<Handle, Handle>,
  keepable: Set<Handle>,
) -> List<Handle> {
  proved require every handle in selection { graph.has(handle) }

  reach(graph, selection.filter(handle => not matches.has(handle)), link => {
    link.role is :owned
      or (link.role is :shared and not matches.has(link.target) and not keepable.has(link.target))
  })
}

// Returns the destination's values that are reused for their keys, if these values are added.
fn reused_by_key(matches: Map<Handle, Handle>, added: Set<Handle>) -> Set<Handle> {
  var reused = Set<Handle>()
  for handle, existing in matches {
    if not added.has(handle) { reused.add(existing) }
  }

  reused
}
