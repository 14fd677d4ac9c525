// Shows that a lift gathers only the values that its selection needs.
part of arenas

proof fn needs_spread<T: Owned + Copy>(
  arena: Arena<T>,
  holder: Handle,
  links: [Link],
  selection: [Handle],
  visit: pure fn(edit T, edit Links),
) {
  require arena.has(holder) and arena.needs(holder, selection, visit)
  require links_of(arena.values[holder], visit) returns _
    and links == links_of(arena.values[holder], visit)
  claim every link in links {
    if link.label() is none { arena.needs(link.target, selection, visit) }
  }
}

// Whether the graph has the links of some of this arena's values.
spec fn Arena.is_mapped_by<T: Owned + Copy>(
  self,
  graph: Graph,
  visit: pure fn(edit T, edit Links),
  filter: LinkFilter,
) -> Bool {
  every handle, links in graph {
    @has(handle)
      and links_of(@values[handle], visit, filter) returns _
      and links == links_of(@values[handle], visit, filter)
  }
}
