// Shows that a lift gathers only the values that its selection needs.
part of arenas

proof fn needs_spread<T: Owned + Copy>(
  arena: Arena<T>,
  holder: Handle,
  links: [Link],
  selection: [Handle],
  visit: pure fn(edit T, edit Links),
) {
  require arena.has(holder) and arena.needs(holder, selection, visit)
  require links_of(arena.values[holder], visit) returns _
    and links == links_of(arena.values[holder], visit)
  claim every link in links {
    if link.label() is none { arena.needs(link.target, selection, visit) }
  }
}
