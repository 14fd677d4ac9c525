// Works out where a mend sends each link, and has the visitor put it there.
part of arenas

type Redirection {
  // The target of each broken link, with its entry in the table if it has one.
  entries: Map<Handle, Handle?>,
  // The values that had an owner before the mend.
  owned: Set<Handle>,
}

internal type Repairs { redirection: Redirection, removed: Set<Handle> }

fn redirection_for(graph: Graph, table: Map<Handle, Handle>) -> Redirection fails MendError {
  var entries = Map<Handle, Handle?>(), owned = Set<Handle>()
  for _, links in graph {
    for link in links {
      if not graph.has(link.target) {
        entry = table.get(link.target)
        if entry is some(new) and not graph.has(new) { fail :bad_entry(link.target, new) }
        entries[link.target] = entry
      } else if link.role is :owned {
        owned.add(link.target)
      }
    }
  }

  Redirection { entries, owned }
}

// Returns where a link leads after redirection, or none if it's still broken.
fn Redirection.end_of(self, link: Link) -> Handle? {
  entry = try (@entries.get(link.target) else return link.target)
  if link.role is :owned and @owned.has(entry) { none } else { entry }
}

// Returns the holders of the stuck references, and all that has to be removed with them.
fn Redirection.removals(self, stuck: [Reference], graph: Graph, undroppable: Graph) -> Set<Handle> {
  if stuck.is_empty() { return Set() }
  Set.of(
    reach(@casualties(graph, undroppable), stuck.map(reference => reference.holder), _ => true)
  )
}

// Returns a graph in which each value leads to what goes when it does: its parts, and the values
// that can't do without it. So one search finds a whole chain of removals.
fn Redirection.casualties(self, graph: Graph, undroppable: Graph) -> Graph {
  var casualties = Graph()
  casualties.reserve(graph.size)
  for holder, links in graph {
    casualties[holder] = links.filter_map(link => @part_of(link))
  }

  for holder, links in undroppable {
    for link in links {
      end = @end_of(link) else continue
      casualties[end].push(Link { role: :owned, target: holder })
    }
  }

  casualties
}

// Returns what an owned link becomes after redirection, or none for any other.
fn Redirection.part_of(self, link: Link) -> Link? {
  if link.role is :owned { Link { role: :owned, target: try @end_of(link) } } else { none }
}

// Returns where a link leads after the mend, or none if it's left with nowhere to lead.
internal fn Repairs.new_end(self, link: Link) -> Handle? {
  end = try @redirection.end_of(link)
  if @removed.has(end) { none } else { end }
}

// Returns what a link becomes, or none if it's dropped.
internal fn Repairs.moved(self, link: Link) -> Link? {
  Link { role: link.role, target: try @new_end(link) }
}

// Returns repaired copies of the values that stay and need repairs. A visitor may tidy a value as
// it goes, so the others are left alone.
fn Arena.repair_all<T: Owned + Copy>(
  self,
  graph: Graph,
  repairs: Frozen<Repairs>,
  visit: pure fn(edit T, edit Links),
) -> Map<Handle, T> fails MendError {
  var values = Map<Handle, T>()
  for holder, links in graph {
    if repairs.removed.has(holder) { continue }
    if links.any(link => repairs.new_end(link) != link.target) {
      values[holder] = repair(@values[holder], holder, links, repairs, visit)
    }
  }

  values
}

// Returns a copy of a value, which has these links, with its handles redirected or dropped. As in
// a planting, the visitor isn't trusted to have done that.
fn repair<T: Owned + Copy>(
  value: T,
  holder: Handle,
  links: [Link],
  repairs: Frozen<Repairs>,
  visit: pure fn(edit T, edit Links),
) -> T fails MendError {
  repaired = visited(value, :repair(repairs), visit)
  found = links_of(repaired, visit)
  if found != links.filter_map(link => repairs.moved(link)) {
    fault = stray_or_lost(links, link => repairs.moved(link), found)
      else not_replaced_once(value, links, link => repairs.moved(link), visit)
    if fault is some(link) { fail :mishandled(link.held_by(holder)) }
  }

  repaired
}
