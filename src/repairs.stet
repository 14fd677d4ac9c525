// Works out where a mend sends each link, and has the visitor put it there.
part of arenas

internal type Repairs {
  // The target of each broken link, with its entry in the table if it has one.
  entries: Map<Handle, Handle?>,
  // The values that had an owner before the mend.
  owned: Set<Handle>,
  removed: Set<Handle> = Set(),
}

fn repairs_for(graph: Graph, table: Map<Handle, Handle>) -> Repairs fails MendError {
  var entries = Map<Handle, Handle?>(), owned = Set<Handle>()
  for _, links in graph {
    for link in links {
      if not graph.has(link.target) {
        entry = table.get(link.target)
        if entry is some(new) and not graph.has(new) { fail :bad_entry(link.target, new) }
        entries[link.target] = entry
      } else if link.role is :owned {
        owned.add(link.target)
      }
    }
  }

  Repairs { entries, owned }
}

// Returns where a link leads after redirection, or none if it's still broken.
fn Repairs.redirected_end(self, link: Link) -> Handle? {
  entry = try (@entries.get(link.target) else return link.target)
  if link.role is :owned and @owned.has(entry) { none } else { entry }
}

// Returns the holders of the stuck references, and all that has to be removed with them.
fn Repairs.removals(self, stuck: [Reference], graph: Graph, undroppable: Graph) -> Set<Handle> {
  // In this graph, a value leads to what goes when it does: its parts, and those that can't do
  // without it. So one search finds a whole chain of removals.
  var takes = Graph()
  takes.reserve(graph.size)
  for holder, links in graph {
    takes[holder] = links.filter_map(link => if link.role is :owned { @moved(link) } else { none })
  }

  for holder, links in undroppable {
    for link in links {
      end = @redirected_end(link) else continue
      takes[end].push(Link { role: :owned, target: holder })
    }
  }

  Set.of(reach(takes, stuck.map(reference => reference.holder), _ => true))
}

// Returns where a link leads after the mend, or none if it's left with nowhere to lead.
internal fn Repairs.new_end(self, link: Link) -> Handle? {
  end = try @redirected_end(link)
  if @removed.has(end) { none } else { end }
}

// Returns what a link becomes, or none if it's dropped.
internal fn Repairs.moved(self, link: Link) -> Link? {
  Link { role: link.role, target: try @new_end(link) }
}

// Returns repaired copies of the values that stay and need repairs. A visitor may tidy a value as
// it goes, so the others are left alone.
fn Arena.repair_all<T: Owned + Copy>(
  self,
  graph: Graph,
  repairs: Frozen<Repairs>,
  visit: pure fn(edit T, edit Links),
) -> Map<Handle, T> fails MendError {
  var values = Map<Handle, T>()
  for holder, links in graph {
    if repairs.removed.has(holder) { continue }
    if links.any(link => repairs.new_end(link) != link.target) {
      values[holder] = repair(@values[holder], holder, links, repairs, visit)
    }
  }

  values
}

// Returns a copy of a value, which has these links, with its handles redirected or dropped. As in
// a planting, the visitor isn't trusted to have done that.
fn repair<T: Owned + Copy>(
  value: T,
  holder: Handle,
  links: [Link],
  repairs: Frozen<Repairs>,
  visit: pure fn(edit T, edit Links),
) -> T fails MendError {
  repaired = visited(value, :repair(repairs), visit)
  found = links_of(repaired, visit)
  if found != links.filter_map(link => repairs.moved(link)) {
    fault = stray_or_lost(links, link => repairs.moved(link), found)
      else not_replaced_once(value, links, link => repairs.moved(link), visit)
    if fault is some(link) { fail :mishandled(link.held_by(holder)) }
  }

  repaired
}
