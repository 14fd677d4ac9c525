// Works out where a mend sends each link.
part of arenas

internal type Repairs {
  // The target of each broken link, with its entry in the table if it has one.
  entries: Map<Handle, Handle?>,
  // The values that had an owner before the mend.
  owned: Set<Handle>,
}

fn repairs_for(graph: Graph, table: Map<Handle, Handle>) -> Repairs fails MendError {
  var entries = Map<Handle, Handle?>(), owned = Set<Handle>()
  for _, links in graph {
    for link in links {
      if not graph.has(link.target) {
        entry = table.get(link.target)
        if entry is some(new) and not graph.has(new) { fail :bad_entry(link.target, new) }
        entries[link.target] = entry
      } else if link.role is :owned {
        owned.add(link.target)
      }
    }
  }

  Repairs { entries, owned }
}

// Returns where a link leads after the mend, or none if it's left with nowhere to lead.
internal fn Repairs.new_end(self, link: Link) -> Handle? {
  entry = try (@entries.get(link.target) else return link.target)
  if link.role is :owned and @owned.has(entry) { none } else { entry }
}
