// Replaces the handles in a piece's values with the destination's.
part of arenas

// What a piece's old handles become. A socket is found by its label and its origin, and has none if
// it was left unconnected.
internal type Wiring { handles: Map<Handle, Handle>, sockets: Map<(Text, Handle), Handle?> }

// Where a planting sends a link. It's `unknown` if neither the table nor a socket has its target.
internal type Route = to(Handle) | unconnected | unknown

// Returns copies of the values to add, with their handles replaced.
fn Arena.translate_piece<T: Owned + Copy>(
  self,
  piece: Piece<T>,
  graph: Graph,
  plan: Plan,
  planted: Planted,
  connections: Map<Text, Handle>,
  visit: pure fn(edit T, edit Links),
) -> List<T> fails PlantError {
  spec planting = Planting.of(self, piece, plan.left_behind, connections, planted)

  proved require piece.has_graph(graph, visit) and planting.is_ready(graph, plan, planted)
  claim if succeeds { planting.has_values(result, graph, plan, planted, visit) }
  claim if fails PlantError(error) {
    @justifies_refusal(error, piece, visit, plan.left_behind, connections)
  }

  wiring = Frozen.of(@wiring_for(planted.handles, piece.sockets, plan.left_behind, connections))
  proof whole_piece_is_routed(planting, wiring, graph, plan, planted, visit)
  values = piece.translate_all(plan.to_add, graph, wiring, visit)
  proof values_are_translated(planting, wiring, graph, plan, planted, values, visit)
  values
}

fn Arena.wiring_for(
  self,
  take handles: Map<Handle, Handle>,
  sockets: Map<Text, Socket>,
  left_behind: Map<Text, Socket>,
  connections: Map<Text, Handle>,
) -> Wiring {
  proved require have_distinct_origins(sockets) and have_distinct_origins(left_behind)
  proved require every _, own in sockets {
    every _, socket in left_behind { own.origin != socket.origin }
  }

  claim identical(result.handles, old handles)
  claim result.connects(self, sockets, left_behind, connections)
  claim every _, connection in result.sockets {
    if connection is some(target) {
      @has(target) or any _, handle in connections { handle == target }
    }
  }

  var wiring = Wiring { handles, sockets: Map() }
  wiring.sockets.reserve(sockets.size)
  for name, socket in sockets {
    wiring.sockets[(socket.label, socket.origin)] = connections.get(name)
  }

  for name, socket in left_behind {
    wiring.sockets[(socket.label, socket.origin)] = @end_for(socket, connections.get(name))
  }

  wiring
}

internal fn Wiring.route(self, link: Link) -> Route {
  claim if result is :to(target) { @leads_to(target) }

  if @handles.get(link.target) is some(target) { return :to(target) }
  label = link.label() else return :unknown
  connection = @sockets.get((label, link.target)) else return :unknown
  if connection is some(target) { :to(target) } else { :unconnected }
}

// Returns what a link becomes, or none if it leads nowhere.
internal fn Wiring.moved(self, link: Link) -> Link? {
  if @route(link) is :to(target) { Link { role: link.role, target } } else { none }
}

fn Piece.translate_all<T: Owned + Copy>(
  self,
  holders: [Handle],
  graph: Graph,
  wiring: Frozen<Wiring>,
  visit: pure fn(edit T, edit Links),
) -> List<T> fails PlantError {
  proved require every holder in holders {
    @values.has(holder)
      and graph.has(holder)
      and links_of(@values[holder], visit) returns _
      and graph[holder] == links_of(@values[holder], visit)
  }

  claim if fails PlantError(error) {
    error is :untranslated(reference)
      and holders.has(reference.holder)
      and (graph[reference.holder].any(link => not wiring.can_route(link))
        or disobeys(@values[reference.holder], wiring, visit))
  }

  claim if succeeds { result.size == holders.size }
  claim if succeeds {
    every value in result {
      every link in links_of(value, visit) { wiring.leads_to(link.target) }
    }
  }

  claim if succeeds {
    every at, holder in holders {
      links_of(result[at], visit) returns _
        and wiring.translates(graph[holder], links_of(result[at], visit))
    }
  }

  claim if succeeds {
    every at, holder in holders {
      rewired(@values[holder], wiring, visit) returns _
        and identical(result[at], rewired(@values[holder], wiring, visit))
    }
  }

  var values = List<T>()
  values.reserve(holders.size)
  for holder in holders {
    values.push(translate(@values[holder], holder, graph[holder], wiring, visit))
  }

  values
}

// Returns a copy of a value, which has these links, with its handles replaced.
fn translate<T: Owned + Copy>(
  value: T,
  holder: Handle,
  links: [Link],
  wiring: Frozen<Wiring>,
  visit: pure fn(edit T, edit Links),
) -> T fails PlantError {
  proved require links_of(value, visit) returns _ and links == links_of(value, visit)
  claim if succeeds {
    every link in links_of(result, visit) { wiring.leads_to(link.target) }
  }

  claim if succeeds {
    links_of(result, visit) returns _ and wiring.translates(links, links_of(result, visit))
  }

  claim if succeeds {
    rewired(value, wiring, visit) returns _ and identical(result, rewired(value, wiring, visit))
  }

  claim if fails PlantError(error) {
    error is :untranslated(reference)
      and reference.holder == holder
      and (links.any(link => not wiring.can_route(link)) or disobeys(value, wiring, visit))
  }

  var expected = List<Link>()
  expected.reserve(links.size)
  for at, link in links {
    invariant wiring.translates(links[..at], expected)
    invariant expected == links[..at].filter_map(earlier => wiring.moved(earlier))
    invariant every other in expected { wiring.leads_to(other.target) }

    match wiring.route(link) {
      :to(target) => expected.push(Link { role: link.role, target })
      :unconnected if link.role is :optional(_) => {}
      :unconnected | :unknown => fail :untranslated(link.held_by(holder))
    }
  }

  translated = rewired(value, wiring, visit)
  slip = read_back(translated, expected, value, links, link => wiring.moved(link), visit)
  if slip is some(link) {
    prove disobeys(value, wiring, visit)
    fail :untranslated(link.held_by(holder))
  }

  translated
}

internal fn rewired<T: Owned + Copy>(
  value: T,
  wiring: Frozen<Wiring>,
  visit: pure fn(edit T, edit Links),
) -> T {
  run_visitor(value, :rewire(wiring), visit).value
}

// Whether a planting has a plan that fits its piece, a table that follows the plan, and good
// connections.
spec fn Planting.is_ready(self, graph: Graph, plan: Plan, planted: Planted) -> Bool {
  plan.fits(graph, @piece.selection, @piece.sockets)
    and (every handle, existing in plan.matches {
      graph.has(handle) and @destination.has(existing)
    })
    and planted.follows(plan)
    and identical(@table, planted.handles)
    and identical(@left_behind, plan.left_behind)
    and @destination.is_well_connected(@piece.sockets, @left_behind, @connections)
}

// Whether these are the values to add, each with its links at their new ends.
spec fn Planting.has_values<T: Owned + Copy>(
  self,
  values: [T],
  graph: Graph,
  plan: Plan,
  planted: Planted,
  visit: pure fn(edit T, edit Links),
) -> Bool {
  values.size == plan.to_add.size and every at, holder in plan.to_add {
    links_of(values[at], visit) returns _
      and @translates(graph[holder], links_of(values[at], visit))
      and @is_rewired(@piece.values[holder], values[at], visit)
      and keeps_inner_links(graph[holder], links_of(values[at], visit), @table)
      and every link in links_of(values[at], visit) {
        planted.added.has(link.target)
          or (link.role is not :owned and @destination.has(link.target))
      }
  }
}

spec fn Wiring.leads_to(self, target: Handle) -> Bool {
  (any _, new in @handles { new == target })
    or any _, connection in @sockets { connection == target }
}

// Whether the wiring has just these sockets, each with its own connection.
spec fn Wiring.connects<T: Owned>(
  self,
  destination: Arena<T>,
  sockets: Map<Text, Socket>,
  left_behind: Map<Text, Socket>,
  connections: Map<Text, Handle>,
) -> Bool {
  (every name, socket in sockets {
    @sockets.get((socket.label, socket.origin)) == some(connections.get(name))
  })
    and (every name, socket in left_behind {
      @sockets.get((socket.label, socket.origin))
        == some(destination.end_for(socket, connections.get(name)))
    })
    and every key, _ in @sockets {
      (any _, socket in sockets { key == (socket.label, socket.origin) })
        or any _, socket in left_behind { key == (socket.label, socket.origin) }
    }
}

spec fn Wiring.translates(self, before: [Link], after: [Link]) -> Bool {
  opaque
  (every link in before {
    match @route(link) {
      :to(target) => after.has(Link { role: link.role, target })
      :unconnected => link.role is :optional(_)
      :unknown => false
    }
  })
    and every new in after {
      any link in before { @moved(link) == new }
    }
}

// Whether the wiring has somewhere to send this link, or may drop it.
internal spec fn Wiring.can_route(self, link: Link) -> Bool {
  match @route(link) {
    :to(_) => true
    :unconnected => link.role is :optional(_)
    :unknown => false
  }
}

// Whether the visitor does anything to a value's links but replace each in its place, as it's told.
internal spec fn disobeys<T: Owned + Copy>(
  value: T,
  wiring: Frozen<Wiring>,
  visit: pure fn(edit T, edit Links),
) -> Bool {
  opaque
  links_of(value, visit) returns _
    and rewired(value, wiring, visit) returns _
    and links_of(rewired(value, wiring, visit), visit) returns _
    and links_of(value, visit).all(link => wiring.can_route(link))
    and links_of(rewired(value, wiring, visit), visit)
      != links_of(value, visit).filter_map(link => wiring.moved(link))
}

// Whether the wiring sends a link to its new end.
spec fn Planting.is_routed_by(self, wiring: Wiring, link: Link) -> Bool {
  end = @new_end(link)
  match wiring.route(link) {
    :to(target) => end == target
    :unconnected => end is none and @has_socket_for(link)
    :unknown => end is none and not @has_socket_for(link)
  }
}

// Whether `planted` is what the visitor makes of a copy of `value`, when it's given each link's new
// end.
internal spec fn Planting.is_rewired<T: Owned + Copy>(
  self,
  value: T,
  planted: T,
  visit: pure fn(edit T, edit Links),
) -> Bool {
  opaque
  links_of(value, visit) returns _ and any wiring: Frozen<Wiring> {
    rewired(value, wiring, visit) returns _
      and identical(planted, rewired(value, wiring, visit))
      and @is_wired_by(wiring, links_of(value, visit))
  }
}

internal spec fn Planting.is_wired_by(self, wiring: Wiring, links: [Link]) -> Bool {
  identical(wiring.handles, @table)
    and every link in links { wiring.can_route(link) and @is_routed_by(wiring, link) }
}

// Whether each link to a value in the table now leads to that value's entry.
spec fn keeps_inner_links(before: [Link], after: [Link], table: Map<Handle, Handle>) -> Bool {
  opaque
  every link in before {
    if table.get(link.target) is some(target) { after.has(Link { role: link.role, target }) }
  }
}
