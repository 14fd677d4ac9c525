// Planting and mending values whose types or visitors rely on which of their handles are equal.
import arenas { Arena, Handle, Links }

data Team { members: Set<Handle>, leader: Handle } where members.has(leader)

data Crew { members: List<Handle>, leader: Handle? }
  where leader is none or members.any(member => member == leader)

data Window { tabs: List<Handle>, active: Handle? }

type Entity = named(Text) | team(Team) | crew(Crew) | window(Window)

fn visit(edit entity: Entity, edit links: Links) {
  match entity {
    :named(_) => {}
    :team(team) => {
      var members = team.members.keys(), leader = team.leader
      for edit member in members { links.external(edit member, "member") }
      links.external(edit leader, "member")
      entity = :team(Team { members: Set.of(members), leader })
    }
    :crew(crew) => {
      var members = crew.members, leader = crew.leader
      links.droppable_owned_list(edit members)
      links.optional(edit leader, "leader")
      entity = :crew(Crew { members: by_text(members), leader })
    }
    :window(window) => {
      var tabs = window.tabs, active = copy window.active
      links.droppable_external_list(edit tabs, "tab")
      links.optional(edit active, "tab")
      entity = :window(tidy_window(tabs, active))
    }
  }
}

fn by_text(handles: [Handle]) -> List<Handle> { handles.sorted_by(handle => "{handle}") }

fn tidy_window(tabs: [Handle], active: Handle?) -> Window {
  Window { tabs: Set.of(tabs).into_list(), active: tabs.first_where(tab => tab == active) }
}

fn add(edit arena: Arena<Entity>, name: Str) -> Handle { arena.insert(:named(name)) }

fn team_of(members: [Handle], leader: Handle) -> Entity {
  :team(Team { members: Set.of(members), leader })
}

fn crew_of(members: [Handle], leader: Handle?) -> Entity {
  :crew(Crew { members: by_text(members), leader })
}

test "a team's member may be mended into its leader" {
  var staff = Arena<Entity>.new()
  (ann, bob) = (add(edit staff, "Ann"), add(edit staff, "Bob"))
  team = staff.insert(team_of([ann, bob], ann))
  _ = staff.remove(bob)
  mended = staff.mend(visit, Map.of_pairs([(bob, ann)]))
  expect "{mended}" == "0 removed, 1 redirected, 0 dropped"
  expect staff.get(team) == team_of([ann], ann)
}

test "both of a team's sockets may be connected to one person" {
  var staff = Arena<Entity>.new()
  (ann, bob, cy) = (add(edit staff, "Ann"), add(edit staff, "Bob"), add(edit staff, "Cy"))
  team = staff.insert(team_of([ann, bob], ann))
  piece = staff.lift([team], visit)
  planted = staff.plant(piece, visit, Map.of_pairs([("member", cy), ("member#2", cy)]))
  expect planted.added == [planted.handles[team]]
  expect staff.get(planted.handles[team]) == team_of([cy], cy)
}

test "a sorted crew of any size is duplicated, whoever leads it" {
  for size in 1..=12 {
    for choice in 0..=size {
      var staff = Arena<Entity>.new()
      members = List.filled_by(size, n => add(edit staff, "member {n}"))
      leader = members.get(choice)
      crew = staff.insert(crew_of(members, leader))
      planted = staff.plant(staff.lift([crew], visit), visit)
      copies = members.map(member => planted.handles[member])
      expect Set.of(planted.added) == Set.of(copies + [planted.handles[crew]])
      expect staff.get(planted.handles[crew]) == crew_of(copies, copies.get(choice))
    }
  }
}

test "a crew's lead passes to a member, however its new handles are sorted" {
  for _ in 0..100 {
    var staff = Arena<Entity>.new()
    (ann, bob) = (add(edit staff, "Ann"), add(edit staff, "Bob"))
    (cy, di) = (add(edit staff, "Cy"), add(edit staff, "Di"))
    crew = staff.insert(crew_of([ann, bob, cy], ann))
    _ = staff.remove(ann)
    _ = staff.remove(cy)
    mended = staff.mend(visit, Map.of_pairs([(ann, bob), (cy, di)]))
    expect "{mended}" == "0 removed, 2 redirected, 1 dropped"
    expect staff.get(crew) == crew_of([bob, di], bob)
  }
}

fn pass_copies_of_tabs(edit entity: Entity, edit links: Links) {
  :window(window) = entity else return
  var copies = copy window.tabs, active = copy window.active
  links.droppable_external_list(edit copies, "tab")
  links.optional(edit active, "tab")
  entity = :window(tidy_window(window.tabs, active))
}

test "a window's tabs merge and one stays active, unless the visitor passes copies of them" {
  var desk = Arena<Entity>.new()
  (a, b) = (add(edit desk, "a"), add(edit desk, "b"))
  before = Entity.window(Window { tabs: [a, b], active: a })
  window = desk.insert(before)
  _ = desk.remove(b)
  table = Map.of_pairs([(b, a)])
  expect desk.mend(pass_copies_of_tabs, table) fails :mishandled(_)
  expect desk.get(window) == before and desk.handles() == [a, window]

  expect "{desk.mend(visit, table)}" == "0 removed, 1 redirected, 0 dropped"
  expect desk.get(window) == Entity.window(Window { tabs: [a], active: a })
}

fn add_up_weights(edit weights: Map<Handle, Int>, edit links: Links) {
  var totals = Map<Handle, Int>()
  for handle, weight in weights {
    var new = copy handle
    links.external(edit new, "weight")
    totals.get_or_insert(new, 0) += weight
  }

  weights = totals
}

test "a visitor may combine the data on handles that become equal" {
  var arena = Arena<Map<Handle, Int>>.new()
  (p, q) = (arena.insert(Map()), arena.insert(Map()))
  scale = arena.insert(Map.of_pairs([(p, 3), (q, 7)]))
  _ = arena.remove(p)
  _ = arena.mend(add_up_weights, Map.of_pairs([(p, q)]))
  expect arena.get(scale) == Map.of_pairs([(q, 10)])
}
