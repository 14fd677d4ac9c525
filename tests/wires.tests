// A value that's just a list of ends, and the visitors, right and wrong, that visitors.tests tries.
import arenas { Handle, Links }

pub data Wire { ends: List<Handle> = [] }

// A visitor passes a wire's ends by its habit, and then tidies the list. No tidying is a mistake.
pub data Visitor { habit: Habit = :replaces_each, tidying: Tidying = :leaves_them }

pub type Habit =
  // These pass the ends as external handles, and only the first is right.
  | replaces_each
  | slips(Slip, Places)
  | appends_the_new
  | passes_each_twice
  | repeats_the_first_and_merges_the_rest
  // These pass them as optional handles, and only the first two are right.
  | removes_dropped
  | swap_removes_dropped
  | keeps_dropped
  | skips_one_after_dropped
  | loses_all_after_dropped
  // This passes them as a droppable list, and is right.
  | passes_the_list

// What a visitor stores for an end, when it should store just the new handle.
pub type Slip = stores_old | stores_both | stores_twice | stores_neither

pub type Places = everywhere | after_the_first | at_the_last | only_at(Int)
pub type Tidying = leaves_them | sorts | reverses | merges

pub fn Habit.is_right(self) -> Bool {
  self is :replaces_each | :removes_dropped | :swap_removes_dropped | :passes_the_list
}

pub fn Habit.loses_ends(self) -> Bool {
  self is :slips(:stores_neither, _) | :loses_all_after_dropped
}

pub fn Visitor.visit(self, edit wire: Wire, edit links: Links) {
  @habit.pass(edit wire.ends, edit links)
  @tidying.apply(edit wire.ends)
}

fn Habit.pass(self, edit ends: List<Handle>, edit links: Links) {
  match self {
    :replaces_each => replace_each(edit ends, edit links)
    :slips(slip, places) => {
      var stored = List<Handle>()
      for at, end in ends {
        var new = copy end
        links.external(edit new, "end")
        if places.has(at, ends.size) {
          stored.append(slip.stored(end, new))
        } else {
          stored.push(new)
        }
      }

      ends = stored
    }
    :appends_the_new => {
      var new = copy ends
      replace_each(edit new, edit links)
      ends.append(new)
    }
    :passes_each_twice => for _ in 0..2 { replace_each(edit ends, edit links) }
    :repeats_the_first_and_merges_the_rest => {
      replace_each(edit ends, edit links)
      first = ends.first() else return
      ends = Set.of(ends[1..]).into_list() + [first, first]
    }
    :removes_dropped => pass_optional(edit ends, edit links, (edit list, at) => {
      _ = list.remove(at)
      at
    })
    :swap_removes_dropped => pass_optional(edit ends, edit links, (edit list, at) => {
      _ = list.swap_remove(at)
      at
    })
    :keeps_dropped => pass_optional(edit ends, edit links, (edit _list, at) => at + 1)
    :skips_one_after_dropped => pass_optional(edit ends, edit links, (edit list, at) => {
      _ = list.remove(at)
      at + 1
    })
    :loses_all_after_dropped => pass_optional(edit ends, edit links, (edit list, at) => {
      list.truncate(at)
      at
    })
    :passes_the_list => links.droppable_external_list(edit ends, "end")
  }
}

fn replace_each(edit ends: List<Handle>, edit links: Links) {
  for edit end in ends { links.external(edit end, "end") }
}

// `drop` is given the position of an end that has become none, and returns where to go on from.
fn pass_optional(
  edit ends: List<Handle>,
  edit links: Links,
  drop: pure fn(edit List<Handle>, Int) -> Int,
) {
  var at = 0
  while at < ends.size {
    var end = some(copy ends[at])
    links.optional(edit end, "end")
    if end is some(new) {
      ends[at] = new
      at += 1
    } else {
      at = drop(edit ends, at)
    }
  }
}

fn Slip.stored(self, end: Handle, new: Handle) -> List<Handle> {
  match self {
    :stores_old => [end]
    :stores_both => [end, new]
    :stores_twice => [new, new]
    :stores_neither => []
  }
}

fn Places.has(self, at: Int, count: Size) -> Bool {
  match self {
    :everywhere => true
    :after_the_first => at > 0
    :at_the_last => at == count - 1
    :only_at(place) => at == place
  }
}

fn Tidying.apply(self, edit ends: List<Handle>) {
  match self {
    :leaves_them => {}
    :sorts => ends.sort_by(end => "{end}")
    :reverses => ends.reverse()
    :merges => ends = Set.of(ends).into_list()
  }
}
