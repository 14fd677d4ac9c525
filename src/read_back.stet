// Checks what a visitor has made of a value, in a planting or a mend. The visitor isn't trusted: if
// it passes a copy of a handle, the old one stays in the value. Throughout, `moved` returns what a
// link should become, or none if it should be dropped.
part of arenas

// Returns a link that the visitor mishandled, in making `new` from a value that has these links.
// README.md describes these checks under "Checked on every call", and gives their limits.
fn read_back<T: Owned + Copy>(
  new: T,
  expected: [Link],
  value: T,
  links: [Link],
  moved: pure fn(Link) -> Link?,
  visit: pure fn(edit T, edit Links),
) -> Link? {
  proved require expected == links.filter_map(link => moved(link))
  claim links_of(new, visit) returns _
  claim result is none or links_of(new, visit) != expected
  claim if result is none {
    every link: Link { links_of(new, visit).has(link) == expected.has(link) }
  }

  found = links_of(new, visit)
  if found == expected { return none }

  // Another order or number isn't a mistake in itself, since a visitor may keep its handles sorted,
  // or in a Set that merges equal ones.
  if stray_or_lost(links, moved, found) is some(link) { return link }
  stand_ins = Frozen.of(StandIns.new(links, moved))
  if slip_on_stand_ins(value, links, stand_ins, visit) is some(link) { return link }
  if repeated(links, moved, found) is some(link) { return link }

  has_new_merges = stand_ins.count() != Set.of(found).size
  if has_new_merges { repeat_hidden_by_merge(value, links, moved, visit) } else { none }
}

// Returns a link that was found but not expected, or else an old one whose translation is missing.
fn stray_or_lost(links: [Link], moved: pure fn(Link) -> Link?, found: [Link]) -> Link? {
  claim if result is none {
    every new in found {
      any link in links { moved(link) == new }
    }
  }

  claim if result is none {
    every link in links {
      if moved(link) is some(new) { found.has(new) }
    }
  }

  expected = Set.of(links.filter_map(link => moved(link)))
  if found.first_where(link => not expected.has(link)) is some(stray) { return stray }
  present = Set.of(found)
  try links.first_where(link => moved(link) is some(new) and not present.has(new))
}

// Returns an old link whose translation was found more often than it was expected.
fn repeated(links: [Link], moved: pure fn(Link) -> Link?, found: [Link]) -> Link? {
  var surplus = Map<Link, Int>()
  surplus.reserve(found.size)
  for new in found { surplus.increment(new) }
  if surplus.size == found.size { return none }
  for new in links.filter_map(link => moved(link)) { surplus.get_or_insert(new, 0) -= 1 }
  try links.last_where(link => moved(link) is some(new) and surplus[new] > 0)
}

// Returns a link that the visitor doesn't replace exactly once, or drop when it's told to. If two
// links trade targets, the real result can't show that: ends that were left alone look like ends
// that were swapped and then sorted. Losing a link passes for a merge if another is just like it.
fn slip_on_stand_ins<T: Owned + Copy>(
  value: T,
  links: [Link],
  stand_ins: Frozen<StandIns>,
  visit: pure fn(edit T, edit Links),
) -> Link? {
  trial = run_visitor(value, :try_out(stand_ins), visit)
  found = links_of(trial.value, visit)
  slip = trial.noted.last()
    else stray_or_lost(links, link => stand_ins.moved(link), found)
    else repeated(links, link => stand_ins.moved(link), found)
  stand_ins.original_of(try slip)
}

// Merging two links could make up for storing a third twice, so this tries the visitor on stand-ins
// that are equal just where the old handles are. The old value needn't be as tidy as the new one,
// so here the visitor may lose links. If it merges links that were equal to begin with, that can
// still hide a repeat.
fn repeat_hidden_by_merge<T: Owned + Copy>(
  value: T,
  links: [Link],
  moved: pure fn(Link) -> Link?,
  visit: pure fn(edit T, edit Links),
) -> Link? {
  apart = Frozen.of(StandIns.new(links, link => link))
  found = links_of(run_visitor(value, :try_out(apart), visit).value, visit)
  repeated(links.filter(link => moved(link) is not none), link => apart.moved(link), found)
}

// Handles that take the place of the new ones while a visitor is being tried, and that can't be
// taken for old ones. A value's type and visitor may rely on which of its handles are equal, so two
// links get the same stand-in just if they're moved to the same handle, whatever their roles. A
// link that's to be dropped has none.
internal type StandIns { by_link: Map<Link, Handle?> }

fn StandIns.new(links: [Link], moved: pure fn(Link) -> Link?) -> StandIns {
  stamp = unused_stamp(links)
  var by_link = Map<Link, Handle?>(), by_target = Map<Handle, Handle>()
  by_link.reserve(links.size)
  by_target.reserve(links.size)
  for position, link in links {
    stand_in = Handle { stamp, number: u64(position) }
    by_link[link] = moved(link).map(new => by_target.get_or_insert(new.target, stand_in))
  }

  StandIns { by_link }
}

fn StandIns.moved(self, link: Link) -> Link? {
  Link { role: link.role, target: try @by_link[link] }
}

// Returns how many different links have a stand-in.
fn StandIns.count(self) -> Int { @by_link.count((_, stand_in) => stand_in is not none) }

// An error mustn't name a stand-in, so this returns a link that it stood in for.
fn StandIns.original_of(self, link: Link) -> Link {
  originals = @by_link.keys().filter(original => @by_link[original] == link.target)
  originals.first_where(original => original.role == link.role) else originals.first() else link
}

fn unused_stamp(links: [Link]) -> u64 {
  used = Set.of(links.map(link => link.target.stamp))
  var stamp: u64 = 0
  while used.has(stamp) { stamp += 1 }
  stamp
}
