// Judges a planted or mended value whose links aren't exactly the list that was expected. That
// alone isn't a mistake, since a visitor may keep its handles sorted, or in a Set that merges equal
// ones. `moved` returns what a link should become, or none if it should be dropped.
part of arenas

// Returns a link that was found but not expected, or else an old one whose translation is missing.
fn stray_or_lost(links: [Link], moved: pure fn(Link) -> Link?, found: [Link]) -> Link? {
  claim if result is none {
    every new in found {
      any link in links { moved(link) == new }
    }
  }

  claim if result is none {
    every link in links {
      if moved(link) is some(new) { found.has(new) }
    }
  }

  expected = Set.of(links.filter_map(link => moved(link)))
  if found.first_where(link => not expected.has(link)) is some(stray) { return stray }
  present = Set.of(found)
  try links.first_where(link => moved(link) is some(new) and not present.has(new))
}

// Returns an old link whose translation was found more often than it was expected.
fn repeated(links: [Link], moved: pure fn(Link) -> Link?, found: [Link]) -> Link? {
  var surplus = Map<Link, Int>()
  surplus.reserve(found.size)
  for new in found { surplus.increment(new) }
  if surplus.size == found.size { return none }
  for new in links.filter_map(link => moved(link)) { surplus.get_or_insert(new, 0) -= 1 }
  try links.last_where(link => moved(link) is some(new) and surplus[new] > 0)
}

// Returns one of a value's links that the visitor doesn't replace exactly once, or drop if it's
// unconnected. If two links trade targets, the translated value can't show that: ends that were
// left alone look like ends that were swapped and then sorted. So this tries the visitor on marks
// that can't be taken for old handles.
//
// The value's type and visitor may rely on which of its handles are equal. So in each trial the
// marks have to be equal just where the new handles are, or else just where the old ones are.
fn not_replaced_once<T: Owned + Copy>(
  value: T,
  links: [Link],
  moved: pure fn(Link) -> Link?,
  found: [Link],
  visit: pure fn(edit T, edit Links),
) -> Link? {
  var marks = marks_for(links, moved)
  marked = marks.try_on(value, visit)
  fault = marks.unknown
    else stray_or_lost(links, link => marks.moved(link), marked)
    else repeated(links, link => marks.moved(link), marked)
  if fault is some(link) { return marks.original_of(link) }
  if repeated(links, moved, found) is some(link) { return link }

  // Merging two links could make up for storing a third twice, so it's tried with no new merges.
  // The old value needn't be as tidy as the new one, so here the visitor may lose links.
  if marks.by_link.count((_, mark) => mark is not none) == Set.of(found).size { return none }
  var apart = marks_for(links, link => link)
  unmerged = apart.try_on(value, visit)
  repeated(links.filter(link => moved(link) is not none), link => apart.moved(link), unmerged)
}

// Gives two links the same mark just if they're moved to the same handle, whatever their roles.
fn marks_for(links: [Link], moved: pure fn(Link) -> Link?) -> Marks {
  stamp = unused_stamp(links)
  var by_link = Map<Link, Handle?>(), by_target = Map<Handle, Handle>()
  by_link.reserve(links.size)
  by_target.reserve(links.size)
  for position, link in links {
    mark = Handle { stamp, number: u64(position) }
    by_link[link] = moved(link).map(new => by_target.get_or_insert(new.target, mark))
  }

  Marks { by_link }
}

// Returns the links of a copy of a value, once the visitor has been given these marks for it.
fn Marks.try_on<T: Owned + Copy>(
  edit self,
  value: T,
  visit: pure fn(edit T, edit Links),
) -> List<Link> {
  var marked = copy value, links = Links { job: :mark(self) }
  visit(edit marked, edit links)
  :mark(marks) = take links.job else panic("a visitor can't swap in another Links")
  self = marks
  links_of(marked, visit)
}

fn Marks.moved(self, link: Link) -> Link? { Link { role: link.role, target: try @by_link[link] } }

// An error mustn't name a mark, so this returns a link that it stood in for.
fn Marks.original_of(self, link: Link) -> Link {
  originals = @by_link.keys().filter(original => @by_link[original] == link.target)
  originals.first_where(original => original.role == link.role) else originals.first() else link
}

fn unused_stamp(links: [Link]) -> u64 {
  used = Set.of(links.map(link => link.target.stamp))
  var stamp: u64 = 0
  while used.has(stamp) { stamp += 1 }
  stamp
}
