// Judges a planted or mended value whose links aren't exactly the list that was expected. That
// alone isn't a mistake, since a visitor may keep its handles sorted, or in a Set that merges equal
// ones. `moved` returns what a link should become, or none if it should be dropped.
part of arenas

// Returns a link that was found but not expected, or else an old one whose translation is missing.
fn stray_or_lost(links: [Link], moved: pure fn(Link) -> Link?, found: [Link]) -> Link? {
  claim if result is none {
    every new in found {
      any link in links { moved(link) == new }
    }
  }

  claim if result is none {
    every link in links {
      if moved(link) is some(new) { found.has(new) }
    }
  }

  expected = Set.of(links.filter_map(link => moved(link)))
  if found.first_where(link => not expected.has(link)) is some(stray) { return stray }
  present = Set.of(found)
  try links.first_where(link => moved(link) is some(new) and not present.has(new))
}

// Returns one of a value's links that the visitor doesn't replace exactly once, or drop if it's
// unconnected. If two links trade targets, the translated value can't show that: ends that were
// left alone look like ends that were swapped and then sorted. So this tries the visitor on marks
// that can't be taken for old handles.
fn not_replaced_once<T: Owned + Copy>(
  value: T,
  links: [Link],
  moved: pure fn(Link) -> Link?,
  visit: pure fn(edit T, edit Links),
) -> Link? {
  stamp = unused_stamp(links)
  var marks = Marks(), originals = Map<Handle, Link>()
  for position, link in links {
    edit its_marks = marks.get_or_insert(link, [])
    if moved(link) is none { continue }
    mark = Handle { stamp, number: u64(position) }
    its_marks.push(mark)
    originals[mark] = link
  }

  var seen = Set<Handle>()
  for found in links_of(visited(value, :mark(marks), visit), visit) {
    original = originals.get(found.target) else return found
    if found.role != original.role or not seen.add(found.target) { return original }
  }

  for mark, original in originals {
    if not seen.has(mark) { return original }
  }

  none
}

fn unused_stamp(links: [Link]) -> u64 {
  used = Set.of(links.map(link => link.target.stamp))
  var stamp: u64 = 0
  while used.has(stamp) { stamp += 1 }
  stamp
}
