// Planting and mending with visitors that make mistakes, and with those that rightly rearrange
// their handles.
import arenas { Arena, Handle, Links, Reference }

data Wire { ends: List<Handle> = [] }

type Habit =
  | in_place
  | sorts
  | reverses
  | merges
  | passes_copies
  | copies_all_but_the_first
  | appends_copies
  | passes_twice
  | loses_the_last
  | repeats_the_last

const mistakes: List<Habit> = [
  :passes_copies,
  :copies_all_but_the_first,
  :appends_copies,
  :passes_twice,
  :loses_the_last,
  :repeats_the_last,
]

fn visit(edit wire: Wire, edit links: Links, habit: Habit) {
  for at in 0..wire.ends.size {
    if habit is :passes_copies or (habit is :copies_all_but_the_first and at > 0) {
      var end = copy wire.ends[at]
      links.external(edit end, "end")
    } else if habit is :appends_copies {
      var end = wire.ends[at]
      links.external(edit end, "end")
      wire.ends.push(end)
    } else {
      links.external(edit wire.ends[at], "end")
    }
  }

  match habit {
    :in_place | :passes_copies | :copies_all_but_the_first | :appends_copies => {}
    :sorts => wire.ends.sort_by(end => "{end}")
    :reverses => wire.ends.reverse()
    :merges => wire.ends = Set.of(wire.ends).into_list()
    :passes_twice => for edit end in wire.ends { links.external(edit end, "end") }
    :loses_the_last => _ = wire.ends.pop()
    :repeats_the_last => if wire.ends.last() is some(end) { wire.ends.push(end) }
  }
}

// Posts, and a wire whose ends are some of them.
data Fence { arena: Arena<Wire>, posts: List<Handle>, wire: Handle }

// Moving an end here leaves its socket unconnected.
const nowhere = 3

fn fence(ends: [Int]) -> Fence {
  var arena = Arena<Wire>.new()
  posts = List.filled_by(3, _ => arena.insert(Wire {}))
  wire = arena.insert(Wire { ends: ends.map(post => posts[post]) })
  Fence { arena, posts, wire }
}

fn Fence.paste(edit self, moves: [Int], habit: Habit) -> List<Int> {
  @paste_by(moves, (edit wire, edit links) => visit(edit wire, edit links, habit))
}

// Pastes the wire back, with each end at post n moved to post `moves[n]`. Returns the new ends.
fn Fence.paste_by(edit self, moves: [Int], visitor: pure fn(edit Wire, edit Links)) -> List<Int> {
  piece = @arena.lift([@wire], visitor)
  var connections = Map<Text, Handle>()
  for name, socket in piece.sockets {
    post = moves[@number_of(socket.origin)]
    if post != nowhere { connections[name] = @posts[post] }
  }

  planted = @arena.plant(piece, visitor, connections)
  wire = @arena.get(planted.handles[@wire]) else panic("the wire was planted")
  wire.ends.map(end => @number_of(end))
}

fn Fence.number_of(self, post: Handle) -> Int { @posts.find(post) else panic("it isn't a post") }

test "ends that are left as they were are refused, even if each is expected in the other's place" {
  var home = fence([0, 1])
  before = home.arena.handles()
  habit = each(Habit.passes_copies, :appends_copies, :passes_twice)
  expect home.paste([1, 0], habit) fails :untranslated(Reference { holder: home.wire, .. })
  expect home.arena.handles() == before
  expect home.paste([1, 0], :in_place) == [1, 0]
}

test "ends that are left as they were are refused, even if their stamps are zero" {
  for _ in 0..2 { Random.bytes.answer_next(List.filled(8, u8(0))) }
  var home = fence([0, 1])
  expect "{home.posts[1]}" == "0000000000000000:1"
  expect home.paste([1, 0], :passes_copies) fails :untranslated(_)
}

test "a visitor may reorder its handles, or merge those that become equal" {
  var home = fence([0, 1])
  expect home.paste([1, 0], :sorts) == home.paste([0, 1], :sorts)
  expect home.paste([2, 0], :reverses) == [0, 2]
  expect home.paste([1, 1], :merges) == [1]
}

test "a visitor that loses a handle has the piece refused" {
  var home = fence([0, 1])
  lost = Reference { holder: home.wire, role: :external("end"), target: home.posts[1] }
  expect home.paste([2, 0], :loses_the_last) fails :untranslated(lost)
}

test "a visitor that stores a handle twice has the piece refused" {
  var home = fence([0, 1])
  repeated = Reference { holder: home.wire, role: :external("end"), target: home.posts[1] }
  expect home.paste([2, 0], :repeats_the_last) fails :untranslated(repeated)
}

fn keep_loose_ends(edit wire: Wire, edit links: Links) {
  for edit end in wire.ends {
    var new = some(copy end)
    links.optional(edit new, "end")
    end = new else end
  }
}

test "an unconnected end that's kept is refused, even if another end moves to its post" {
  var home = fence([0, 1])
  kept = Reference { holder: home.wire, role: :optional("end"), target: home.posts[0] }
  expect home.paste_by([nowhere, each(2, 0)], keep_loose_ends) fails :untranslated(kept)
}

test "however a wire is moved, a good visitor is accepted, and a bad one never plants it wrongly" {
  for code in 0..27 * 27 {
    digits = List.filled_by(6, n => code / 3.pow(n) % 3)
    (ends, moves) = (digits[..3], digits[3..])
    moved = ends.map(end => moves[end])
    var home = fence(ends)
    expect home.paste(moves, :in_place) == moved
    expect home.paste(moves, :sorts).sorted() == moved.sorted()
    expect home.paste(moves, :reverses) == moved.reversed()
    expect home.paste(moves, :merges) == Set.of(moved).into_list()

    for habit in mistakes {
      before = home.arena.handles()
      pasted = home.paste(moves, habit) catch e {
        expect e is :untranslated(_) and home.arena.handles() == before
        continue
      }

      expect pasted == moved or (habit is :loses_the_last and passes_for_merged(pasted, moved))
    }
  }
}

// Whether these are the moved ends, less some that are the same as one that's left. That's all that
// a visitor which loses ends may get away with.
fn passes_for_merged(ends: [Int], moved: [Int]) -> Bool {
  Set.of(ends) == Set.of(moved)
    and ends.all(post => ends.count(end => end == post) <= moved.count(end => end == post))
}

// A drawn visitor passes each end in turn, may slip as it stores one, and then tidies the list.
data Style { slip: Slip?, slips_at: Place, tidying: Tidying }

type Slip = stores_old | stores_both | stores_twice | stores_neither
type Tidying = leaves_them | sorts | reverses | merges
type Place = Int where 0 <= it < 4
type Post = Int where 0 <= it < 3

fn Style.visit(self, edit wire: Wire, edit links: Links) {
  var stored = List<Handle>()
  for at, end in wire.ends {
    var new = copy end
    links.external(edit new, "end")
    match if at == @slips_at { @slip } else { none } {
      none => stored.push(new)
      some(:stores_old) => stored.push(end)
      some(:stores_both) => stored.extend([end, new])
      some(:stores_twice) => stored.extend([new, new])
      some(:stores_neither) => {}
    }
  }

  wire.ends = @tidying.apply(stored)
}

fn Tidying.apply(self, ends: [Handle]) -> List<Handle> {
  match self {
    :leaves_them => copy ends
    :sorts => ends.sorted_by(end => "{end}")
    :reverses => ends.reversed()
    :merges => Set.of(ends).into_list()
  }
}

// What a visitor of optional ends does with one that's unconnected. The first two are right.
type LooseEnd = removes | swap_removes | keeps | removes_and_skips_one | removes_the_rest

fn LooseEnd.visit(self, edit wire: Wire, edit links: Links, tidying: Tidying) {
  var at = 0
  while at < wire.ends.size {
    var end = some(copy wire.ends[at])
    links.optional(edit end, "end")
    if end is some(new) {
      wire.ends[at] = new
    } else {
      match self {
        :removes | :removes_and_skips_one => _ = wire.ends.remove(at)
        :swap_removes => _ = wire.ends.swap_remove(at)
        :keeps => {}
        :removes_the_rest => wire.ends.truncate(at)
      }
    }

    if end is not none or self is :keeps | :removes_and_skips_one { at += 1 }
  }

  wire.ends = tidying.apply(wire.ends)
}

// Returns whether the wire was planted. If it was, it has to have just its moved ends.
fn try_paste(
  ends: [Int],
  moves: [Int],
  tidying: Tidying,
  visitor: pure fn(edit Wire, edit Links),
  loses_ends: Bool = false,
) -> Bool {
  var home = fence(ends)
  before = home.arena.handles()
  pasted = home.paste_by(moves, visitor) catch e {
    expect e is :untranslated(_) and home.arena.handles() == before
    return false
  }

  moved = ends.map(end => moves[end]).filter(post => post != nowhere)
  expected = if tidying is :merges { Set.of(moved).into_list() } else { moved }
  expect pasted.sorted() == expected.sorted()
    or (loses_ends and passes_for_merged(pasted, expected))
  true
}

test "whatever a visitor does, a wire is planted with just its moved ends, or is refused" (
  ends: [Post; 4],
  moves: [Post; 3],
  style: Style,
) {
  is_planted = try_paste(
    ends.map(end => Int(end)),
    moves.map(post => Int(post)),
    style.tidying,
    (edit wire, edit links) => style.visit(edit wire, edit links),
    loses_ends: style.slip == :stores_neither,
  )

  expect is_planted or style.slip is not none
}

test "however a wire is moved, an unconnected end comes off it, or it's refused" {
  loose_end = each(LooseEnd.all)
  tidying = each(Tidying.all)
  for code in 0..27 * 64 {
    ends = List.filled_by(3, n => code / 3.pow(n) % 3)
    moves = List.filled_by(3, n => code / 27 / 4.pow(n) % 4)
    is_planted = try_paste(
      ends,
      moves,
      tidying,
      (edit wire, edit links) => { loose_end.visit(edit wire, edit links, tidying) },
      loses_ends: loose_end is :removes_the_rest,
    )

    expect is_planted or loose_end is not :removes | :swap_removes
  }
}

// Replaces each post n whose ends have to move, and mends with a table that leads the old post to
// post `moves[n]`. Returns whether the mend was accepted. If it was, the wire has to have just its
// moved ends.
fn try_mend(
  ends: [Int],
  moves: [Int],
  tidying: Tidying,
  visitor: pure fn(edit Wire, edit Links),
  loses_ends: Bool = false,
) -> Bool {
  var home = fence(ends), table = Map<Handle, Handle>()
  old_posts = copy home.posts
  for n, post in old_posts {
    if moves[n] != n {
      _ = home.arena.remove(post)
      home.posts[n] = home.arena.insert(Wire {})
    }
  }

  for n, post in old_posts {
    if moves[n] != nowhere { table[post] = home.posts[moves[n]] }
  }

  _ = home.arena.mend(visitor, table) catch e {
    expect e is :mishandled(reference) and reference.holder == home.wire
    expect home.arena.get(home.wire) == Wire { ends: ends.map(end => old_posts[end]) }
    return false
  }

  wire = home.arena.get(home.wire) else panic("a mend removes nothing")
  moved = ends.map(end => moves[end]).filter(post => post != nowhere)
  is_merged = tidying is :merges and moved != ends
  expected = if is_merged { Set.of(moved).into_list() } else { moved }
  mended = wire.ends.map(end => home.number_of(end))
  expect mended.sorted() == expected.sorted()
    or (loses_ends and passes_for_merged(mended, expected))
  true
}

test "a visitor that mishandles a handle has the mend refused" {
  habit = mistakes[each(0..mistakes.size)]
  second = each(2, 0)
  is_mended = try_mend([0, 1], [2, second, 2], :leaves_them, (edit wire, edit links) => {
    visit(edit wire, edit links, habit)
  }, loses_ends: habit is :loses_the_last)

  // A new handle is sound, so it does no harm to pass it again. Losing one of two ends on the same
  // post is just what merging them would do.
  expect is_mended == (habit is :passes_twice or (habit is :loses_the_last and second == 2))
}

fn Fence.mend(edit self, table: Map<Handle, Handle>, habit: Habit) {
  _ = @arena.mend((edit wire, edit links) => visit(edit wire, edit links, habit), table)
}

test "a mend that's refused for one value changes no other" {
  var home = fence([0])
  second = home.arena.insert(Wire { ends: [home.posts[1], home.posts[0]] })
  _ = home.arena.remove(home.posts[0])
  table = Map.of_pairs([(home.posts[0], home.posts[2])])
  kept = Reference { holder: second, role: :external("end"), target: home.posts[0] }
  expect home.mend(table, :copies_all_but_the_first) fails :mishandled(kept)
  expect home.arena.get(home.wire) == Wire { ends: [home.posts[0]] }
}

test "a mend leaves a value with sound references as it is, even if the visitor would tidy it" {
  var home = fence([0, 1])
  home.mend(Map(), :reverses)
  expect home.arena.get(home.wire) == Wire { ends: [home.posts[0], home.posts[1]] }
}

test "whatever a visitor does, a wire is mended with just its moved ends, or is refused" (
  ends: [Post; 4],
  moves: [Post; 3],
  style: Style,
) {
  is_mended = try_mend(
    ends.map(end => Int(end)),
    moves.map(post => Int(post)),
    style.tidying,
    (edit wire, edit links) => style.visit(edit wire, edit links),
    loses_ends: style.slip == :stores_neither,
  )

  expect is_mended or style.slip is not none
}

test "however a wire is mended, a dropped end comes off it, or it's refused" {
  loose_end = each(LooseEnd.all)
  tidying = each(Tidying.all)
  for code in 0..27 * 64 {
    ends = List.filled_by(3, n => code / 3.pow(n) % 3)
    moves = List.filled_by(3, n => code / 27 / 4.pow(n) % 4)
    is_mended = try_mend(
      ends,
      moves,
      tidying,
      (edit wire, edit links) => { loose_end.visit(edit wire, edit links, tidying) },
      loses_ends: loose_end is :removes_the_rest,
    )

    expect is_mended or loose_end is not :removes | :swap_removes
  }
}

test "a visitor may sort a droppable list, or keep it in a Set" {
  tidying = each(Tidying.all)
  for code in 0..27 * 64 {
    ends = List.filled_by(3, n => code / 3.pow(n) % 3)
    moves = List.filled_by(3, n => code / 27 / 4.pow(n) % 4)
    expect try_mend(ends, moves, tidying, (edit wire, edit links) => {
      links.droppable_external_list(edit wire.ends, "end")
      wire.ends = tidying.apply(wire.ends)
    })
  }
}

// Makes a mistake, and tidies the ends both before and after it.
fn Habit.visit_tidily(self, edit wire: Wire, edit links: Links, before: Tidying, after: Tidying) {
  wire.ends = before.apply(wire.ends)
  visit(edit wire, edit links, self)
  wire.ends = after.apply(wire.ends)
}

test "passing each end twice is refused, even if the ends move to where that does no harm" {
  var home = fence([0, 1])
  expect home.paste_by([2, 1], (edit wire, edit links) => {
    Habit.passes_twice.visit_tidily(edit wire, edit links, :leaves_them, :reverses)
  }) fails :untranslated(Reference { holder: home.wire, .. })
}

test "passing a copy of an end that stays is refused, if the ends come back in another number" {
  var home = fence([0, 1])
  _ = home.arena.remove(home.posts[0])
  table = Map.of_pairs([(home.posts[0], home.posts[1])])
  copied = Reference { holder: home.wire, role: :external("end"), target: home.posts[1] }
  expect home.arena.mend((edit wire, edit links) => {
    Habit.copies_all_but_the_first.visit_tidily(edit wire, edit links, :leaves_them, :merges)
  }, table) fails :mishandled(copied)
}

// Merges all the ends but the first, which it stores twice.
fn merge_and_repeat(edit wire: Wire, edit links: Links) {
  for edit end in wire.ends { links.external(edit end, "end") }
  first = wire.ends.first() else return
  wire.ends = Set.of(wire.ends[1..]).into_list() + [first, first]
}

test "storing an end twice is refused, even if merging others makes up for it" {
  expect not try_paste([0, 1, 2, 0], [1, 2, 1], :leaves_them, merge_and_repeat)
  expect not try_mend([0, 1, 2, 0], [2, 1, 2], :leaves_them, merge_and_repeat)
}
