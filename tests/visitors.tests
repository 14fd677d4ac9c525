// Planting and mending with visitors that make mistakes, and with those that rightly rearrange
// their handles.
import arenas { Arena, Handle, Reference }
import ./wires { Habit, Slip, Tidying, Visitor, Wire }

const passes_copies = Habit.slips(:stores_old, :everywhere)
const copies_all_but_the_first = Habit.slips(:stores_old, :after_the_first)
const loses_the_last = Habit.slips(:stores_neither, :at_the_last)
const repeats_the_last = Habit.slips(:stores_twice, :at_the_last)

const mistakes: List<Habit> = [
  passes_copies,
  copies_all_but_the_first,
  :appends_the_new,
  :passes_each_twice,
  loses_the_last,
  repeats_the_last,
]

// A wire ends on these posts, by number, and each end at post n has to move to post `to[n]`.
data Move { ends: List<Int>, to: List<Int> }

// An end that moves here has its socket left unconnected, or has no entry in a mend's table.
const nowhere = 3

// Returns every way to put three ends on the three posts, and move them to these destinations.
fn every_move(destinations: [Int]) -> List<Move> {
  triples_of([0, 1, 2]).flat_map(ends => triples_of(destinations).map(to => Move { ends, to }))
}

fn triples_of(posts: [Int]) -> List<List<Int>> {
  var triples = List<List<Int>>()
  for a in posts {
    for b in posts {
      for c in posts { triples.push([a, b, c]) }
    }
  }

  triples
}

fn Move.moved_ends(self) -> List<Int> { @ends.map(end => @to[end]).filter(post => post != nowhere) }

// Three posts, and a wire whose ends are some of them.
data Fence { arena: Arena<Wire>, posts: List<Handle>, wire: Handle }

fn fence(ends: [Int]) -> Fence {
  var arena = Arena<Wire>.new()
  posts = List.filled_by(3, _ => arena.insert(Wire {}))
  wire = arena.insert(Wire { ends: ends.map(post => posts[post]) })
  Fence { arena, posts, wire }
}

fn Fence.number_of(self, post: Handle) -> Int { @posts.find(post) else panic("it isn't a post") }

fn Fence.ends_of(self, wire: Handle) -> List<Int> {
  (@arena.get(wire) else panic("the wire is here")).ends.map(end => @number_of(end))
}

// Pastes the wire back, with each end at post n moved to post `to[n]`. Returns the new ends.
fn Fence.paste(edit self, to: [Int], visitor: Visitor) -> List<Int> {
  piece = @arena.lift([@wire], (edit wire, edit links) => visitor.visit(edit wire, edit links))
  var connections = Map<Text, Handle>()
  for name, socket in piece.sockets {
    post = to[@number_of(socket.origin)]
    if post != nowhere { connections[name] = @posts[post] }
  }

  planted = @arena.plant(
    piece,
    (edit wire, edit links) => visitor.visit(edit wire, edit links),
    connections,
  )
  @ends_of(planted.handles[@wire])
}

fn Fence.mend(edit self, table: Map<Handle, Handle>, visitor: Visitor) {
  _ = @arena.mend((edit wire, edit links) => visitor.visit(edit wire, edit links), table)
}

// Returns the new ends, or none if the paste was cleanly refused.
fn Fence.ends_if_pasted(edit self, to: [Int], visitor: Visitor) -> List<Int>? {
  before = @arena.handles()
  @paste(to, visitor) catch e {
    expect e is :untranslated(_) and @arena.handles() == before
    return none
  }
}

// Replaces each post n whose ends have to move, and mends with a table that leads the old post to
// post `to[n]`. Returns the new ends, or none if the mend was cleanly refused.
fn Fence.ends_if_mended(edit self, to: [Int], visitor: Visitor) -> List<Int>? {
  old_posts = copy @posts
  old_wire = copy @arena.get(@wire)
  for n, post in old_posts {
    if to[n] != n {
      _ = @arena.remove(post)
      @posts[n] = @arena.insert(Wire {})
    }
  }

  var table = Map<Handle, Handle>()
  for n, post in old_posts {
    if to[n] != nowhere { table[post] = @posts[to[n]] }
  }

  @mend(table, visitor) catch e {
    expect e is :mishandled(reference) and reference.holder == @wire
    expect @arena.get(@wire) == old_wire
    return none
  }

  @ends_of(@wire)
}

type Call = paste | mend

// Returns whether the call was accepted. If it was, the wire has to have just its moved ends.
fn Call.accepts(self, move: Move, visitor: Visitor) -> Bool {
  var home = fence(move.ends)
  outcome = match self {
    :paste => home.ends_if_pasted(move.to, visitor)
    :mend => home.ends_if_mended(move.to, visitor)
  }

  ends = outcome else return false
  moved = move.moved_ends()

  // A mend leaves a wire alone if none of its ends has to move.
  is_merged = visitor.tidying is :merges and (self is :paste or moved != move.ends)
  expected = if is_merged { Set.of(moved).into_list() } else { moved }
  expect ends.sorted() == expected.sorted()
    or (visitor.habit.loses_ends() and passes_for_merged(ends, expected))
  true
}

// Whether these are the moved ends, less some that are the same as one that's left. That's all that
// a visitor which loses ends may get away with.
fn passes_for_merged(ends: [Int], moved: [Int]) -> Bool {
  Set.of(ends) == Set.of(moved)
    and ends.all(post => ends.count(end => end == post) <= moved.count(end => end == post))
}

test "ends that are left as they were are refused, even if each is expected in the other's place" {
  var home = fence([0, 1])
  before = home.arena.handles()
  habit = each(passes_copies, :appends_the_new, :passes_each_twice)
  expect home.paste([1, 0], Visitor { habit }) fails :untranslated(Reference {
    holder: home.wire,
    ..,
  })

  expect home.arena.handles() == before
  expect home.paste([1, 0], Visitor {}) == [1, 0]
}

test "ends that are left as they were are refused, even if their stamps are zero" {
  for _ in 0..2 { Random.bytes.answer_next(List.filled(8, u8(0))) }
  var home = fence([0, 1])
  expect "{home.posts[1]}" == "0000000000000000:1"
  expect home.paste([1, 0], Visitor { habit: passes_copies }) fails :untranslated(_)
}

test "a visitor may reorder its handles, or merge those that become equal" {
  var home = fence([0, 1])
  sorter = Visitor { tidying: :sorts }
  expect home.paste([1, 0], sorter) == home.paste([0, 1], sorter)
  expect home.paste([2, 0], Visitor { tidying: :reverses }) == [0, 2]
  expect home.paste([1, 1], Visitor { tidying: :merges }) == [1]
}

test "a visitor that loses a handle, or stores one twice, has the piece refused" {
  var home = fence([0, 1])
  habit = each(loses_the_last, repeats_the_last)
  last = Reference { holder: home.wire, role: :external("end"), target: home.posts[1] }
  expect home.paste([2, 0], Visitor { habit }) fails :untranslated(last)
}

test "an unconnected end that's kept is refused, even if another end moves to its post" {
  var home = fence([0, 1])
  kept = Reference { holder: home.wire, role: :optional("end"), target: home.posts[0] }
  expect home.paste([nowhere, each(2, 0)], Visitor { habit: :keeps_dropped }) fails :untranslated(
    kept
  )
}

test "passing each end twice is refused, even if the ends move to where that does no harm" {
  var home = fence([0, 1])
  visitor = Visitor { habit: :passes_each_twice, tidying: :reverses }
  expect home.paste([2, 1], visitor) fails :untranslated(Reference { holder: home.wire, .. })
}

test "however a wire is moved, a good visitor is accepted, and a bad one never plants it wrongly" {
  for move in every_move([0, 1, 2]) {
    moved = move.moved_ends()
    var home = fence(move.ends)
    expect home.paste(move.to, Visitor {}) == moved
    expect home.paste(move.to, Visitor { tidying: :sorts }).sorted() == moved.sorted()
    expect home.paste(move.to, Visitor { tidying: :reverses }) == moved.reversed()
    expect home.paste(move.to, Visitor { tidying: :merges }) == Set.of(moved).into_list()

    for habit in mistakes {
      pasted = home.ends_if_pasted(move.to, Visitor { habit }) else continue
      expect pasted == moved or (habit.loses_ends() and passes_for_merged(pasted, moved))
    }
  }
}

test "a visitor that mishandles a handle has the mend refused" {
  habit = mistakes[each(0..mistakes.size)]
  second = each(2, 0)
  is_mended = Call.mend.accepts(Move { ends: [0, 1], to: [2, second, 2] }, Visitor { habit })

  // A new handle is sound, so it does no harm to pass it again. Losing one of two ends on the same
  // post is just what merging them would do.
  expect is_mended == (habit is :passes_each_twice or (habit == loses_the_last and second == 2))
}

test "a mend that's refused for one value changes no other" {
  var home = fence([0])
  second = home.arena.insert(Wire { ends: [home.posts[1], home.posts[0]] })
  _ = home.arena.remove(home.posts[0])
  table = Map.of_pairs([(home.posts[0], home.posts[2])])
  kept = Reference { holder: second, role: :external("end"), target: home.posts[0] }
  expect home.mend(table, Visitor { habit: copies_all_but_the_first }) fails :mishandled(kept)
  expect home.arena.get(home.wire) == Wire { ends: [home.posts[0]] }
}

test "a mend leaves a value with sound references as it is, even if the visitor would tidy it" {
  var home = fence([0, 1])
  home.mend(Map(), Visitor { tidying: :reverses })
  expect home.ends_of(home.wire) == [0, 1]
}

test "passing a copy of an end that stays is refused, if the ends come back in another number" {
  var home = fence([0, 1])
  _ = home.arena.remove(home.posts[0])
  table = Map.of_pairs([(home.posts[0], home.posts[1])])
  visitor = Visitor { habit: copies_all_but_the_first, tidying: :merges }
  copied = Reference { holder: home.wire, role: :external("end"), target: home.posts[1] }
  expect home.mend(table, visitor) fails :mishandled(copied)
}

test "a visitor may sort a droppable list, or keep it in a Set" {
  visitor = Visitor { habit: :passes_the_list, tidying: each(Tidying.all) }
  for move in every_move([0, 1, 2, nowhere]) { expect Call.mend.accepts(move, visitor) }
}

type Post = Int where 0 <= it < 3
type Place = Int where 0 <= it < 4

test "whatever a visitor does, a wire is given just its moved ends, or the call is refused" (
  ends: [Post; 4],
  to: [Post; 3],
  slip: Slip?,
  place: Place,
  tidying: Tidying,
) {
  move = Move { ends: ends.map(end => Int(end)), to: to.map(post => Int(post)) }
  habit = if slip is some(kind) { Habit.slips(kind, :only_at(place)) } else { :replaces_each }
  for call in Call.all {
    expect call.accepts(move, Visitor { habit, tidying }) or not habit.is_right()
  }
}

test "however a wire is moved, an end that leads nowhere comes off it, or the call is refused" {
  call = each(Call.all)
  tidying = each(Tidying.all)
  habit = each(
    Habit.removes_dropped, :swap_removes_dropped, :keeps_dropped, :skips_one_after_dropped,
    :loses_all_after_dropped,
  )

  for move in every_move([0, 1, 2, nowhere]) {
    expect call.accepts(move, Visitor { habit, tidying }) or not habit.is_right()
  }
}

test "storing an end twice is refused, even if merging others makes up for it" {
  visitor = Visitor { habit: :repeats_the_first_and_merges_the_rest }
  expect not Call.paste.accepts(Move { ends: [0, 1, 2, 0], to: [1, 2, 1] }, visitor)
  expect not Call.mend.accepts(Move { ends: [0, 1, 2, 0], to: [2, 1, 2] }, visitor)
}
