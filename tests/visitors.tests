// Planting with visitors that make mistakes, and with those that rightly rearrange their handles.
import arenas { Arena, Handle, Links, Reference }

data Wire { ends: List<Handle> = [] }

type Habit =
  | in_place
  | sorts
  | reverses
  | merges
  | passes_copies
  | copies_all_but_the_first
  | appends_copies
  | passes_twice
  | loses_the_last
  | repeats_the_last

const mistakes: List<Habit> = [
  :passes_copies,
  :copies_all_but_the_first,
  :appends_copies,
  :passes_twice,
  :loses_the_last,
  :repeats_the_last,
]

fn visit(edit wire: Wire, edit links: Links, habit: Habit) {
  for at in 0..wire.ends.size {
    if habit is :passes_copies or (habit is :copies_all_but_the_first and at > 0) {
      var end = copy wire.ends[at]
      links.external(edit end, "end")
    } else if habit is :appends_copies {
      var end = wire.ends[at]
      links.external(edit end, "end")
      wire.ends.push(end)
    } else {
      links.external(edit wire.ends[at], "end")
    }
  }

  match habit {
    :in_place | :passes_copies | :copies_all_but_the_first | :appends_copies => {}
    :sorts => wire.ends.sort_by(end => "{end}")
    :reverses => wire.ends.reverse()
    :merges => wire.ends = Set.of(wire.ends).into_list()
    :passes_twice => for edit end in wire.ends { links.external(edit end, "end") }
    :loses_the_last => _ = wire.ends.pop()
    :repeats_the_last => if wire.ends.last() is some(end) { wire.ends.push(end) }
  }
}

// Posts, and a wire whose ends are some of them.
data Fence { arena: Arena<Wire>, posts: List<Handle>, wire: Handle }

// Moving an end here leaves its socket unconnected.
const nowhere = 3

fn fence(ends: [Int]) -> Fence {
  var arena = Arena<Wire>.new()
  posts = List.filled_by(3, _ => arena.insert(Wire {}))
  wire = arena.insert(Wire { ends: ends.map(post => posts[post]) })
  Fence { arena, posts, wire }
}

fn Fence.paste(edit self, moves: [Int], habit: Habit) -> List<Int> {
  @paste_by(moves, (edit wire, edit links) => visit(edit wire, edit links, habit))
}

// Pastes the wire back, with each end at post n moved to post `moves[n]`. Returns the new ends.
fn Fence.paste_by(edit self, moves: [Int], visitor: pure fn(edit Wire, edit Links)) -> List<Int> {
  piece = @arena.lift([@wire], visitor)
  var connections = Map<Text, Handle>()
  for name, socket in piece.sockets {
    post = moves[@number_of(socket.origin)]
    if post != nowhere { connections[name] = @posts[post] }
  }

  planted = @arena.plant(piece, visitor, connections)
  wire = @arena.get(planted.handles[@wire]) else panic("the wire was planted")
  wire.ends.map(end => @number_of(end))
}

fn Fence.number_of(self, post: Handle) -> Int { @posts.find(post) else panic("it isn't a post") }

test "ends that are left as they were are refused, even if each is expected in the other's place" {
  var home = fence([0, 1])
  before = home.arena.handles()
  habit = each(Habit.passes_copies, :appends_copies, :passes_twice)
  expect home.paste([1, 0], habit) fails :untranslated(Reference { holder: home.wire, .. })
  expect home.arena.handles() == before
  expect home.paste([1, 0], :in_place) == [1, 0]
}

test "ends that are left as they were are refused, even if their stamps are zero" {
  for _ in 0..2 { Random.bytes.answer_next(List.filled(8, u8(0))) }
  var home = fence([0, 1])
  expect "{home.posts[1]}" == "0000000000000000:1"
  expect home.paste([1, 0], :passes_copies) fails :untranslated(_)
}

test "a visitor may reorder its handles, or merge those that become equal" {
  var home = fence([0, 1])
  expect home.paste([1, 0], :sorts) == home.paste([0, 1], :sorts)
  expect home.paste([2, 0], :reverses) == [0, 2]
  expect home.paste([1, 1], :merges) == [1]
}

test "a visitor that loses a handle has the piece refused" {
  var home = fence([0, 1])
  lost = Reference { holder: home.wire, role: :external("end"), target: home.posts[1] }
  expect home.paste([2, 0], :loses_the_last) fails :untranslated(lost)
}

test "a visitor that stores a handle twice has the piece refused" {
  var home = fence([0, 1])
  repeated = Reference { holder: home.wire, role: :external("end"), target: home.posts[1] }
  expect home.paste([2, 0], :repeats_the_last) fails :untranslated(repeated)
}

fn keep_loose_ends(edit wire: Wire, edit links: Links) {
  for edit end in wire.ends {
    var new = some(copy end)
    links.optional(edit new, "end")
    end = new else end
  }
}

test "an unconnected end that's kept is refused, even if another end moves to its post" {
  var home = fence([0, 1])
  kept = Reference { holder: home.wire, role: :optional("end"), target: home.posts[0] }
  expect home.paste_by([nowhere, each(2, 0)], keep_loose_ends) fails :untranslated(kept)
}

test "however a wire is moved, a good visitor is accepted, and a bad one never plants it wrongly" {
  for code in 0..27 * 27 {
    digits = List.filled_by(6, n => code / 3.pow(n) % 3)
    (ends, moves) = (digits[..3], digits[3..])
    moved = ends.map(end => moves[end])
    var home = fence(ends)
    expect home.paste(moves, :in_place) == moved
    expect home.paste(moves, :sorts).sorted() == moved.sorted()
    expect home.paste(moves, :reverses) == moved.reversed()
    expect home.paste(moves, :merges) == Set.of(moved).into_list()

    for habit in mistakes {
      before = home.arena.handles()
      pasted = home.paste(moves, habit) catch e {
        expect e is :untranslated(_) and home.arena.handles() == before
        continue
      }

      expect pasted == moved
    }
  }
}

// A drawn visitor passes each end in turn, may slip as it stores one, and then tidies the list.
data Style { slip: Slip?, slips_at: Place, tidying: Tidying }

type Slip = stores_old | stores_both | stores_twice | stores_neither
type Tidying = leaves_them | sorts | reverses | merges
type Place = Int where 0 <= it < 4
type Post = Int where 0 <= it < 3

fn Style.visit(self, edit wire: Wire, edit links: Links) {
  var stored = List<Handle>()
  for at, end in wire.ends {
    var new = copy end
    links.external(edit new, "end")
    match if at == @slips_at { @slip } else { none } {
      none => stored.push(new)
      some(:stores_old) => stored.push(end)
      some(:stores_both) => stored.extend([end, new])
      some(:stores_twice) => stored.extend([new, new])
      some(:stores_neither) => {}
    }
  }

  wire.ends = match @tidying {
    :leaves_them => stored
    :sorts => stored.sorted_by(end => "{end}")
    :reverses => stored.reversed()
    :merges => Set.of(stored).into_list()
  }
}

test "whatever a visitor does, a wire is planted with just its moved ends, or is refused" (
  ends: [Post; 4],
  moves: [Post; 3],
  style: Style,
) {
  var home = fence(ends.map(end => Int(end)))
  before = home.arena.handles()
  moved = ends.map(end => Int(moves[end]))
  pasted = home.paste_by(
    moves.map(post => Int(post)),
    (edit wire, edit links) => style.visit(edit wire, edit links),
  ) catch e {
    expect style.slip is not none
    expect e is :untranslated(_) and home.arena.handles() == before
    return
  }

  expected = if style.tidying is :merges { Set.of(moved).into_list() } else { moved }
  expect pasted.sorted() == expected.sorted()
}
