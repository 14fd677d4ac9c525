// Stores of linked values, addressed by handles. A selection can be lifted out of one as a
// self-contained piece, and planted in another with all of its references translated.

pub module

part src/links
part src/graph
part src/reach
part src/piece
part src/sockets
part src/lift
part src/wiring
part src/read_back
part src/plan
part src/left_behind
part src/connections
part src/inserts
part src/plant
part src/plant_rules
part src/cut
part src/broken
part src/loops
part src/repairs
part src/mend
part src/mend_rules
part proofs/lift
part proofs/loops
part proofs/mend
part proofs/plan
part proofs/plant
part proofs/wiring

import bytes { Bytes }
import graph { strongly_connected_components }
import json { Json }
import ./src/keys { Keys }

// Refers to one value, in the arena that gave it out and in later copies of that arena. It finds
// nothing anywhere else, or once its value has been removed.
//
// The number orders an arena's values, but another arena or version may use it too. The stamp is
// what tells their handles apart.
pub type Handle { stamp: u64, number: u64 }

pub Handle is Equal

// Formats write a handle as its text, since other programs may round a 64-bit number.
pub Handle is Shown, FromText {
  fn text(self) -> Text { "{@stamp.hex(16)}:{@number}" }

  fn read(text: Str) -> Handle? {
    (stamp, number) = text.cut(':')
    Handle { stamp: try stamp.bytes.parse_digits_u64(16), number: try (try number).to_u64() }
  }
}

// An arena can't tell when it has been copied, and anything that it kept would be copied with it.
// So each call that gives out handles draws a stamp of its own. `Random.below` would be faster, but
// a forked process repeats its numbers.
fn new_stamp() -> u64 uses Random { Random.bytes(8).load_le64(0) }

// A copy of an arena, such as a snapshot for undo, is a version of it. It answers to the handles of
// the values that it holds, but to none that another version gives out after they part.
pub type Arena<T: Owned> {
  next_number: u64,
  values: Map<Handle, T>,
  keys: Keys,
  // The most values that the maps have had to hold, as of the last removal.
  room: Size = 0,
  issued: ProofOnly<List<Handle>> = proof_only([]),
}
  claim every handle, _ in @values { @issued.has(handle) }
  claim every handle in @issued { handle.number < @next_number }
  claim every handle, _ in @keys.by_handle { @values.has(handle) }

  // A handle whose value has gone never finds another.
  claim every pub method except [get] {
    every handle: Handle {
      if (old self).has_expired(handle) { @has_expired(handle) }
    }
  }

pub type KeyError = missing(Handle) | taken(Text)

pub KeyError is Shown {
  fn text(self) -> Text {
    match self {
      :missing(handle) => "{handle} isn't in this arena"
      :taken(key) => "another value has the key \"{key}\""
    }
  }
}

pub fn Arena.new() -> Arena<T> {
  claim result.size() == 0

  Arena { next_number: 0, values: Map(), keys: Keys.new() }
}

pub fn Arena.size(self) -> Size { @values.size }

pub fn Arena.has(self, handle: Handle) -> Bool { @values.has(handle) }

// Returns the value itself, so `if edit arena.get(handle) is some(value)` changes it in place.
pub fn Arena.get(self, handle: Handle) -> edit T? { @values.get(handle) }

// Returns the handles of all the values, oldest first.
pub fn Arena.handles(self) -> List<Handle> {
  claim result.size == @size() and every handle: Handle { result.has(handle) == @has(handle) }

  // Only removals shuffle the values, and this radix sort takes linear time however they have.
  var handles = @values.keys()
  for at in 1..handles.size {
    if handles[at - 1].number > handles[at].number {
      handles.sort_by_int(handle => Int(handle.number))
      break
    }
  }

  handles
}

// Stores a value under a handle that no arena or version has returned before.
pub fn Arena.insert(edit self, take value: T) -> Handle uses Random {
  claim not (old self).has_issued(result) and identical(@get(result), some(old value))
  claim @key_of(result) is none and @differs_only_at(result, old self)

  @insert_stamped(new_stamp(), value)
}

fn Arena.insert_stamped(edit self, stamp: u64, take value: T) -> Handle {
  handle = Handle { stamp, number: @next_number }
  @next_number += 1
  @issued = proof_only(@issued + [handle])
  @values[handle] = value
  handle
}

// Removes one value and frees its key. Returns the value, or none if it isn't here.
pub fn Arena.remove(edit self, handle: Handle) -> T? {
  claim if result is not none { @has_expired(handle) }
  claim not @has(handle) and (result is not none) == (old self).has(handle)
  claim identical(result, (old self).get(handle)) and @differs_only_at(handle, old self)

  @room = max(@room, @size())
  @keys.release(handle)
  value = @values.swap_remove(handle)

  // A snapshot copies the maps' spare room too. Waiting until most of it is spare keeps a removal's
  // average time constant. There are never more keys than values, so the same count serves for
  // both.
  if @size() * 4 < @room {
    @values.shrink_to_fit()
    @keys.shrink_to_fit()
    @room = @size()
  }

  value
}

fn Arena.remove_all(edit self, handles: Set<Handle>) {
  claim every handle: Handle {
    if handles.has(handle) { not @has(handle) } else { @agrees_on(handle, old self) }
  }

  claim @issued == old @issued

  for handle in handles { _ = @remove(handle) }
}

// Stores a value under a key, by which a piece that shares it can find it here.
pub fn Arena.insert_shared(edit self, key: Str, take value: T) -> Handle fails KeyError
    uses Random {
  claim fails == ((old self).find(key) is not none)
  claim if succeeds { @find(key) == result } else { identical(self, old self) }
  claim if succeeds {
    not (old self).has_issued(result) and identical(@get(result), some(old value))
  }

  claim if succeeds { @differs_only_at(result, old self) }

  if @find(key) is not none { fail :taken(key) }
  handle = @insert(value)
  @set_key(handle, key)
  handle
}

// Returns the handle of the value that has this key.
pub fn Arena.find(self, key: Str) -> Handle? {
  claim if result is some(handle) { @has(handle) and @key_of(handle) == key }
  claim every handle: Handle {
    if @key_of(handle) == key { result == handle }
  }

  @keys.find(key)
}

pub fn Arena.key_of(self, handle: Handle) -> Str? { @keys.key_of(handle) }

// Gives a value a key, in place of any that it had.
pub fn Arena.set_key(edit self, handle: Handle, key: Str) fails KeyError {
  claim succeeds == (@has(handle) and ((old self).find(key) else handle) == handle)
  claim if succeeds { @find(key) == handle } else { identical(self, old self) }
  claim identical(@values, old @values) and @differs_only_at(handle, old self)

  if not @has(handle) { fail :missing(handle) }
  if not @keys.assign(handle, key) { fail :taken(key) }
}

pub fn Arena.clear_key(edit self, handle: Handle) {
  claim @key_of(handle) is none
  claim identical(@values, old @values) and @differs_only_at(handle, old self)

  @keys.release(handle)
}

// Whether this arena gave out the handle, or was copied from one that already had, even if its
// value has since been removed.
pub spec fn Arena.has_issued(self, handle: Handle) -> Bool { @issued.has(handle) }

pub spec fn Arena.has_expired(self, handle: Handle) -> Bool {
  @has_issued(handle) and not @has(handle)
}

// Whether a handle has the same value and key in both arenas, or is in neither.
spec fn Arena.agrees_on(self, handle: Handle, other: Arena<T>) -> Bool {
  identical(@get(handle), other.get(handle)) and @key_of(handle) == other.key_of(handle)
}

spec fn Arena.differs_only_at(self, handle: Handle, before: Arena<T>) -> Bool {
  every other: Handle { other == handle or @agrees_on(other, before) }
}
