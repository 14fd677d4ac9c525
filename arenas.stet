// Stores of linked values, addressed by handles. A selection can be lifted out of one as a
// self-contained piece, and planted in another with all of its references translated.

pub module

part src/links, src/graph, src/piece, src/sockets, src/lift, src/wiring, src/plant, src/cut

import bytes { Bytes }
import json { Json }
import ./src/keys { Keys }

// Refers to one value in one arena. It finds nothing in any other arena, or once its value has been
// removed.
pub type Handle { arena: u64, number: u64 }

pub Handle is Equal

// Formats write a handle as its text, since other programs may round a 64-bit number.
pub Handle is Shown, FromText {
  fn text(self) -> Text { "{@arena.hex(16)}:{@number}" }

  fn read(text: Str) -> Handle? {
    (arena, number) = text.cut(':')
    Handle { arena: try arena.bytes.parse_digits_u64(16), number: try (try number).to_u64() }
  }
}

// A copy of an arena, such as a snapshot for undo, is a version of the same arena, and answers to
// the same handles.
pub type Arena<T: Owned> { id: u64, next_number: u64, values: Map<Handle, T>, keys: Keys }
  claim every handle, _ in @values { handle.arena == @id and handle.number < @next_number }
  claim every handle, _ in @keys.by_handle { @values.has(handle) }

  // A handle whose value has gone never finds another.
  claim every pub method except [get] {
    every handle: Handle {
      if (old self).has_expired(handle) { @has_expired(handle) }
    }
  }

pub type KeyError = missing(Handle) | taken(Text)

pub KeyError is Shown {
  fn text(self) -> Text {
    match self {
      :missing(handle) => "{handle} isn't in this arena"
      :taken(key) => "another value has the key \"{key}\""
    }
  }
}

// The id is random, so that arenas can tell their handles apart even if other processes made them.
pub fn Arena.new() -> Arena<T> uses Random {
  claim result.size() == 0

  Arena { id: Random.bytes(8).load_le64(0), next_number: 0, values: Map(), keys: Keys.new() }
}

pub fn Arena.size(self) -> Size { @values.size }

pub fn Arena.has(self, handle: Handle) -> Bool { @values.has(handle) }

// Returns the value itself, so `if edit arena.get(handle) is some(value)` changes it in place.
pub fn Arena.get(self, handle: Handle) -> edit T? { @values.get(handle) }

// Returns the handles of all the values, oldest first.
pub fn Arena.handles(self) -> List<Handle> { @values.keys().sorted_by(handle => handle.number) }

// Stores a value under a handle that this arena has never returned before.
pub fn Arena.insert(edit self, take value: T) -> Handle {
  claim not (old self).has_issued(result) and identical(@get(result), some(old value))
  claim every other: Handle {
    other == result or identical(@get(other), (old self).get(other))
  }

  handle = Handle { arena: @id, number: @next_number }
  @next_number += 1
  @values[handle] = value
  handle
}

// Removes one value and frees its key. Returns the value, or none if it isn't here.
pub fn Arena.remove(edit self, handle: Handle) -> T? {
  claim if result is not none { @has_expired(handle) }
  claim not @has(handle) and (result is not none) == (old self).has(handle)
  claim every other: Handle {
    other == handle or identical(@get(other), (old self).get(other))
  }

  @keys.release(handle)
  @values.swap_remove(handle)
}

// Stores a value under a key, by which a piece that shares it can find it here.
pub fn Arena.insert_shared(edit self, key: Str, take value: T) -> Handle fails KeyError {
  claim fails == ((old self).find(key) is not none)
  claim if succeeds { @find(key) == result } else { identical(self, old self) }

  if @find(key) is not none { fail :taken(key) }
  handle = @insert(value)
  @set_key(handle, key)
  handle
}

// Returns the handle of the value that has this key.
pub fn Arena.find(self, key: Str) -> Handle? {
  claim if result is some(handle) { @has(handle) and @key_of(handle) == key }

  @keys.find(key)
}

pub fn Arena.key_of(self, handle: Handle) -> Str? { @keys.key_of(handle) }

// Gives a value a key, in place of any that it had.
pub fn Arena.set_key(edit self, handle: Handle, key: Str) fails KeyError {
  claim if succeeds { @find(key) == handle } else { identical(self, old self) }

  if not @has(handle) { fail :missing(handle) }
  if not @keys.assign(handle, key) { fail :taken(key) }
}

pub fn Arena.clear_key(edit self, handle: Handle) {
  claim @key_of(handle) is none

  @keys.release(handle)
}

// Whether the handle came from this arena, even if its value has since been removed.
pub spec fn Arena.has_issued(self, handle: Handle) -> Bool {
  handle.arena == @id and handle.number < @next_number
}

pub spec fn Arena.has_expired(self, handle: Handle) -> Bool {
  @has_issued(handle) and not @has(handle)
}
