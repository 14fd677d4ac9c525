// Gives a planting's values their new handles, and stores them.
part of arenas

// A value may refer to a later one, so the new handles are worked out before any value is inserted.
fn Arena.table_for(
  self,
  stamp: u64,
  to_add: [Handle],
  take matches: Map<Handle, Handle>,
) -> Map<Handle, Handle> {
  proved require every _, existing in matches { @has(existing) }
  proved require every a, existing in matches {
    every b, other in matches {
      a == b or existing != other or to_add.has(a) or to_add.has(b)
    }
  }

  proved require to_add.all_distinct(handle => handle)
  claim is_one_to_one(result)
  claim every handle: Handle {
    to_add.has(handle) or result.get(handle) == (old matches).get(handle)
  }

  claim every position, handle in to_add {
    result.get(handle) is some(new) and new.stamp == stamp and new.number == @next_number + position
  }

  claim every _, new in result { @has(new) or @is_among_next(new, stamp, to_add.size) }

  var handles = matches
  handles.reserve(to_add.size)
  for position, handle in to_add {
    invariant every other: Handle {
      to_add[..position].has(other) or handles.get(other) == (old matches).get(other)
    }

    invariant every at in 0..position {
      handles.get(to_add[at]) is some(new)
        and new.stamp == stamp
        and new.number == @next_number + at
    }

    handles[handle] = Handle { stamp, number: @next_number + u64(position) }
  }

  handles
}

// Gives each value the key that its old handle had. If that key is taken, the value is an owner's
// private copy, and goes without.
fn Arena.insert_all(
  edit self,
  stamp: u64,
  take values: List<T>,
  old_handles: [Handle],
  keys: Keys,
) {
  proved require values.size == old_handles.size and old_handles.all_distinct(handle => handle)
  claim every handle, _ in old @values { @agrees_on(handle, old self) }

  claim every handle: Handle {
    @has(handle)
      == ((old self).has(handle) or (old self).is_among_next(handle, stamp, old values.size))
  }

  claim every handle, value in @values {
    (old self).has(handle) or identical(value, (old values)[(old self).position_of(handle)])
  }

  claim every handle, _ in @values {
    (old self).has(handle)
      or @key_of(handle)
        == (old self).free_key(keys.key_of(old_handles[(old self).position_of(handle)]))
  }

  claim every handle in old @issued { @issued.has(handle) }

  for position, value in take values {
    invariant @next_number == old @next_number + position
    invariant every handle: Handle {
      @has(handle) == ((old self).has(handle) or (old self).is_among_next(handle, stamp, position))
    }

    invariant every handle, stored in @values {
      (old self).has(handle) or identical(stored, (old values)[(old self).position_of(handle)])
    }

    invariant every handle, _ in old @values { @agrees_on(handle, old self) }
    invariant every handle, _ in @values {
      (old self).has(handle)
        or @key_of(handle)
          == (old self).free_key(keys.key_of(old_handles[(old self).position_of(handle)]))
    }

    prove if keys.key_of(old_handles[position]) is some(key) { @find(key) == (old self).find(key) }
    handle = @insert_stamped(stamp, value)
    if keys.key_of(old_handles[position]) is some(key) { _ = @keys.assign(handle, key) }
  }
}

// Whether one of the next `count` inserts with this stamp will return this handle.
spec fn Arena.is_among_next(self, handle: Handle, stamp: u64, count: Int) -> Bool {
  handle.stamp == stamp and @next_number <= handle.number < @next_number + count
}

// Returns how many more inserts come before the one that returns this handle.
spec fn Arena.position_of(self, handle: Handle) -> Int { Int(handle.number) - Int(@next_number) }
