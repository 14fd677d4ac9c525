// Gives a planting's values their new handles, and stores them.
part of arenas

// A value may refer to a later one, so the new handles are worked out before any value is inserted.
fn Arena.table_for(self, stamp: u64, plan: Plan) -> Planted {
  proved require every _, existing in plan.matches { @has(existing) }
  proved require every a, existing in plan.matches {
    every b, other in plan.matches {
      a == b or existing != other or plan.to_add.has(a) or plan.to_add.has(b)
    }
  }

  proved require plan.to_add.all_distinct(handle => handle)
  claim result.follows(plan) and @gives_out_next(result.added, stamp)

  var handles = copy plan.matches, added = List<Handle>()
  handles.reserve(plan.to_add.size)
  added.reserve(plan.to_add.size)
  for position, handle in plan.to_add {
    invariant added.size == position and @gives_out_next(added, stamp)
    invariant every at in 0..position { handles.get(plan.to_add[at]) == added[at] }
    invariant every other: Handle {
      plan.to_add[..position].has(other) or handles.get(other) == plan.matches.get(other)
    }

    new = Handle { stamp, number: @next_number + u64(position) }
    handles[handle] = new
    added.push(new)
  }

  Planted { handles, added }
}

// Gives each value the key that its old handle had. If that key is taken, the value is an owner's
// private copy, and goes without.
fn Arena.insert_all(
  edit self,
  stamp: u64,
  take values: List<T>,
  old_handles: [Handle],
  keys: Keys,
) {
  proved require values.size == old_handles.size and old_handles.all_distinct(handle => handle)
  claim every handle, _ in old @values { @agrees_on(handle, old self) }
  claim @has_inserted(old values, old self, stamp, old_handles, keys)
  claim every handle in old @issued { @issued.has(handle) }

  for position, value in take values {
    invariant @next_number == old @next_number + position
    invariant every handle: Handle {
      @has(handle) == ((old self).has(handle) or (old self).is_among_next(handle, stamp, position))
    }

    invariant every handle, stored in @values {
      (old self).has(handle) or identical(stored, (old values)[(old self).position_of(handle)])
    }

    invariant every handle, _ in old @values { @agrees_on(handle, old self) }
    invariant every handle, _ in @values {
      (old self).has(handle)
        or @key_of(handle)
          == (old self).free_key(keys.key_of(old_handles[(old self).position_of(handle)]))
    }

    prove if keys.key_of(old_handles[position]) is some(key) { @find(key) == (old self).find(key) }
    handle = @insert_stamped(stamp, value)
    if keys.key_of(old_handles[position]) is some(key) { _ = @keys.assign(handle, key) }
  }
}

// Whether the table has a new handle of its own for each value to add, and otherwise the matches.
spec fn Planted.follows(self, plan: Plan) -> Bool {
  is_one_to_one(@handles)
    and @added.size == plan.to_add.size
    and (every at, handle in plan.to_add { @handles.get(handle) == @added[at] })
    and (every handle, new in @handles { @added.has(new) == plan.to_add.has(handle) })
    and every handle: Handle {
      plan.to_add.has(handle) or @handles.get(handle) == plan.matches.get(handle)
    }
}

// Whether the next inserts with this stamp will return these handles.
spec fn Arena.gives_out_next(self, handles: [Handle], stamp: u64) -> Bool {
  every at, handle in handles { handle.stamp == stamp and handle.number == @next_number + at }
}

// Whether the arena has gained just these values, under the next handles with this stamp, and with
// those of their keys that were free.
spec fn Arena.has_inserted(
  self,
  values: [T],
  before: Arena<T>,
  stamp: u64,
  old_handles: [Handle],
  keys: Keys,
) -> Bool {
  (every handle: Handle {
    @has(handle) == (before.has(handle) or before.is_among_next(handle, stamp, values.size))
  })
    and (every handle, value in @values {
      before.has(handle) or identical(value, values[before.position_of(handle)])
    })
    and every handle, _ in @values {
      before.has(handle)
        or @key_of(handle) == before.free_key(keys.key_of(old_handles[before.position_of(handle)]))
    }
}

// Whether one of the next `count` inserts with this stamp will return this handle.
spec fn Arena.is_among_next(self, handle: Handle, stamp: u64, count: Int) -> Bool {
  handle.stamp == stamp and @next_number <= handle.number < @next_number + count
}

// Returns how many more inserts come before the one that returns this handle.
spec fn Arena.position_of(self, handle: Handle) -> Int { Int(handle.number) - Int(@next_number) }
