// The keys of shared values, which can be looked up in either direction.
import ../arenas { Handle }

pub type Keys { pub readonly by_handle: Map<Handle, Text>, by_key: Map<Text, Handle> }
  claim every handle, key in @by_handle { @by_key.get(key) == handle }
  claim every key, handle in @by_key { @by_handle.get(handle) == key }

pub Keys is StandIn {
  rejection = "must not give a value two keys"

  fn stand_in(self) -> Map<Text, Handle> { copy @by_key }

  fn from_stand_in(take by_key: Map<Text, Handle>) -> Keys? {
    var keys = Keys.new()
    for key, handle in by_key {
      if keys.key_of(handle) is not none { return none }
      _ = keys.assign(handle, key)
    }

    keys
  }
}

pub fn Keys.new() -> Keys { Keys { by_handle: Map(), by_key: Map() } }

pub fn Keys.find(self, key: Str) -> Handle? { @by_key.get(key) }

pub fn Keys.key_of(self, handle: Handle) -> Str? { try @by_handle.get(handle) }

// Gives a handle this key in place of any that it had. Returns false if another handle has the key.
pub fn Keys.assign(edit self, handle: Handle, key: Str) -> Bool {
  claim result == (((old self).find(key) else handle) == handle)
  claim every other: Handle {
    @key_of(other) == if result and other == handle { some(key) } else { (old self).key_of(other) }
  }

  if @find(key) is some(holder) { return holder == handle }
  @release(handle)
  @by_handle[handle] = key
  @by_key[key] = handle
  true
}

pub fn Keys.release(edit self, handle: Handle) {
  if @by_handle.swap_remove(handle) is some(key) { @by_key.swap_remove(key) }
}

pub fn Keys.shrink_to_fit(edit self) {
  @by_handle.shrink_to_fit()
  @by_key.shrink_to_fit()
}
