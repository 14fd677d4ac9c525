// Copies arenas and changes the copies in any order, and tries every handle in every one of them.
// The model knows a value by its serial number, so it assumes nothing about how handles are made.
import arenas { Arena, Handle }
import ./items { Item, add, visit }

type Slot = first | second | third | fourth
type Key = accent | border

type Action =
  | copy_from(Slot)
  | start_afresh
  | insert
  | insert_shared(Key)
  | plant_pair
  | set_key(u8, Key)
  | remove(u8)
  | cut(u8)

type Steps = List<(Slot, Action)> where it.size <= 40

// An arena, and the values that it should have, oldest first.
data Version { arena: Arena<Item>, entries: List<Entry> = [] }

data Entry { serial: Size, key: Text? = none }

// `given` has every handle that any version has given out, by its value's serial number.
fn Version.apply(edit self, action: Action, edit given: List<Handle>) {
  name = "{given.size}"
  match action {
    :copy_from(_) => panic("this takes two versions")
    :start_afresh => self = Version { arena: Arena.new() }
    :insert => @record(add(edit @arena, name), none, edit given)
    :insert_shared(key) => if @is_free(key) {
      @record(@arena.insert_shared(key.name, Item { name }), key.name, edit given)
    }
    :plant_pair => {
      var source = Arena<Item>.new()
      pair = [add(edit source, name), add(edit source, "{given.size + 1}")]
      planted = @arena.plant(source.lift(pair, visit), visit)
      for handle in pair { @record(planted.handles[handle], none, edit given) }
    }
    :set_key(choice, key) => if @pick(choice) is some(at) and @is_free(key) {
      @arena.set_key(given[@entries[at].serial], key.name)
      @entries[at].key = key.name
    }
    :remove(choice) => if @pick(choice) is some(at) {
      _ = @arena.remove(given[@entries.remove(at).serial])
    }
    :cut(choice) => if @pick(choice) is some(at) {
      _ = @arena.cut([given[@entries.remove(at).serial]], visit)
    }
  }
}

fn Version.record(edit self, handle: Handle, take key: Text?, edit given: List<Handle>) {
  @entries.push(Entry { serial: given.size, key })
  given.push(handle)
}

fn Version.pick(self, choice: u8) -> Int? {
  if @entries.is_empty() { none } else { Int(choice) % @entries.size }
}

fn Version.is_free(self, key: Key) -> Bool { @entries.all(entry => entry.key != key.name) }

fn Version.compare(self, given: [Handle]) {
  expect @arena.handles() == @entries.map(entry => given[entry.serial])
  for serial, handle in given {
    if @entries.first_where(entry => entry.serial == serial) is some(entry) {
      expect @arena.get(handle)?.name == "{serial}" and @arena.key_of(handle) == entry.key
    } else {
      expect @arena.get(handle) is none and @arena.key_of(handle) is none
    }
  }

  for key in Key.all {
    holder = @entries.first_where(entry => entry.key == key.name)
    expect @arena.find(key.name) == holder.map(entry => given[entry.serial])
  }
}

test "a handle finds the value that it was given out for, or nothing, in every version" (
  steps: Steps,
) {
  empty = Version { arena: Arena.new() }
  var versions = Slot.all.map(_ => copy empty), given = List<Handle>()
  for (slot, action) in steps {
    if action is :copy_from(original) {
      versions[Int(slot)] = copy versions[Int(original)]
    } else {
      versions[Int(slot)].apply(action, edit given)
    }

    for version in versions { version.compare(given) }
  }
}
