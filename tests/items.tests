// The value that most tests use. It has a field for each way to pass a handle.
import arenas { Arena, Handle, Links }
import json { Json }
import random

pub data Item is Json {
  name: Text,
  // These aren't droppable. Each anchor has a label of its own.
  parts: List<Handle> = [],
  shares: List<Handle> = [],
  ends: List<Handle> = [],
  layer: Handle? = none,
  anchors: List<(Text, Handle)> = [],
  // These are.
  children: List<Handle> = [],
  fonts: List<Handle> = [],
  guides: List<Handle> = [],
  text: Handle? = none,
  style: Handle? = none,
  pin: Handle? = none,
}

pub fn visit(edit item: Item, edit links: Links) {
  pass_undroppables(edit item, edit links)
  links.droppable_owned_list(edit item.children)
  links.droppable_shared_list(edit item.fonts)
  links.droppable_external_list(edit item.guides, "end")
  links.droppable_owned(edit item.text)
  links.droppable_shared(edit item.style)
  links.optional(edit item.pin, "pin")
}

// Passes the same handles with the same roles, but only the optional one is droppable.
pub fn visit_one_by_one(edit item: Item, edit links: Links) {
  pass_undroppables(edit item, edit links)
  for edit child in item.children { links.owned(edit child) }
  for edit font in item.fonts { links.shared(edit font) }
  for edit guide in item.guides { links.external(edit guide, "end") }
  if edit item.text is some(text) { links.owned(edit text) }
  if edit item.style is some(style) { links.shared(edit style) }
  links.optional(edit item.pin, "pin")
}

fn pass_undroppables(edit item: Item, edit links: Links) {
  for edit part in item.parts { links.owned(edit part) }
  for edit other in item.shares { links.shared(edit other) }
  for edit end in item.ends { links.external(edit end, "end") }
  if edit item.layer is some(layer) { links.external(edit layer, "layer") }
  for edit anchor in item.anchors { links.external(edit anchor.1, anchor.0) }
}

pub fn add(edit arena: Arena<Item>, name: Str) -> Handle { arena.insert(Item { name }) }

pub fn at(arena: Arena<Item>, handle: Handle) -> edit Item {
  arena.get(handle) else panic("the test expects this item to exist")
}

// Each value and its key, by its handle.
pub fn contents(arena: Arena<Item>) -> Map<Handle, (Item, Text?)> {
  Map.of(arena.handles(), handle => (handle, (at(arena, handle), arena.key_of(handle))))
}

// Makes up to nine items with random keys and links, which include loops and repeats. Their
// external links are all ends or guides.
pub fn tangle(edit rng: random.Rng) -> Arena<Item> {
  var arena = Arena<Item>.new()
  handles = List.filled_by(1 + rng.below(9), n => arena.insert(Item { name: "item {n}" }))
  for n, handle in handles {
    edit item = at(edit arena, handle)
    item.parts = a_few(edit rng, handles)
    item.shares = a_few(edit rng, handles)
    item.ends = a_few(edit rng, handles)
    item.children = a_few(edit rng, handles)
    item.fonts = a_few(edit rng, handles)
    item.guides = a_few(edit rng, handles)
    item.text = a_few(edit rng, handles).first()
    item.style = a_few(edit rng, handles).first()
    item.pin = a_few(edit rng, handles).first()
    if rng.below(2) == 0 { arena.set_key(handle, "key {n}") }
  }

  arena
}

// Returns up to three of the handles, but usually none.
fn a_few(edit rng: random.Rng, handles: [Handle]) -> List<Handle> {
  count = if rng.below(6) == 0 { 1 + rng.below(3) } else { 0 }
  List.filled_by(count, _ => handles[rng.below(handles.size)])
}
