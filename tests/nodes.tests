// A value with every kind of link, for the other tests.
import arenas { Arena, Handle, Links }
import bytes { Bytes }
import json { Json }

pub data Node is Json, Bytes {
  name: Text,
  parts: List<Handle> = [],
  styles: List<Handle> = [],
  layer: Handle? = none,
  pin: Handle? = none,
}

pub fn visit(edit node: Node, edit links: Links) {
  for edit part in node.parts { links.owned(edit part) }
  for edit style in node.styles { links.shared(edit style) }
  if edit node.layer is some(layer) { links.external(edit layer, "layer") }
  links.optional(edit node.pin, "pin")
}

pub fn add(edit arena: Arena<Node>, name: Str) -> Handle { arena.insert(Node { name }) }

pub fn at(arena: Arena<Node>, handle: Handle) -> edit Node {
  arena.get(handle) else panic("the test expects this node to exist")
}
