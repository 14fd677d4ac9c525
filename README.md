# arenas
Stores of linked values, addressed by handles. You can lift a selection out of one as a self-contained piece, and plant it in another with all of its references translated. That's copy, cut and paste for diagrams, scenes and other documents whose parts point at each other.

## Getting started
Add the package with `stet add PATH_TO_THIS_FOLDER local/arenas`, and put `may use Random` under its entry in your package.stet. Each insert or planting draws one random number, so that no arena or snapshot answers to another's handles. A function of yours that lists its ports has to list `Random` to make those calls.

```stet
import json { Json }
import local/arenas { Arena, Handle, Links, Piece }

data Item is Json {
  name: Text,
  children: List<Handle> = [],
  style: Handle? = none,
  layer: Handle? = none,
}

// The visitor passes on each of a value's handles, once, and says what it means.
fn visit(edit item: Item, edit links: Links) {
  for edit child in item.children { links.owned(edit child) }
  if edit item.style is some(style) { links.shared(edit style) }
  if edit item.layer is some(layer) { links.external(edit layer, "layer") }
}

fn main() {
  var plan = Arena<Item>.new()
  draft = plan.insert(Item { name: "draft" })
  blue = plan.insert_shared("accent", Item { name: "blue" })
  pump = plan.insert(Item { name: "pump", style: blue })
  group = plan.insert(Item { name: "group", children: [pump], layer: draft })
  clipboard = json.encode(plan.lift([group], visit))

  var poster = Arena<Item>.new()
  front = poster.insert(Item { name: "front" })
  orange = poster.insert_shared("accent", Item { name: "orange" })
  piece = json.decode<Piece<Item>>(clipboard)
  planted = poster.plant(piece, visit, Map.of_pairs([("layer", front)]))

  // The group and the pump are new, and the pump has the poster's own accent.
  Console.print("{planted.added.size}")  // 2
  Console.print("{poster.get(planted.handles[pump])?.style == orange}")  // true
}
```
demo/main.stet is a longer program, which also cuts. Build it with `stet build demo/main.stet -o tmp/demo`.

## References to what's left behind
A planting adds a value only if it's selected, or an added value owns or shares it. So if a symbol is reused, its ports aren't added, even when a pasted wire ends on one. A value of the piece that's neither added nor reused is *left behind*, and the references to it become sockets of that one planting. `left_behind` lists them, and you connect them like any others.

```stet
import local/arenas { Arena, Handle, Links }

data Item { name: Text, ports: List<Handle> = [], symbol: Handle? = none, end: Handle? = none }

fn visit(edit item: Item, edit links: Links) {
  for edit port in item.ports { links.owned(edit port) }
  if edit item.symbol is some(symbol) { links.shared(edit symbol) }
  if edit item.end is some(end) { links.external(edit end, "port") }
}

fn main() {
  var plan = Arena<Item>.new()
  out = plan.insert(Item { name: "Out" })
  valve = plan.insert_shared("valve", Item { name: "valve", ports: [out] })
  instance = plan.insert(Item { name: "instance", symbol: valve })
  wire = plan.insert(Item { name: "wire", end: out })
  piece = plan.lift([instance, wire], visit)

  // In place, the new wire ends on the very same port.
  pasted = plan.plant(piece, visit)
  Console.print("{plan.get(pasted.handles[wire])?.end == out}")  // true

  // Another document has a valve of its own, so you say which of its ports is meant.
  var poster = Arena<Item>.new()
  outlet = poster.insert(Item { name: "Outlet" })
  _ = poster.insert_shared("valve", Item { name: "valve", ports: [outlet] })
  var connections = Map<Text, Handle>()
  for name, socket in poster.left_behind(piece, visit) {
    if piece.get(socket.origin)?.name == "Out" { connections[name] = outlet }
  }

  planted = poster.plant(piece, visit, connections)
  Console.print("{poster.get(planted.handles[wire])?.end == outlet}")  // true
}
```
**Giving ports keys spares you that.** If both documents' ports have a key such as `valve/out`, the port is reused too, and there's nothing to connect.

There's one such socket for each label and value, and it's required if an added value has an external handle with that label to that value. If you don't connect it, it leads to its `origin`, provided that the destination holds that very value. Otherwise an optional handle becomes none, and a required one has the piece refused. The package never guesses a port from its position or contents.

## Keeping sharing
A shared value with no key is normally copied each time. To duplicate or move something within a document, pass `keep_sharing: true` to `plant`, as the move below does. A value that an added one shares is then also reused if the destination holds that very value, under the same handle. It keeps the contents and key that it has there, and the table leads its handle to itself. The choice isn't part of the piece, so any piece can be planted either way.

- A matching key comes first, and a value that only looks the same is never reused.
- What you selected is planted as usual, and so is what an added value owns. If that makes a copy, the added values that share it share the copy.
- What only a reused value needed is left behind, so give `left_behind` the same choice as `plant`.
- The table never leads two values of a piece to one. If a key has moved from one to the other since the lift, and the first is reused as the second for that key, the second is copied. That's so even if no added value needs the first.
- Only keys keep sharing across saving and loading. Loading gives every value a new handle, so a keyless value in an earlier piece is no longer that very value, and is copied.

## Mending broken references
A reference is *broken* if its target finds nothing in the holder's arena. Cutting and removing leave such references as they are, and planting doesn't touch them. `broken_references` lists them, and `mend` repairs them all in one call. Your visitor says which ones a value can do without, by passing them as *droppable*.

```stet
import local/arenas { Arena, Handle, Links }

data Item {
  name: Text,
  children: List<Handle> = [],
  ends: List<Handle> = [],
  style: Handle? = none,
}

// A group can do without a child, but a wire can't do without an end.
fn visit(edit item: Item, edit links: Links) {
  links.droppable_owned_list(edit item.children)
  for edit end in item.ends { links.external(edit end, "end") }
  links.droppable_shared(edit item.style)
}

// Whether the whole document lifts into a piece that needs nothing else.
fn can_be_saved(plan: Arena<Item>) -> Bool {
  piece = plan.lift(plan.handles(), visit) catch _ { return false }
  piece.sockets.is_empty()
}

fn main() {
  var plan = Arena<Item>.new()
  blue = plan.insert(Item { name: "blue" })
  pump = plan.insert(Item { name: "pump", style: blue })
  valve = plan.insert(Item { name: "valve", style: blue })
  wire = plan.insert(Item { name: "wire", ends: [pump, valve] })
  cellar = plan.insert(Item { name: "cellar", children: [pump, wire, valve] })
  attic = plan.insert(Item { name: "attic" })

  // Move the pump to the attic. It gets its new owner before the mend, or it would go back to the
  // cellar. The wire follows it, and it keeps its style, though that has no key.
  cut = plan.cut([pump], visit)
  connections = plan.original_connections(cut.piece)
  planted = plan.plant(cut.piece, visit, connections, keep_sharing: true)
  new_pump = planted.handles[pump]
  Console.print("{plan.get(new_pump)?.style == blue}")  // true
  if edit plan.get(attic) is some(group) { group.children.push(new_pump) }
  Console.print("{plan.broken_references(visit).size} {can_be_saved(plan)}")  // 2 false
  moved = plan.mend(visit, planted.handles)
  Console.print("{moved}")  // 0 removed, 1 redirected, 1 dropped
  Console.print("{can_be_saved(plan)}")  // true

  // Delete the valve. The wire goes with it, and both leave the cellar.
  _ = plan.cut([valve], visit)
  deleted = plan.mend(visit, may_remove: true)
  Console.print("{deleted}")  // 1 removed, 0 redirected, 2 dropped
  Console.print("{plan.has(wire)} {plan.has(cellar)}")  // false true
  Console.print("{can_be_saved(plan)}")  // true
}
```
A mend takes these steps, or is refused and changes nothing.
1. A broken reference whose target is in the table is **redirected** to that entry, and keeps its role and place. If the entry isn't a value of this arena, the mend fails with `bad_entry`. Sound references never follow the table, and entries that no broken one needs are ignored.
2. But an owned reference isn't redirected to a value that had an owner before the call. Nor is it redirected if it would lie on a loop of owned references, once all the remaining redirections were made and before any removal. It stays broken. So a mend never makes a new loop of ownership. Loops that were already there stay, unless step 5 removes them.
3. A droppable reference that's still broken is **dropped**. It becomes none, or leaves its list.
4. Any other is **stuck**, and the mend fails with `stuck`, which lists them all.
5. With `may_remove: true`, their holders are **removed** instead, with all that they own after redirection, and their keys are freed. The references that this breaks are dropped, or have their holders removed in turn. They don't follow the table.

So if you allow removal, pass a group's children as droppable. Otherwise losing one child removes the group and all of the others.

If a part has two owners and you move one of them, the part's copy belongs to that one. By step 2, the other's reference is then dropped or stuck, so allowing removal may remove that other owner.

## Undo and redo
A snapshot is a plain copy of the arena, and you go back to one by assigning it.

```stet
import local/arenas { Arena }

fn main() {
  var shapes = Arena<Text>.new()
  square = shapes.insert("square")
  before = copy shapes
  star = shapes.insert("star")
  after = copy shapes

  // Undo, and draw something else.
  shapes = copy before
  circle = shapes.insert("circle")
  Console.print("{shapes.has(square)} {shapes.has(star)} {shapes.has(circle)}")  // true false true

  // Redo.
  shapes = copy after
  Console.print("{shapes.has(square)} {shapes.has(star)} {shapes.has(circle)}")  // true true false
}
```
A copy has exactly the values, handles and keys that the arena had. From then on they're separate versions, and a handle that one gives out finds nothing in the other. That holds for any number of copies, and copies of copies, however they're made.

A snapshot takes time and memory in proportion to what the arena holds now, however large it once was.

**The chance of a clash.** A handle is a serial number and 64 random bits. Two handles from different arenas or versions can only be equal if their serial numbers are, and then the chance is 1 in 2^64. If you went back to one snapshot a million times, adding a value each time, the chance that any two of those handles were equal would be about 1 in 37 million. This relies on the system's random numbers, so it doesn't hold for a fake `Random` that repeats itself, or for clones of a virtual machine whose generators do.

## The visitor
| It calls | `lift` | `cut` | `plant` |
|-|-|-|-|
| `links.owned(edit handle)` | takes the target along | removes the target too | always adds a new copy |
| `links.shared(edit handle)` | takes the target along | leaves the target | reuses the value with the same key, or the very value if you keep sharing, or else adds a copy |
| `links.external(edit handle, label)` | makes a required socket | leaves the target | uses the socket's connection |
| `links.optional(edit handle, label)`, for a `Handle?` | makes an optional socket | leaves the target | uses the connection, or sets the handle to none |

An optional handle is always droppable, and so are those that you pass by these calls. `lift`, `cut` and `plant` treat them like any others with the same role.

| Role | For a `List<Handle>` | For a `Handle?` |
|-|-|-|
| owned | `links.droppable_owned_list(edit handles)` | `links.droppable_owned(edit handle)` |
| shared | `links.droppable_shared_list(edit handles)` | `links.droppable_shared(edit handle)` |
| external | `links.droppable_external_list(edit handles, label)` | |

An external or optional handle whose target is in the piece anyway stays a link inside the piece, but never has that target added. The package can't see a handle that the visitor skips, so that one is never translated, reported or mended.

The visitor may reorder a value's handles as it goes, merge those that become equal, and drop an optional one that's unconnected. If the value ends up with any other links than that allows, the planting is refused. So it may not drop or relabel other handles when a socket is unconnected, and a handle has to keep its role and label: don't make a label from the handle itself, or from a position that can change. The same goes for each value that a mend changes, and there a slip fails with `mishandled`. A helper takes `edit links`, which can't be copied. The visitor is run on copies of your values, so keep anything bulky in a `Frozen`.

**Data on handles.** Two handles become equal if a mend's table or a planting's connections lead them to one value. A visitor that merges them must combine any data that they carry, since the package can't see it. If it rebuilds a `Map<Handle, Int>` of weights, it should add up those whose handles become equal, or one will be lost without warning.

**Rules about your handles.** A value's type and its visitor may rely on which of its handles are equal, as in a team `where members.has(leader)`. If the value and its right result both meet the rule, planting and mending give that result. Pass such handles from local variables and then build the value in one step, since Stet tests a `where` after every write.

If a value's handles come back in another order or number, the visitor is checked on stand-in handles, which are equal just where the real ones are. That has two limits.
- Losing one of two references that would end up with the same role, label and target may pass for merging them. If the value already holds one reference twice, merging those may also hide that a third like them was stored twice.
- Stand-ins keep nothing else of the real handles. So a rule about their order or their text, or about being equal to a handle that the visitor doesn't pass, may panic or have the call refused. It's safe if the visitor makes the rule true whatever handles it gets, as by sorting them.

## The calls
| Call on an arena | What it does |
|-|-|
| `insert(value)`, `get(handle)`, `has(handle)`, `remove(handle)`, `size()`, `handles()` | The store itself. You can edit what `get` returns in place. |
| `insert_shared(key, value)`, `find(key)`, `key_of(handle)`, `set_key(handle, key)`, `clear_key(handle)` | Keys. A value has at most one, and no two values in an arena have the same. |
| `lift(selection, visit)` | Returns a `Piece`. It fails if a selected, owned or shared handle finds nothing. |
| `cut(selection, visit)` | Lifts, and removes the selection and what it owns. Returns the `piece`, the `removed` handles and the `broken` references, each with its `holder`, `role` and `target`. It doesn't mend them. |
| `plant(piece, visit, connections, keep_sharing)` | Returns `handles`, the table from old handles to new ones, and the list of those that were `added`. A value that's left behind isn't in the table. It fails if a required socket lacks a value, a connection names no socket of this planting or leads outside this arena, or a handle can't be translated. |
| `left_behind(piece, visit, keep_sharing)` | Returns the sockets that planting the piece here with that choice would have besides its own, by name, and changes nothing. It lists even those whose origins are here. |
| `original_connections(piece)` | Returns the connections that paste a piece back where it came from. |
| `broken_references(visit)` | Returns each broken reference, once for each time it's held, and changes nothing. The oldest holder comes first, and one holder's are in the visitor's order. |
| `mend(visit, table, may_remove)` | Leaves no reference broken. By default the table is empty and nothing may be removed. Returns the `removed` handles, and the `redirected` and `dropped` references of the holders that remain. Those are as they were before the call, in the listing's order. One that's redirected and then dropped counts only as dropped. |

- **Sockets.** `piece.sockets` is a Map by name, with a socket for each label and outside value. Each has its `label`, its `origin` in the source, and `is_required`. If shapes on two layers are lifted together, the names are `layer` and `layer#2`, so loop over the sockets if there may be several. One for a value that's left behind is named by its label and origin, as in `port@00000000000000ab:1`, so its name means the same in every arena.
- **Reuse.** A reused value keeps the destination's contents, and what only it needed isn't planted. A shared value with no key is copied each time, unless you keep sharing. One that an added value owns is always copied, and the added values that share it then share the copy.
- **Moving a value that has a key.** A selected value whose key matches is reused like any other, so a planting may add nothing. Check `added` before you discard a cut's piece, which may hold the only copy of that value and its parts.
- **Pieces.** A piece can be planted any number of times, and written as JSON or bytes if your values can. `selection`, `size()`, `handles()` and `get(handle)` show what's in it. To save a whole arena, lift all of its `handles()`. Call `mend` first if any reference is broken: an owned or shared one has the lift refused, and an external one becomes a socket that has to be connected when you load it.
- **Printing.** You can put a handle, an error, a `Role`, a `Reference`, a `Socket`, a `Planted` or a `Mended` into text. A role prints as `owned` or `external("layer")`, for example.
- **Separate documents.** A copy of an arena shares the handles of the values that it starts with. For a document that shares none, plant into a new arena.
- **Cost.** An insert takes about half a microsecond, mostly to ask the system for its random number. Inserts and removals take constant time on average, though now and then one resizes the arena's tables. A planting asks for one random number for all of its values. `lift`, `left_behind` and `plant` take time in proportion to the piece, and `cut` also visits every value in the arena. `broken_references` and `mend` take time in proportion to the arena's values and references. Nothing recurses. A piece of 300,000 values with 200,000 sockets takes about a third of a second to cut, and the same to plant. Keeping sharing for 200,000 shapes, each with its own style, takes under half a second. A mend that removes a chain of 200,000 values takes about a tenth of a second, and one that holds back a loop of as many takes a third.

## What's proved
The proofs are for a sample value type and a visitor that makes no mistakes, both in proved.stet. That type can hold any number of handles of each role, and passes droppable ones in every way. It's proved that the package sees exactly its handles, and knows which are droppable.

**Your own type and visitor aren't covered,** and nothing can notice a handle that your visitor skips. The proofs also don't rule out a panic or an endless loop.

**The store**
- An arena holds values only under handles that it gave out or was copied with, and once it has removed a value, none of its calls makes that handle find another. No two values have the same key.
- Inserting, removing, and setting or clearing a key leave every other value and its key alone.

**Lifting and cutting**
- A piece has the selection and all that it owns or shares, and no other value. Its values are exact copies, with their keys.
- Each handle in a piece leads to another of its values, or to a socket with the right label. There are no other sockets, and one is required just when an external handle leads to it.
- A lift or a cut is refused only if a handle finds nothing, and it's either selected, or owned or shared by a value that the piece needs. A refused cut changes nothing.
- A cut removes the selection and what it owns, and frees their keys. Every other value stays, with the same contents and key. Every remaining reference to a removed value is reported, and every report is true.

**Planting**
- An added value is a copy of its original, with each handle replaced in its own place. So the added values have just the sharing and loops among them that their originals had.
- A handle to a value that's added or reused becomes that value's entry in the table of old and new handles. Any other becomes its socket's connection. With no connection, a handle to a value that's left behind stays as it is if the destination has that value, and otherwise an optional handle becomes none.
- Every handle in an added value finds a value in the destination.
- The table has the whole selection, leads only to the destination's values, and never leads two values to one. That doesn't cover sockets: a handle that's connected, or stays as it is, may end up on the same value as another.
- A piece from `lift` or `cut` is accepted just when each required socket has a value, and each connection names a socket and a value of the destination. A socket for a value that's left behind needs no connection if the destination holds that value.
- A refused planting changes nothing. An error about the connections names a real fault, and `unconnected` names all of the required sockets that lack a value.
- The existing values and their keys are left alone. `added` lists exactly the values that the arena has gained, once each, under handles that it never gave out before. Each is in the table, and has its original's key unless that was taken.
- A value whose key is already in the destination is reused, even if you selected it, unless an added value owns it. Unless you keep sharing, no other value is reused. An added value owns only added values.
- If you keep sharing, a value with no matching key is reused only if the destination holds that very value, you didn't select it, and an added value shares it. The table then leads it to itself. Such a value is always reused, unless an added value owns it, or it has taken the key of another value of the piece that would be reused. The other rules here hold with either choice.
- There are no strays: every added value is selected, or is reached from an added, selected one by the owned and shared handles of added values. The table has only what's added or reused.
- Given the same `keep_sharing` as the planting, `left_behind` has one socket for each label and value left behind that an added value refers to, and no others. One is required just when an added value's external handle leads to it, and none has the name of a piece's own socket.
- `original_connections` connects each of a piece's own sockets just when its origin is in the arena, and connects it to that.

**Listing and mending**
- Every broken reference is listed, and each one that's listed is really held and broken.
- After a mend, no reference is broken. A refused mend changes nothing.
- A value that remains keeps its handle and its key. Each of its handles is redirected in its own place, dropped or left alone, just as the five steps under "Mending broken references" say. Its lists keep their order, and the rest of it is unchanged.
- A mend makes no new loop of ownership: any owned reference that lies on a loop afterward was there before. This and step 2 rest on a search that's checked on every call, as below.
- A mend removes nothing unless you allow it, and then exactly what step 5 calls for. `removed` is just what the arena has lost, and those values' keys are freed.
- `redirected` and `dropped` have just the references of remaining holders that ended up so.
- A mend is refused just when the table leads a broken reference outside the arena, or a reference is stuck and removal isn't allowed. `bad_entry` names such an entry, and `stuck` has all of the stuck references and no others.

**Checked on every call, whatever your visitor**
- A planting or a mend reads back the handles of each value that it has rewritten, before it stores any. It's refused if one has the wrong role, label or target, or is there too often, or is missing and no other is just like it.
- A visitor may sort its handles or keep them in a Set. If they come back in another order or number, the visitor is tried again on stand-in handles. It has to replace each exactly once, and drop just those that it's told to, within the limits under "Rules about your handles".
- If they come back just as expected, nothing more is checked. So the check can't tell if a visitor has put two handles with the same role and label in each other's places.
- A mend finds loops with a library's search, which isn't proved. A proved check confirms its answer, and would panic before anything changed if that were wrong. That it's never wrong is only tested.
- A piece that's read from JSON or bytes is refused if its selection, keys or sockets don't fit its values. The handles in a value are only checked when it's planted, and other damage to a value may go unnoticed.

**Only tested**
- That the read-back refuses faulty visitors, and accepts those that rearrange their handles. That's tried in both planting and mending, for every way to move or disconnect a wire with three ends among three posts, and for random slips with four.
- That a value may rely on which of its handles are equal. That's tried on random values whose type allows no pattern of equal handles but their own and their right result's.
- That a handle finds nothing in another arena or version, which rests on chance, as above. That and the order of `handles()` are tried on random histories of copies and changes.
- The order in which values are added, and that a cut reports a reference once for each time it's held. A slow model checks those on random graphs, along with most of the rules above.
- The order of the references that a listing or a mend gives, that each is given once for each time it's held, and which bad entry is named. Another slow model checks those.
- The sockets' names, writing and reading pieces, how long the calls take, and how much memory a snapshot takes.
- The demo and this page's examples, which test/importer.sh runs in a separate project.
