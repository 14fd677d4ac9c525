# arenas
This package gives you copy, paste, move and delete for documents whose parts point at each other, such as diagrams and scenes. You tell it what each of your references means. It then works out what has to come along with a selection, makes the pasted copies point at the right things, and repairs the references that a deletion breaks.

To use it, run `stet add PATH_TO_THIS_FOLDER local/arenas`, and put `may use Random` under its entry in your package.stet. Inserting and pasting draw a random number, so a function of yours that lists its ports has to list `Random` to make those calls.

## The terms
An **arena** holds the values of one document. Inserting a value gives you a **handle**, which finds that value until it's removed, and finds nothing in an unrelated arena. A value may also have one **key**, which is a name such as `"accent"` that no other value in its arena has.

A **reference** is a handle that one value, its **holder**, has to another, its **target**. You write one function, the **visitor**, which passes each of a value's references to the package and says which **role** it has.

| Role | It suits | When the holder is copied | When the holder is deleted |
|-|-|-|-|
| **owned** | a group's child | The target is copied too. | The target is removed too. |
| **shared** | a shape's style | The target comes along, but if the document that you paste into has a value with its key, that's reused. | The target stays. |
| **external** | a shape's layer | The target doesn't come along, so you say what takes its place. | The target stays. |
| **optional** | what a note points at | This is like external, but it becomes none if you don't say. | The target stays. |

To copy, you **lift** a selection into a **piece**, which needs nothing from its source. To **cut** is to lift and remove. An external or optional reference whose target is in the piece anyway stays inside it. Any other becomes a **socket**, which is named by a label that your visitor gives. The socket of an external reference is **required**.

To paste, you **plant** the piece in an arena, the **destination**, and **connect** its sockets to values there. Planting returns a **table** from the old handles to the new ones. If you ask it to **keep sharing**, it also reuses a shared value with no matching key, provided that the destination holds that very value, under the same handle.

A reference is **broken** if its target finds nothing. Cutting leaves such references as they are, and a **mend** repairs them all. It sends one to a new target if you give it a table, and otherwise drops it if your visitor says that it's **droppable**, which means that the holder can do without it. An optional one always is. Any other is **stuck**. That has the mend refused, unless you let it remove the holder.

## Copy, paste, move and delete
```stet
import json { Json }
import local/arenas { Arena, Handle, Links, Piece }

data Item is Json {
  name: Text,
  children: List<Handle> = [],
  style: Handle? = none,
  layer: Handle? = none,
  ends: List<Handle> = [],
}

// A group can do without a child, but a wire can't do without an end.
fn visit(edit item: Item, edit links: Links) {
  links.droppable_owned_list(edit item.children)
  links.droppable_shared(edit item.style)
  if edit item.layer is some(layer) { links.external(edit layer, "layer") }
  for edit end in item.ends { links.external(edit end, "end") }
}

fn main() {
  var plan = Arena<Item>.new()
  draft = plan.insert(Item { name: "draft" })
  blue = plan.insert_shared("accent", Item { name: "blue" })
  steel = plan.insert(Item { name: "steel" })
  pump = plan.insert(Item { name: "pump", style: steel })
  valve = plan.insert(Item { name: "valve", style: blue })
  wire = plan.insert(Item { name: "wire", ends: [pump, valve] })
  cellar = plan.insert(Item { name: "cellar", children: [pump, wire, valve], layer: draft })
  attic = plan.insert(Item { name: "attic" })

  // Copy the cellar. Its children and their styles come along, and its layer becomes a socket.
  clipboard = json.encode(plan.lift([cellar], visit))

  // Paste it on a layer of another document. The new valve has that document's own accent.
  var poster = Arena<Item>.new()
  front = poster.insert(Item { name: "front" })
  orange = poster.insert_shared("accent", Item { name: "orange" })
  piece = json.decode<Piece<Item>>(clipboard)
  pasted = poster.plant(piece, visit, Map.of_pairs([("layer", front)]))
  Console.print("{pasted}")  // 5 added, 1 reused
  Console.print("{poster.get(pasted.handles[valve])?.style == orange}")  // true

  // Move the pump to the attic. It keeps its style, though that has no key.
  cut = plan.cut([pump], visit)
  connections = plan.original_connections(cut.piece)
  moved = plan.plant(cut.piece, visit, connections, keep_sharing: true)
  new_pump = moved.handles[pump]
  Console.print("{plan.get(new_pump)?.style == steel}")  // true

  // Give it its new owner before the mend, or it would go back to the cellar. The wire follows it.
  if edit plan.get(attic) is some(group) { group.children.push(new_pump) }
  Console.print("{plan.broken_references(visit).size}")  // 2
  Console.print("{plan.mend(visit, moved.handles)}")  // 0 removed, 1 redirected, 1 dropped

  // Delete the valve. The wire goes with it, and both leave the cellar.
  _ = plan.cut([valve], visit)
  Console.print("{plan.mend(visit, may_remove: true)}")  // 1 removed, 0 redirected, 2 dropped
  Console.print("{plan.has(wire)} {plan.has(cellar)}")  // false true

  // To save the document, lift all of it. After a mend, that piece has no sockets.
  Console.print("{plan.lift(plan.handles(), visit).sockets.size}")  // 0
}
```
demo/main.stet is another program, which `stet run demo/main.stet` runs.

Four things are easy to get wrong.
- **Have your visitor pass every handle, once.** The package can't see one that's skipped, so that one is never translated, reported or mended.
- **If you allow removal, pass a group's children as droppable.** Otherwise losing one child removes the group and all of the others.
- **Check `added` before you discard a cut's piece.** A selected value whose key matches is reused like any other, so a planting may add nothing, and the piece may then hold the only copy of that value and its parts.
- **Mend before you save.** A broken owned or shared reference has the lift refused, and an external one becomes a socket that has to be connected when you load the piece.

## Undo and redo
A **snapshot** is a plain copy of the arena, and you go back to one by assigning it.

```stet
import local/arenas { Arena }

fn main() {
  var shapes = Arena<Text>.new()
  square = shapes.insert("square")
  before = copy shapes
  star = shapes.insert("star")
  after = copy shapes

  // Undo, and draw something else.
  shapes = copy before
  circle = shapes.insert("circle")
  Console.print("{shapes.has(square)} {shapes.has(star)} {shapes.has(circle)}")  // true false true

  // Redo.
  shapes = copy after
  Console.print("{shapes.has(square)} {shapes.has(star)} {shapes.has(circle)}")  // true true false
}
```
A copy has exactly the values, handles and keys that the arena had. From then on they're separate versions, however they were copied, and a handle that one gives out finds nothing in the other. So repeating an insert after an undo gives a new handle. For a document that shares no handles with another, plant into a new arena.

## The calls
A call that's refused changes nothing.

| Call on an arena | What it does |
|-|-|
| `insert(value)`, `get(handle)`, `has(handle)`, `remove(handle)`, `size()`, `handles()` | These are the store itself. You can edit what `get` returns in place. `remove` takes out one value, and neither follows nor reports references. `handles` lists the oldest first. |
| `insert_shared(key, value)`, `find(key)`, `key_of(handle)`, `set_key(handle, key)`, `clear_key(handle)` | These give values their keys, and look them up. |
| `lift(selection, visit)` | It returns a `Piece`, and fails if a selected, owned or shared handle finds nothing. |
| `cut(selection, visit)` | It returns the `piece`, the `removed` handles, and the `broken` references to them, each with its `holder`, `role` and `target`. It fails as `lift` does. |
| `plant(piece, visit, connections, keep_sharing)` | It returns the table as `handles`, and the new handles as `added`. It fails if a required socket lacks a value, a connection names no socket or leads outside this arena, or a handle can't be translated. |
| `original_connections(piece)` | It returns the connections that paste a piece back where it came from. |
| `broken_references(visit)` | It lists each broken reference, once for each time it's held. The oldest holder comes first, and one holder's are in the visitor's order. |
| `mend(visit, table, may_remove)` | It returns the `removed` handles, and the `redirected` and `dropped` references of the holders that remain, as they were before and in the listing's order. By default the table is empty and nothing may be removed. |

A visitor passes handles by these methods of `links`. Only a mend cares whether a handle is droppable.

| Role | A `Handle` | A droppable `Handle?` | A `List<Handle>` of droppable ones |
|-|-|-|-|
| owned | `owned(edit h)` | `droppable_owned(edit h)` | `droppable_owned_list(edit hs)` |
| shared | `shared(edit h)` | `droppable_shared(edit h)` | `droppable_shared_list(edit hs)` |
| external | `external(edit h, label)` | | `droppable_external_list(edit hs, label)` |
| optional | | `optional(edit h, label)` | |

A piece can be planted any number of times, and written as JSON or bytes if your values can. Its `selection`, `size()`, `handles()` and `get(handle)` show what's in it, by the source's handles.

`piece.sockets` is a Map by name, with a socket for each label and outside value. Each has its `label`, its `origin` in the source, and `is_required`. If shapes on two layers are lifted together, the names are `layer` and `layer#2`, so loop over the sockets if there may be several.

You can put a handle, an error, a `Role`, a `Reference`, a `Socket`, a `Planted` or a `Mended` into text.

## How sure you can be
- **Proved:** Lifting, cutting, planting and mending take, add, remove and redirect just what this page says. No pasted reference points into the source or at nothing, a cut reports all that it breaks, and a mend leaves nothing broken. The proofs are for a sample value type with a visitor that makes no mistakes, so **your own type and visitor aren't covered.**
- **Checked on every call:** The package reads back each value that your visitor rewrites, and refuses the call if a handle is wrong. That check has limits. A mend also checks its own search for loops.
- **Only tested:** The order of results, the names of sockets, JSON and bytes, speed and memory, and that handles from different arenas never clash.

The last section has the details.

## Less common cases
### What a planting reuses
A planting adds a copy of each value that's selected, or that an added value owns or shares, along with its key. It reuses a value instead by these rules, and never because another looks the same.
1. A value that an added one owns is always copied, and the added values that share it then share the copy. The copy goes without its key if that's taken.
2. Any other value is reused if the destination has its key.
3. Failing that, and only if you keep sharing, a value is reused if an added one shares it, you didn't select it, and the destination holds that very value. The table then leads that handle to itself.
4. But the table never leads two values to one. If a key has moved from one value of the piece to another since the lift, and the first would be reused as the second for that key, the second is copied. That's so even if no added value needs the first.

A reused value keeps the contents and key that it has in the destination. Keeping sharing isn't part of the piece, so any piece can be planted either way. Loading a saved document gives every value a new handle, so only keys keep sharing across that.

### References to what's left behind
A value of the piece that's neither added nor reused is **left behind**, and isn't in the table. For example, if a symbol is reused, the ports that it owns aren't added, even when a pasted wire ends on one. An external or optional reference to such a value becomes a socket of that one planting. `left_behind(piece, visit, keep_sharing)` lists those sockets, even if their origins are here, and you connect them like any others. Give it the same `keep_sharing` as `plant`.

```stet
import local/arenas { Arena, Handle, Links }

data Item { name: Text, ports: List<Handle> = [], symbol: Handle? = none, end: Handle? = none }

fn visit(edit item: Item, edit links: Links) {
  for edit port in item.ports { links.owned(edit port) }
  if edit item.symbol is some(symbol) { links.shared(edit symbol) }
  if edit item.end is some(end) { links.external(edit end, "port") }
}

fn main() {
  var plan = Arena<Item>.new()
  out = plan.insert(Item { name: "Out" })
  valve = plan.insert_shared("valve", Item { name: "valve", ports: [out] })
  wire = plan.insert(Item { name: "wire", symbol: valve, end: out })
  piece = plan.lift([wire], visit)

  // In place, the new wire ends on the very same port.
  pasted = plan.plant(piece, visit)
  Console.print("{plan.get(pasted.handles[wire])?.end == out}")  // true

  // Another document has a valve of its own, so you say which of its ports is meant.
  var poster = Arena<Item>.new()
  outlet = poster.insert(Item { name: "Outlet" })
  _ = poster.insert_shared("valve", Item { name: "valve", ports: [outlet] })
  var connections = Map<Text, Handle>()
  for name, socket in poster.left_behind(piece, visit) {
    if piece.get(socket.origin)?.name == "Out" { connections[name] = outlet }
  }

  planted = poster.plant(piece, visit, connections)
  Console.print("{poster.get(planted.handles[wire])?.end == outlet}")  // true
}
```
There's one such socket for each label and value. It's named by both, as in `port@00000000000000ab:1`, so its name means the same in every arena. If you don't connect it, it leads to its `origin`, provided that the destination holds that very value. Otherwise an optional reference becomes none, and an external one has the piece refused. The package never guesses a port from its position or contents.

Giving ports keys spares you all that. If both documents' ports have a key such as `valve/out`, the port is reused too.

### The steps of a mend
1. A broken reference whose target is in the table is **redirected** to that entry, and keeps its role and place. If the entry isn't a value of this arena, the mend fails with `bad_entry`. Other references never follow the table, and entries that no broken one needs are ignored.
2. But an owned reference stays broken if its entry had an owner before the call. It also does if it would lie on a loop of owned references, once all the remaining redirections were made and before any removal. So a mend never makes a new loop of ownership, though it leaves those that were there.
3. A droppable reference that's still broken becomes none, or leaves its list.
4. If any is stuck, the mend fails with `stuck`, which lists them all.
5. With `may_remove: true`, their holders are removed instead, with all that they own after redirection, and their keys are freed. The references that this breaks are dropped, or have their holders removed in turn, and don't follow the table. One that's redirected and then dropped counts only as dropped.

If a part has two owners and you move one of them, the part's copy belongs to that one. By step 2, the other's reference is then dropped or stuck, so allowing removal may remove that other owner.

### Visitors that do more than pass handles
A visitor may reorder a value's handles, merge those that become equal, and take out an optional one that has become none. It may not drop or relabel any other, so don't make a label from the handle itself, or from a position that can change. A slip has a planting refused with `untranslated`, and a mend with `mishandled`. A helper has to take `edit links`, which can't be copied.

**Data on handles.** Two handles become equal if a table or the connections lead them to one value. A visitor that merges them must combine any data that they carry, since the package can't see it. If it rebuilds a `Map<Handle, Int>` of weights, it should add up those whose handles become equal, or one will be lost without warning.

**Rules about your handles.** A value's type and its visitor may rely on which of its handles are equal, as in a team `where members.has(leader)`. If the value and its right result both meet the rule, planting and mending give that result. Pass such handles from local variables and then build the value in one step, since Stet tests a `where` after every write.

Other rules aren't safe, because a visitor that reorders or merges is also tried on made-up **stand-in** handles. Those are equal just where the real ones are, and keep nothing else of them. So a rule about their order or their text, or about being equal to a handle that the visitor doesn't pass, may panic or have the call refused. It's safe if the visitor makes the rule true whatever handles it gets, as by sorting them.

### Time and memory
`lift`, `left_behind` and `plant` take time in proportion to the piece. `cut`, `broken_references` and `mend` visit the whole arena. Nothing recurses. Cutting or planting 300,000 values takes about a third of a second, and a mend of 200,000 takes up to about as long. The visitor is run on copies of your values, so keep anything bulky in a `Frozen`.

An insert takes about half a microsecond, mostly for its random number, and a planting draws one number for all of its values. Inserts and removals take constant time on average, though now and then one resizes the arena's tables. A snapshot costs what the arena holds now, however large it once was.

### The chance of a clash
A handle is a serial number and 64 random bits. Two handles from different arenas or versions can only be equal if their serial numbers are, and then the chance is 1 in 2^64. If you went back to one snapshot a million times, adding a value each time, the chance of any clash would be about 1 in 37 million. That doesn't hold for a fake `Random` that repeats itself, or for clones of a virtual machine whose generators do.

## What's proved, checked and tested
### Proved
The sample type and its visitor are in proved.stet and proofs/visitor.stet. That type can hold any number of handles of each role, and passes droppable ones in every way. It's proved that the package sees exactly its handles, and knows which are droppable. The proofs don't rule out a panic or an endless loop.

**The store**
- An arena holds values only under handles that it gave out or was copied with, and a removed value's handle never finds another. No two values have the same key.
- Inserting, removing, and setting or clearing a key leave every other value and its key alone.

**Lifting and cutting**
- A piece has exact copies of the selection and all that it owns or shares, with their keys, and no other value.
- Each handle in a piece leads to another of its values, or to a socket with the right label. There are no other sockets, and one is required just when an external handle leads to it.
- A cut removes the selection and what it owns, frees their keys, and leaves every other value alone. It reports every remaining reference to a removed value, and every report is true.

**Planting**
- It adds and reuses just the values that "What a planting reuses" says, and leaves the existing values and their keys alone. Every added value is selected, or is reached from an added, selected one by the owned and shared references of added values.
- An added value is a copy of its original, with each handle replaced in its own place by the table's entry, or else by where its socket leads. So sharing and loops among the added values are preserved. Every handle in them finds a value in the destination.
- `added` lists exactly the values that the arena has gained, once each, under handles that it never gave out before.
- The table has the whole selection, leads only to the values that were added or reused, and never leads two values to one. That doesn't cover sockets, which may lead to the same value as another handle.
- `left_behind` has one socket for each label and value left behind that an added value refers to, and no others. One is required just when an added value's external handle leads to it, and none has the name of a piece's own socket.
- `original_connections` connects each of a piece's own sockets to its origin, just when that's in the arena.

**Listing and mending**
- Every broken reference is listed, and each one that's listed is really held and broken.
- A mend redirects, drops and removes just what its five steps say, and leaves no reference broken. A value that remains keeps its handle, its key, the order of its lists and the rest of its contents.
- Any owned reference that lies on a loop afterward was there before. This and step 2 rest on a search that's checked on every call.
- `removed` is just what the arena has lost, and `redirected` and `dropped` have just the references that ended up so.

**Refusals**
- A refused cut, planting or mend changes nothing. A lift or a cut is refused only if a handle that it needs finds nothing.
- An error about the connections or a mend's table names a real fault. `unconnected` names all of the required sockets that lack a value, and `stuck` has just the stuck references.
- A piece from `lift` or `cut` is accepted just when each required socket has somewhere to lead, and each connection names a socket and a value of the destination. A mend is refused just when its step 1 or 4 says so.

### Checked on every call, whatever your visitor
A planting or a mend reads back the handles of each value that it has rewritten, before it stores any. If they're just as expected, nothing more is checked. Otherwise it makes these checks.
1. No handle may have the wrong role, label or target, and none may be missing.
2. The visitor is tried on stand-ins for the new handles. It has to replace each exactly once, and drop just those that it's told to.
3. No handle may be there too often.
4. If handles have merged, the visitor is tried on stand-ins for the old handles, in case the merge made up for storing another twice.

Three slips can pass.
- A visitor may put two handles with the same role and label in each other's places.
- It may lose one of two references that would end up with the same role, label and target, since that looks like merging them.
- If a value already holds one reference twice, merging those may hide that a third like them was stored twice.

A mend finds loops with a library's search, which isn't proved. A proved check confirms its answer, and would panic before anything changed if that were wrong.

A piece that's read from JSON or bytes is refused if its selection, keys or sockets don't fit its values. The handles in a value are only checked when it's planted, and other damage to a value may go unnoticed.

### Only tested
- The read-back is tried with right and wrong visitors, in both planting and mending. The tests cover every way to move or disconnect a wire with three ends among three posts, and random slips with four.
- Rules about equal handles are tried on random values whose type allows no pattern of equal handles but their own and their right result's.
- Random histories of copies and changes test that a handle finds nothing in another version, and the order of `handles()`.
- Two slow models check most of the rules above on random documents. They also check the order in which values are added and references are listed, that a reference is reported once for each time it's held, which bad entry is named, and that the search for loops passes its check.
- Other tests cover the sockets' names, writing and reading pieces, how long the calls take, and how much memory a snapshot takes.
- test/importer.sh runs the demo and this page's examples in a separate project.
