# Reviews
The bug below has since been fixed, and the owner has settled all of the questions. README.md and NOTES.md say what holds today.

## 2027-01-09, a second review of the same code
**One bug found.** Everything was tried from separate projects that add the package, or in a scratch clone.

### Bug: `mend` and `plant` panic on valid values, if a value holds one handle twice and its type relies on that
README.md lets a visitor reorder its handles, merge those that become equal, or keep them in a Set. This one passes each handle once, and a team's leader has to be one of its members.

```stet
import local/arenas { Arena, Handle, Links }

data Team { members: Set<Handle>, leader: Handle } where members.has(leader)
type Item = person(Text) | team(Team)

fn visit(edit item: Item, edit links: Links) {
  :team(team) = item else return
  var members = team.members.keys(), leader = team.leader
  for edit member in members { links.external(edit member, "member") }
  links.external(edit leader, "member")
  item = :team(Team { members: Set.of(members), leader })
}

fn main() {
  var staff = Arena<Item>.new()
  ann = staff.insert(:person("Ann"))
  bob = staff.insert(:person("Bob"))
  _ = staff.insert(:team(Team { members: Set.of([ann, bob]), leader: ann }))
  _ = staff.remove(bob)
  Console.print("{staff.mend(visit, Map.of_pairs([(bob, ann)]))}")
}
```
- **The right answer** is "0 removed, 1 redirected, 0 dropped", by step 1 of a mend. Ann is then the leader and the only member, which is a valid Team.
- **What it did:** it ended with exit code 101 and `stopped: Where at src/main.stet:11 (not a valid Team)`, inside `mend`. A table from Bob to a third person works. README.md mentions stand-in handles, but doesn't warn that a value's own rules may not hold for them.

It showed in three more ways:
1. **A planting.** Keep Bob, lift the team, and plant it with "member" and "member#2" both connected to one person. That should add one team, but it panics in the same way. With two different people it works.
2. **A plain duplicate, in which nothing merges.** A team owns a droppable list of members, which its visitor sorts by the handles' text, and its `where` says that its optional leader is one of them. In a new arena, insert the members and then the team, lift the team, and plant it in place. With two, three or four members that works. With five or six it panics, where it should add six or seven values.
3. **A wrong refusal, with no `where`.** A window has a droppable external list of tabs, and an optional active tab. After passing them, its visitor removes repeats, and clears the active tab if it isn't in the list. With the tabs a and b, and a active, remove b and mend with a table from b to a. That should leave the one tab a, still active. It fails with "the visitor mishandled the optional("tab") reference", though the visitor has nothing to clear on those handles.

### What else was tried, and held
- 100,000 random cuts, plantings and mends, each done with a plain visitor and with one that sorts and merges. They gave the same documents and the same kinds of refusal.
- A variant value type with handles in a `Frozen`, a recursive tree, a Map's values and a list of records. It was moved by way of JSON and bytes, and mended, and neither its snapshot nor its piece changed. `stet release` passed for it, and for the teams above.
- An old clipboard in a newer program. A new field got its default. A handle with a new label, or one that had gone from external to shared, was refused. One that had gone from shared to optional became none.
- Many small calls on an arena of 200,000 values or more: keys, edits in place, refused calls, a paste of each value, and two million inserts and removals. Also mends that remove 400,000 wires on one post, and a paste of 200,000 values that share 100 MB in a `Frozen`. Each batch took under 2 s.
- Handles from copies of one arena in 16 tasks, and from two arenas in a user's generated and simulated tests. None clashed.
- The package's 116 tests, built as JavaScript and as Wasm.

### For the owner to decide
- **Should a snapshot cost what the arena holds now, or the most that it ever held?** Insert 200,000 values with keys, cut them all, and insert one. Then 200 snapshots of that one value take 1.2 GB and 1.5 s. If the arena was never large, they take under a millisecond. No rule covers this, but an editor with a long undo history could run out of memory on a tiny document.

## 2027-01-09, after keeping sharing was added
**No bug found.** Everything was tried from a separate project that adds the package.

### What was tried
- 50,000 random editing sessions of 40 steps: inserts, links of every role, loops, keys that move, undo, moves, deletes, and pastes of old clipboards with either choice. No reference was left broken, and no paste changed an existing value. A move kept every name, key and link, unless a part had a second owner (4 below). Saving and loading kept the order, keys and links.
- Odd keys and labels: empty, NUL, quotes, emoji, and text that looks like a handle or a socket's name.
- Pieces as JSON and bytes: empty, cut short at every length, with one handle spelled two ways, of optional values, and one inside another. The damaged ones were refused, and the rest read back.
- Twelve shapes of piece at 50,000 and 400,000 values or links, such as one huge value, one label for every socket, a long shared chain, keys that have all moved, and a visitor that reorders. Each was cut, written, read, planted with either choice and mended. No call took over 3 s, and none was quadratic.
- `stet release` of README.md's first three examples.
- Each sentence of "What's proved", against its claims. The claims of `broken_references` are proved for an arena of Ints, since proved.stet doesn't call it. They did catch a slip that left out optional references.

### For the owner to decide
Each of these follows a ticket, README.md or NOTES.md, but could hurt a user. All were seen.
1. **Should a selected value with a key be reused?** Give a pump the key "P1" and a label that it owns. Duplicating it adds nothing. Cut it, and plant it in a document that has another "P1": that succeeds with "0 added, 1 reused", and now neither document has the pump or its label. Only the piece does.
2. **Should a visitor be allowed to merge handles that carry data?** A value has a `Map<Handle, Int>` of weights, 3 for p and 7 for q, and its visitor rebuilds the map. Remove p, and mend with a table from p to q. The weights are now just 7 for q, and the report says "0 removed, 1 redirected, 0 dropped".
3. **Rules 10 and 16 of NOTES.md disagree. Which wins?** A wire shares a fill with the key "k" and a symbol with a key, and ends on the symbol's keyless port. Lift the wire, move "k" from the fill to the port, and plant in place with either choice. The new wire's fill and its end are now both the port. Rule 10 calls for that, but rule 16 says that two values of a piece never become one.
4. **Should a move be able to remove a second owner?** A and B both own a part, and can't drop it. Cut A, plant it in place, and mend with the table, allowing removal. B is removed, as the report says, because the new part already has an owner.
5. **Should a key on a value that isn't needed stop a style from being kept?** A pump shares a keyless style, which shares a base with the key "accent". Lift the pump, move "accent" to the style, and plant in place, keeping sharing. The pump gets a copy of the style, whose base is the old style. If the style were kept, no added value would refer to the base, so only the table would merge them. This bears on the open question in NOTES.md.
6. **Should a mend make a value own itself?** Remove a group's child, and mend with a table from the child to the group. The group is now its own child, so a program that walks its children never ends.
7. **Should keeping sharing survive saving and loading?** Lift a pump, save the document and load it into a new arena. Planting the pump there with the choice copies its style, since loading gave everything new handles.

Two more gaps were settled in an earlier ticket, and are still as README.md says. A handle that the visitor skips is pasted still pointing into the source. A visitor that replaces nothing and reverses its list is accepted when two ends trade places, and each end then has the other's data.
