# Notes

## Open questions
- Is one more limit on noticing slips acceptable? If a value holds one reference twice and its visitor merges those, that can hide that it stored a third like them twice. Stand-ins that told the three apart would break rule 17, so for now it may pass, as README.md says.

## Rules that always hold
1. What I paste has the same sharing and loops as what I copied, apart from the shared values that were already there and what they leave behind.
2. Nothing that I paste points into the document that it came from, or at nothing.
3. If I leave one of a piece's own required sockets unconnected, the paste is refused. A refused call changes nothing.
4. Pasting never changes what was already in my document, and uses the shared values that it already has.
5. Cutting removes my selection and what it owns, and nothing else.
6. Cutting tells me of every reference that's left to what it removed.
7. A handle finds the value that it was given out for, or nothing, in every arena and every version of one. Once two versions have parted, however they were copied, a handle that one gives out finds nothing in the other.
8. Going back to a snapshot gives me exactly the values, handles and keys that I had then.
9. Pasting adds no strays: every value that it adds is selected, or is reached from an added, selected value through the owned and shared references of added values.
10. A pasted reference to something left behind leads where I connected it, or else to that very value, or else to none if it's optional. Otherwise the paste is refused and changes nothing.
11. After a mend, no reference in the arena is broken. A refused mend changes nothing.
12. A mend changes only references that were broken or that lead to what it removes. Everything else that remains keeps its handle, key and contents.
13. A mend removes nothing unless I allow it. Then it removes only the holders of stuck references, what a removed value owns after redirection, and the holders of references to a removed value that aren't droppable.
14. Unless I ask to keep sharing, a paste reuses a value only for its key, and spends no time on looking for others.
15. A value is reused only for its key or for being that very value, and never because another looks like it.
16. The table of a paste never leads two values of a piece to one, even where one of them is unneeded.
17. Planting and mending never panic on, or refuse, a value because it relies on which of its handles are equal, if it and its right result are both valid.
18. A mend never makes a new loop of ownership.
19. A snapshot costs what the arena holds now.

## Other rules
- The arena keeps a value's key beside it, and no two values in an arena have the same one. So a match is never ambiguous.
- A planted owner gets a keyless copy of a part whose key is taken, since otherwise cutting the copy would take a part of the original.
- A piece's own required socket stays required even if only a value that's reused or left behind has it.
- If a piece's own socket has the name that one for a value left behind would get, the second gets a `#` on the end.
- A refusal names the piece's own sockets first, and then those for what's left behind.
- A planting adds values breadth first from the selection. It follows every kind of handle for that order, or just the owned and shared ones if a reference is left behind.
- Keeping sharing never reuses a value that's selected or that an added value owns. The added values that share it then share its copy.
- Keeping sharing doesn't reuse a value that only reused ones share. That's left behind, unless its key matches.
- Keeping sharing copies a value if another value of the piece is reused as it, by key. Whether that other is reused is judged before any such copy is made, so it counts even if one of those copies then owns it.
- Values are listed oldest first, in every version.
- Repeating an insert or a planting after an undo gives new handles. To get the old ones back, go to the later snapshot.
- A selection may be empty or repeat a handle.
- An external or optional handle that already finds nothing still becomes a socket.
- If one label leads to one outside value by both an external and an optional handle, there's one socket, and it's required.
- A numbered socket name is skipped if another socket has it as its label.
- A value with two owners is removed when either is cut, and the other's reference is reported.
- A cut reports a reference once for each time it's held, and doesn't report those that were already broken.
- `remove` takes out one value, and neither follows nor reports references.
- A piece shows its source's handles, as the names of its values and the origins of its sockets.
- If several broken owned references lead by the table to one value that had no owner, all are redirected, so it may gain two owners. If some of them would lie on a loop, just those stay broken.
- An owner that a mend goes on to remove still counts as an owner before the call.
- A table entry that a broken reference needs, and that isn't in the arena, has the mend refused even if that reference's holder would be removed. The refusal names the first in the listing's order, and comes before any about stuck references.
- If a value holds the same handle both as droppable and not, only the second can be stuck.
- A mend only rewrites the values whose references it changes, so it doesn't notice a visitor's slip in any other. If a handle that's to stay as it is was passed as a copy, that's only noticed if the links come back in another order or number.
