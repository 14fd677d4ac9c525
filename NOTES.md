# Notes

## Open questions
None.

## Rules that always hold
1. What I paste has the same sharing and loops as what I copied, apart from the shared values that were already there and what they leave behind.
2. Nothing that I paste points into the document that it came from, or at nothing.
3. If I leave one of a piece's own required sockets unconnected, the paste is refused. A refused call changes nothing.
4. Pasting never changes what was already in my document, and uses the shared values that it already has.
5. Cutting removes my selection and what it owns, and nothing else.
6. Cutting tells me of every reference that's left to what it removed.
7. A handle finds the value that it was given out for, or nothing, in every arena and every version of one. Once two versions have parted, however they were copied, a handle that one gives out finds nothing in the other.
8. Going back to a snapshot gives me exactly the values, handles and keys that I had then.
9. Pasting adds no strays: every value that it adds is selected, or is reached from an added, selected value through the owned and shared references of added values.
10. A pasted reference to something left behind leads where I connected it, or else to that very value, or else to none if it's optional. Otherwise the paste is refused and changes nothing.

## Other rules
- The arena keeps a value's key beside it, and no two values in an arena have the same one. So a match is never ambiguous, and two values of a piece are never merged.
- A planted owner gets a keyless copy of a part whose key is taken, since otherwise cutting the copy would take a part of the original.
- A piece's own required socket stays required even if only a value that's reused or left behind has it.
- If a piece's own socket has the name that one for a value left behind would get, the second gets a `#` on the end.
- A refusal names the piece's own sockets first, and then those for what's left behind.
- A planting adds values breadth first from the selection. It follows every kind of handle for that order, or just the owned and shared ones if a reference is left behind.
- A selected value whose key matches is reused like any other, so planting may add nothing.
- Values are listed oldest first, in every version.
- Repeating an insert or a planting after an undo gives new handles. To get the old ones back, go to the later snapshot.
- A selection may be empty or repeat a handle.
- An external or optional handle that already finds nothing still becomes a socket.
- If one label leads to one outside value by both an external and an optional handle, there's one socket, and it's required.
- A numbered socket name is skipped if another socket has it as its label.
- A value with two owners is removed when either is cut, and the other's reference is reported.
- A cut reports a reference once for each time it's held, and doesn't report those that were already broken.
- `remove` takes out one value, and neither follows nor reports references.
- A piece shows its source's handles, as the names of its values and the origins of its sockets.
