# Notes

## Open questions
1. Is it enough that a visitor is trusted to pass every handle? One that it skips is pasted still pointing into the source, and a cut doesn't report it, with no warning. The alternative is a check for users' tests, which would look for handles in a value's JSON, and so only serve types that have JSON.
2. Should a document with broken references be savable? After a cut that isn't mended, lifting everything is refused for a broken owned or shared handle. A broken external one saves, but the file loads only if that socket is connected to something. The alternative is a save and load of the arena itself, which would keep broken handles as they are.
3. Should a visitor be allowed to drop or relabel other handles when a socket is unconnected? Dropping a whole attachment along with its style is refused, and so is closing the gap in a list labelled "input 0", "input 1" and so on. Allowing those would let a link that's lost by mistake through too.
4. Should every planting try the visitor on marks? It's only done when the links that are read back aren't the expected list. So a visitor that replaces nothing and reverses its list is accepted when two ends trade places, and each end then has the other's data. Always trying would take two more visits for each value, and refuse a visitor that harmlessly passes a handle twice.

## Rules that always hold
1. What I paste has the same sharing and loops as what I copied, apart from the shared values that were already there.
2. Nothing that I paste points into the document that it came from, or at nothing.
3. If I leave a required socket unconnected, the paste is refused. A refused call changes nothing.
4. Pasting never changes what was already in my document, and uses the shared values that it already has.
5. Cutting removes my selection and what it owns, and nothing else.
6. Cutting tells me of every reference that's left to what it removed.
7. A handle finds the value that it was given out for, or nothing, in every arena and every version of one. Once two versions have parted, however they were copied, a handle that one gives out finds nothing in the other.
8. Going back to a snapshot gives me exactly the values, handles and keys that I had then.
9. Pasting adds no strays: every value that it adds is selected, or is reached from an added, selected value through the owned and shared references of added values.
10. A pasted reference to something left behind leads where I connected it, or else to that very value, or else to none if it's optional. Otherwise the paste is refused and changes nothing.

## Other rules
- The arena keeps a value's key beside it, and no two values in an arena have the same one. So a match is never ambiguous, and two values of a piece are never merged.
- A planted owner gets a keyless copy of a part whose key is taken, since otherwise cutting the copy would take a part of the original.
- A required socket stays required even if only a reused value has it. What a piece needs doesn't depend on where it's planted.
- A selected value whose key matches is reused like any other, so planting may add nothing.
- Values are listed oldest first, in every version.
- Repeating an insert or a planting after an undo gives new handles. To get the old ones back, go to the later snapshot.
- A selection may be empty or repeat a handle.
- An external or optional handle that already finds nothing still becomes a socket.
- If one label leads to one outside value by both an external and an optional handle, there's one socket, and it's required.
- A numbered socket name is skipped if another socket has it as its label.
- A value with two owners is removed when either is cut, and the other's reference is reported.
- A cut reports a reference once for each time it's held, and doesn't report those that were already broken.
- `remove` takes out one value, and neither follows nor reports references.
- A piece shows its source's handles, as the names of its values and the origins of its sockets.
