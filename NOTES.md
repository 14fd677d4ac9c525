# Notes

## Rules that always hold
1. **Reuse.** A paste uses the shared values that my document already has, and never changes anything that was there. It reuses a value only for its key or, if I keep sharing, for being that very value, and spends no time on looking for others. Apart from what's reused and what that leaves behind, what I paste has the same sharing and loops as what I copied. Its table never leads two values to one, even where one of them is unneeded.
2. **Pasted references.** Nothing that I paste points into the document that it came from, or at nothing. A reference to something left behind leads where I connected it, or else to that very value, or else to none if it's optional.
3. **No strays.** Every value that a paste adds is selected, or is reached from an added, selected value through the owned and shared references of added values.
4. **Refusals.** A refused call changes nothing. A paste is refused if a required socket has nowhere to lead, whether it's the piece's own or is for something left behind. A mend is refused if it would leave any reference broken.
5. **Cutting** removes my selection and what it owns, and nothing else. It tells me of every reference that's left to what it removed.
6. **Mending** changes only references that were broken or that lead to what it removes, and never makes a new loop of ownership. Everything else that remains keeps its handle, key and contents.
7. **Removal by a mend** happens only if I allow it. It takes only the holders of stuck references, what a removed value owns after redirection, and the holders of references to a removed value that aren't droppable.
8. **Equal handles.** Planting and mending never panic on, or refuse, a value because it relies on which of its handles are equal, if it and its right result are both valid.
9. **Handles.** A handle finds the value that it was given out for, or nothing, in every arena and every version of one. Once two versions have parted, however they were copied, a handle that one gives out finds nothing in the other.
10. **Snapshots.** Going back to a snapshot gives me exactly the values, handles and keys that I had then. A snapshot costs what the arena holds now.

## Other rules
**Lifting and cutting**
- A selection may be empty or repeat a handle.
- An optional handle that already finds nothing still becomes a socket, as an external one does.
- A numbered socket name is skipped if another socket has it as its label.
- A value with two owners is removed when either is cut, and the other's reference is reported.
- A cut doesn't report references that were already broken.

**Planting**
- A piece's own required socket stays required even if only a value that's reused or left behind has it.
- If a piece's own socket has the name that one for a value left behind would get, the second gets a `#` on the end.
- A refusal names the first connection that's wrong. If none is, it names the unconnected sockets, with the piece's own before those for what's left behind.
- A planting adds values breadth first from the selection. It follows every kind of handle for that order, or just the owned and shared ones if a reference is left behind.
- Keeping sharing copies a value if another is reused as it, by key. That's judged before any such copy is made, so the other counts as reused even if one of those copies then owns it.

**Mending**
- If several broken owned references lead by the table to one value that had no owner, it may gain them all as owners. Just those that would lie on a loop stay broken.
- An owner that a mend goes on to remove still counts as an owner before the call.
- A bad entry has a mend refused even if the holder of the reference that needs it would be removed. The refusal names the first in the listing's order, and comes before any about stuck references.
- If a value holds the same handle both as droppable and not, only the second can be stuck.
- A mend only rewrites the values whose references it changes, so it doesn't notice a visitor's slip in any other. If a handle that's to stay as it is was passed as a copy, that's only noticed if the links come back in another order or number.
