# Reviews

## 2027-01-09, after keeping sharing was added
**No bug found.** Everything was tried from a separate project that adds the package.

### What was tried
- 50,000 random editing sessions of 40 steps: inserts, links of every role, loops, keys that move, undo, moves, deletes, and pastes of old clipboards with either choice. No reference was left broken, and no paste changed an existing value. A move kept every name, key and link, unless a part had a second owner (4 below). Saving and loading kept the order, keys and links.
- Odd keys and labels: empty, NUL, quotes, emoji, and text that looks like a handle or a socket's name.
- Pieces as JSON and bytes: empty, cut short at every length, with one handle spelled two ways, of optional values, and one inside another. The damaged ones were refused, and the rest read back.
- Twelve shapes of piece at 50,000 and 400,000 values or links, such as one huge value, one label for every socket, a long shared chain, keys that have all moved, and a visitor that reorders. Each was cut, written, read, planted with either choice and mended. No call took over 3 s, and none was quadratic.
- `stet release` of README.md's first three examples.
- Each sentence of "What's proved", against its claims. The claims of `broken_references` are proved for an arena of Ints, since proved.stet doesn't call it. They did catch a slip that left out optional references.

### For the owner to decide
Each of these follows a ticket, README.md or NOTES.md, but could hurt a user. All were seen.
1. **Should a selected value with a key be reused?** Give a pump the key "P1" and a label that it owns. Duplicating it adds nothing. Cut it, and plant it in a document that has another "P1": that succeeds with "0 added, 1 reused", and now neither document has the pump or its label. Only the piece does.
2. **Should a visitor be allowed to merge handles that carry data?** A value has a `Map<Handle, Int>` of weights, 3 for p and 7 for q, and its visitor rebuilds the map. Remove p, and mend with a table from p to q. The weights are now just 7 for q, and the report says "0 removed, 1 redirected, 0 dropped".
3. **Rules 10 and 16 of NOTES.md disagree. Which wins?** A wire shares a fill with the key "k" and a symbol with a key, and ends on the symbol's keyless port. Lift the wire, move "k" from the fill to the port, and plant in place with either choice. The new wire's fill and its end are now both the port. Rule 10 calls for that, but rule 16 says that two values of a piece never become one.
4. **Should a move be able to remove a second owner?** A and B both own a part, and can't drop it. Cut A, plant it in place, and mend with the table, allowing removal. B is removed, as the report says, because the new part already has an owner.
5. **Should a key on a value that isn't needed stop a style from being kept?** A pump shares a keyless style, which shares a base with the key "accent". Lift the pump, move "accent" to the style, and plant in place, keeping sharing. The pump gets a copy of the style, whose base is the old style. If the style were kept, no added value would refer to the base, so only the table would merge them. This bears on the open question in NOTES.md.
6. **Should a mend make a value own itself?** Remove a group's child, and mend with a table from the child to the group. The group is now its own child, so a program that walks its children never ends.
7. **Should keeping sharing survive saving and loading?** Lift a pump, save the document and load it into a new arena. Planting the pump there with the choice copies its style, since loading gave everything new handles.

Two more gaps were settled in an earlier ticket, and are still as README.md says. A handle that the visitor skips is pasted still pointing into the source. A visitor that replaces nothing and reverses its list is accepted when two ends trade places, and each end then has the other's data.
