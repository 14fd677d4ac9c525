# Notes

## Open questions
SPEC.md is a short brief. These are the readings that were chosen where it could mean two things.
- **Where does a key come from?** The arena keeps it beside the value, and no two values in an arena have the same one. So a match is never ambiguous, and two values of a piece are never merged.
- **Is a value reused if its key matches, but a planted value owns it?** No. The copy gets a value of its own, without the key, since otherwise cutting the copy would take a part of the original.
- **Is a required socket still required if only a reused value refers to it?** Yes, as SPEC.md makes no exception. What a piece needs doesn't depend on where it's planted.

## Rules that always hold
1. What I paste has the same sharing and loops as what I copied, apart from the shared values that were already there.
2. Nothing that I paste points into the document that it came from, or at nothing.
3. If I leave a required socket unconnected, the paste is refused. A refused call changes nothing.
4. Pasting never changes what was already in my document, and uses the shared values that it already has.
5. Cutting removes my selection and what it owns, and nothing else.
6. Cutting tells me of every reference that's left to what it removed.
7. A handle never finds the wrong value: not after its own is removed, and not in another arena.
