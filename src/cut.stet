part of arenas

pub data Cut<T: Owned> {
  piece: Piece<T>,
  // The selection and all that it owned.
  removed: Set<Handle>,
  // Every handle to a removed value that's left in the arena, in no particular order. They're left
  // as they were, and find nothing.
  broken: List<Reference>,
}

// Lifts the selection, and removes it and all that it owns, or fails and changes nothing. What it
// only shares is in the piece, and stays in the arena too. This visits every value in the arena.
pub fn Arena.cut<T: Owned + Copy>(
  edit self,
  selection: [Handle],
  visit: pure fn(edit T, edit Links),
) -> Cut<T> fails LiftError {
  claim if succeeds { result.piece.is_lifted_from(old self, selection, visit) }
  claim if succeeds { result.piece.has_nothing_spare(old self, selection, visit) }
  claim if fails LiftError(error) {
    identical(self, old self) and @justifies(error, selection, visit)
  }

  // What's removed is the least that has the selection and all that it owns.
  claim if succeeds { (old self).covers(result.removed, selection, visit) }
  claim if succeeds {
    every other: Set<Handle> {
      if (old self).covers(other, selection, visit) {
        every handle in result.removed { other.has(handle) }
      }
    }
  }

  // No value is lost: it's either in the piece, or still here with the same contents and key.
  claim if succeeds {
    every handle in result.removed {
      @has_expired(handle) and identical(result.piece.get(handle), (old self).get(handle))
    }
  }

  claim if succeeds {
    every handle: Handle { result.removed.has(handle) or @agrees_on(handle, old self) }
  }

  // A key is freed if its value was removed, and otherwise finds what it found before.
  claim if succeeds {
    every key: Text {
      if (old self).find(key) is some(holder) and result.removed.has(holder) {
        @find(key) is none
      } else {
        @find(key) == (old self).find(key)
      }
    }
  }

  // No link is left dangling without a report, and every report is true.
  claim if succeeds {
    every holder, value in @values {
      every link in links_of(value, visit) {
        if (old self).has(link.target) and not @has(link.target) {
          result.broken.has(link.held_by(holder))
        }
      }
    }
  }

  claim if succeeds {
    every reference in result.broken {
      result.removed.has(reference.target) and @holds(reference, visit)
    }
  }

  graph = @gather(selection, visit)
  piece = @piece_of(selection, graph)

  // Left until the end, this is only proved for some value types.
  prove piece.is_lifted_from(self, selection, visit)
  removed = Set.of(reach(graph, selection, link => link.target_if(link.role is :owned)))
  prove every other: Set<Handle> {
    if @covers(other, selection, visit) {
      every handle in removed { other.has(handle) }
    }
  } by {
    spec same = SpecSet.of(other.keys())
    prove every handle: Handle { same.has(handle) == other.has(handle) }
    prove every holder, links in graph {
      every link in links {
        if same.has(holder) and link.role is :owned { same.has(link.target) }
      }
    }
  }

  @remove_all(removed)
  broken = @references_to(removed, visit)
  Cut { piece, removed, broken }
}

fn Arena.references_to<T: Owned + Copy>(
  self,
  targets: Set<Handle>,
  visit: pure fn(edit T, edit Links),
) -> List<Reference> {
  claim every holder, value in @values {
    every link in links_of(value, visit) {
      if targets.has(link.target) { result.has(link.held_by(holder)) }
    }
  }

  claim every reference in result { targets.has(reference.target) and @holds(reference, visit) }

  var references = List<Reference>()
  for holder, value in @values {
    for link in links_of(value, visit) {
      if targets.has(link.target) { references.push(link.held_by(holder)) }
    }
  }

  references
}

// Whether these handles include the selection, and all that any of them owns.
spec fn Arena.covers<T: Owned + Copy>(
  self,
  handles: Set<Handle>,
  selection: [Handle],
  visit: pure fn(edit T, edit Links),
) -> Bool {
  selection.all(handle => handles.has(handle)) and every holder in handles {
    if @has(holder) {
      every link in links_of(@values[holder], visit) {
        if link.role is :owned { handles.has(link.target) }
      }
    }
  }
}
