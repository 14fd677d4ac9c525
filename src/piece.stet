part of arenas

// Values that have been lifted out of an arena. They keep their old handles, but only as names:
// each names a value in the piece or the origin of a socket, so the piece needs nothing from its
// source.
pub type Piece<T: Owned> {
  pub readonly selection: List<Handle>,
  values: Map<Handle, T>,
  keys: Keys,
  // By name. The first socket with a label is named by it, and later ones by "label#2" and so on.
  pub readonly sockets: Map<Text, Socket>,
} where are_distinct(sockets), "must not have two sockets with the same label and origin"
  claim @selection.all(handle => @values.has(handle)), "must have every selected value"
  claim @keys.by_handle.all((handle, _) => @values.has(handle)), "must have a value for every key"
  claim @sockets.all((_, socket) => not @values.has(socket.origin)),
    "must not have a socket for one of its own values"

// A piece that's read is checked against the rules above. The handles in its values are checked
// when it's planted, as that takes the visitor.
pub Piece<T: Json + Owned> is Json
pub Piece<T: Bytes<For> + Owned> is Bytes

pub fn Piece.size(self) -> Size { @values.size }

// Returns the old handles of the piece's values.
pub fn Piece.handles(self) -> List<Handle> { @values.keys() }

// Returns a value by its old handle, as for a preview.
pub fn Piece.get(self, handle: Handle) -> read T? { try @values.get(handle) }

// Whether each link leads to another of the piece's values, or to a socket that serves it.
internal spec fn Piece.is_whole<T: Owned + Copy>(self, visit: pure fn(edit T, edit Links)) -> Bool {
  every _, value in @values {
    every link in links_of(value, visit) {
      @values.has(link.target) or any _, socket in @sockets { socket.serves(link) }
    }
  }
}
