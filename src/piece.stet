part of arenas

// Values that have been lifted out of an arena. They keep their old handles, but only as names:
// each names a value in the piece or the origin of a socket, so the piece needs nothing from its
// source.
pub type Piece<T: Owned> {
  pub readonly selection: List<Handle>,
  values: Map<Handle, T>,
  keys: Keys,
  // By name. The first socket with a label is named by it, and later ones by "label#2" and so on.
  pub readonly sockets: Map<Text, Socket>,
}

// Stands for all of a piece's references that have one label and lead to one outside value.
pub data Socket { label: Text, origin: Handle, is_required: Bool }

pub fn Piece.size(self) -> Size { @values.size }

// Returns the old handles of the piece's values.
pub fn Piece.handles(self) -> List<Handle> { @values.keys() }

// Returns a value by its old handle, as for a preview.
pub fn Piece.get(self, handle: Handle) -> read T? { try @values.get(handle) }

fn Piece.graph<T: Owned + Copy>(self, visit: pure fn(edit T, edit Links)) -> Graph {
  var graph = Graph()
  for handle, value in @values { graph[handle] = links_of(value, visit) }
  graph
}
