// The links of an arena's or a piece's values, for the work that needs nothing else of them.
part of arenas

type Graph = Map<Handle, List<Link>>
