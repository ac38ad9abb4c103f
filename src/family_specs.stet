// The terms in which claims say how far a family has changed.
part of family

spec fn Family.people_count(self) -> Int { @nodes.count(node => node.joined_to is none) }

pub spec fn Family.unknown_sexes(self) -> Int { @nodes.count(node => node.sex is none) }

// Returns true if the two know just the same of everyone.
pub spec fn Family.is_same_as(self, other: Family) -> Bool {
  @nodes == other.nodes and @undo_log == other.undo_log
}

// Returns true if this family has no placeholder that the other lacks.
pub spec fn Family.has_people_of(self, other: Family) -> Bool { @nodes.size == other.nodes.size }

// Returns true if no placeholder has been added since the earlier family, and no sex forgotten.
spec fn Family.has_only_narrowed(self, earlier: Family) -> Bool {
  @has_people_of(earlier) and @unknown_sexes() <= earlier.unknown_sexes()
}

// Returns true if the two have the same people, joins and links, and differ at most in sexes.
pub spec fn Family.has_links_of(self, other: Family) -> Bool {
  @nodes.size == other.nodes.size
    and every id, node in @nodes { node == Node { ..other.nodes[id], sex: node.sex } }
}
