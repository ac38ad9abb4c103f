// The terms of the claims that trying something out leaves no trace in the family.
part of family

// Returns true if the two know just the same of everyone.
pub spec fn Family.is_same_as(self, other: Family) -> Bool {
  @nodes == other.nodes and @undo_log == other.undo_log
}

// Returns true if this family has no placeholder that the other lacks.
pub spec fn Family.has_people_of(self, other: Family) -> Bool { @nodes.size == other.nodes.size }

// Returns true if no placeholder has been added since the earlier family, and no sex forgotten.
spec fn Family.has_only_narrowed(self, earlier: Family) -> Bool {
  @has_people_of(earlier) and @unknown_sexes() <= earlier.unknown_sexes()
}

// Returns true if the two have the same people, joins and links, and differ at most in sexes.
pub spec fn Family.has_links_of(self, other: Family) -> Bool {
  @nodes.size == other.nodes.size
    and every id, node in @nodes { node == Node { ..other.nodes[id], sex: node.sex } }
}

// Returns true if rolling back to any checkpoint of the earlier family would undo all that has been
// done since.
spec fn Family.can_return_to(self, earlier: Family) -> Bool {
  earlier.undo_log.is_prefix_of(@undo_log)
    and earlier.nodes.size <= @nodes.size
    and every from in 0..=earlier.undo_log.size {
      every id in 0..earlier.nodes.size {
        (saved(@undo_log, from, id) else @nodes[id])
          == (saved(earlier.undo_log, from, id) else earlier.nodes[id])
      }
    }
}

// Returns the first copy of a node that's in the log, from this position on.
spec fn saved(log: [(Int, Node)], from: Int, id: Int) -> Node? {
  opaque

  decreases log.size - from

  if not (0 <= from < log.size) { return none }
  if log[from].0 == id { log[from].1 } else { saved(log, from + 1, id) }
}

proof fn saved_after_push(log: [(Int, Node)], change: (Int, Node), from: Int, id: Int) {
  require 0 <= from <= log.size
  decreases log.size - from
  claim saved(log + [change], from, id)
    == (saved(log, from, id) else if change.0 == id { some(change.1) } else { none })

  if from < log.size { saved_after_push(log, change, from + 1, id) }
}
