// Undoes changes to the family, so that trying something out leaves no trace. Each node is copied
// to a log before it's changed, and rolling back restores the copies.
part of family

data Checkpoint { node_count: Int, log_size: Int, nodes: ProofOnly<List<Node>> }

fn Family.checkpoint(self) -> Checkpoint {
  Checkpoint { node_count: @nodes.size, log_size: @undo_log.size, nodes: proof_only(@nodes) }
}

// While a reading is being followed, every change to a node has to come after this, so that it's
// checked and can be rolled back. Returns the root to change.
fn Family.prepare_change(edit self, id: Int) -> Int {
  claim @nodes == old @nodes
    and 0 <= result < @nodes.size
    and @undo_log == old @undo_log + [(result, @nodes[result])]
  claim every from in 0..=(old @undo_log).size {
    every other in 0..@nodes.size {
      saved(@undo_log, from, other)
        == (saved(old @undo_log, from, other)
          else if other == result { some(@nodes[other]) } else { none })
    }
  } by {
    saved_after_push(old @undo_log, (result, @nodes[result]), from, other)
  }

  root = @root(id)
  @undo_log.push((root, @nodes[root]))
  root
}

fn Family.changed_since(self, log_size: Int) -> List<Int> {
  Set.of(@undo_log[log_size..].map(change => @root(change.0))).keys()
}

fn Family.roll_back(edit self, to: Checkpoint) {
  proved require 0 <= to.log_size <= @undo_log.size
  proved require to.nodes.size == to.node_count <= @nodes.size and has_no_endless_path(to.nodes)
  proved require every id, node in to.nodes {
    node == (saved(@undo_log, to.log_size, id) else @nodes[id])
  }

  claim @nodes == to.nodes and @undo_log == (old @undo_log)[..to.log_size]

  changes = @undo_log.split_off(to.log_size)
  for at, change in reverse changes {
    invariant every id, node in @nodes {
      node == (saved(old @undo_log, to.log_size + at, id) else (old @nodes)[id])
    }

    @nodes[change.0] = change.1
  }

  @nodes.truncate(to.node_count)
}

// Returns true if rolling back to any checkpoint of the earlier family would undo all that has been
// done since.
spec fn Family.can_return_to(self, earlier: Family) -> Bool {
  earlier.undo_log.is_prefix_of(@undo_log)
    and earlier.nodes.size <= @nodes.size
    and every from in 0..=earlier.undo_log.size {
      every id in 0..earlier.nodes.size {
        (saved(@undo_log, from, id) else @nodes[id])
          == (saved(earlier.undo_log, from, id) else earlier.nodes[id])
      }
    }
}

// Returns the first copy of a node that's in the log, from this position on.
spec fn saved(log: [(Int, Node)], from: Int, id: Int) -> Node? {
  opaque

  decreases log.size - from

  if not (0 <= from < log.size) { return none }
  if log[from].0 == id { log[from].1 } else { saved(log, from + 1, id) }
}

proof fn saved_after_push(log: [(Int, Node)], change: (Int, Node), from: Int, id: Int) {
  require 0 <= from <= log.size
  decreases log.size - from
  claim saved(log + [change], from, id)
    == (saved(log, from, id) else if change.0 == id { some(change.1) } else { none })

  if from < log.size { saved_after_push(log, change, from + 1, id) }
}
