// Finds a marriage to an ancestor, without searching the whole family after each change.
part of family

// A new one is on a line of descent through someone who changed. So the ancestor is in `earlier`,
// which has those people and all their ancestors, and the spouse is one of them or a descendant.
fn Family.marriage_to_ancestor(self, changed: [Int], earlier: [Int]) -> Conflict? {
  remarried = Set.of(earlier.filter(root => @may_have_married_descendant(root)))
  if remarried.is_empty() { return none }

  // A change low in the tree is quickest to search down from. One high in it has few ancestors, so
  // it's quicker to search up from their spouses.
  suspects = @with_descendants(changed, limit: 2 * earlier.size)
    else @spouses_descended_from(changed, remarried.keys())
  for suspect in suspects {
    if not @nodes[suspect].spouses.any(spouse => remarried.has(@root(spouse))) { continue }
    spouses = @spouses_of([suspect])
    ancestor =
      @eldest_first([suspect], :descent).first_where(root => spouses.has(root)) else continue
    return Conflict {
      reason: "{@label(suspect)} would be married to an ancestor, {@label(ancestor)}",
    }
  }

  none
}

// That takes a spouse who has parents. It also takes a second spouse, since an only one is a parent
// of all this person's children, and so would be their own ancestor.
fn Family.may_have_married_descendant(self, root: Int) -> Bool {
  spouses = @nodes[root].spouses
  spouses.size > 1
    and spouses.any(spouse => @root(spouse) != @root(spouses[0]))
    and spouses.any(spouse => @node(spouse).parents is not none)
}

// Returns these roots and those of their descendants, or none if there are more than the limit.
fn Family.with_descendants(self, roots: [Int], limit: Int) -> List<Int>? {
  require roots.size <= limit

  var found: List<Int> = copy roots, seen = Set.of(roots), done = 0
  while done < found.size {
    decreases limit - done

    for child in @nodes[found[done]].children {
      if seen.add(@root(child)) { found.push(@root(child)) }
      if found.size > limit { return none }
    }

    done += 1
  }

  found
}

// Returns those spouses of the married people who are among these roots, or descend from one.
fn Family.spouses_descended_from(self, roots: [Int], married: [Int]) -> List<Int> {
  spouses = @spouses_of(married)
  var descended = Set.of(roots)
  for root in @eldest_first(spouses, :descent) {
    parents = @parents(root) else continue
    if descended.has(parents.husband) or descended.has(parents.wife) { descended.add(root) }
  }

  spouses.filter(spouse => descended.has(spouse))
}

// Returns each root once. The node of someone who may remarry can name one spouse many times.
fn Family.spouses_of(self, roots: [Int]) -> List<Int> {
  Set.of(roots.flat_map(root => @nodes[root].spouses.map(spouse => @root(spouse)))).keys()
}
