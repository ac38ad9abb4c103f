// The things that can't happen in a family.
part of family

fn Family.obstacle_to(self, join: Join) -> Conflict? {
  if @is_listed(join.a) and @is_listed(join.b) { return @two_people(join) }
  if @have_opposite_sexes(join.a, join.b) { return @both_sexes(min(join.a, join.b)) }
  if @were_called_siblings(join.a, join.b) { return @own_sibling(join.a) }
  none
}

fn Family.have_opposite_sexes(self, a: Int, b: Int) -> Bool {
  @sex(a) is some(one) and @sex(b) is some(other) and one != other
}

fn Family.were_called_siblings(self, a: Int, b: Int) -> Bool {
  @node(b).siblings.any(sibling => @root(sibling) == @root(a))
}

fn Family.two_people(self, join: Join) -> Conflict {
  both = "both {@label(join.a)} and {@label(join.b)}"
  reason = match join.role {
    :oneself => "one person would be {both}"
    :father => "the father of {@label(join.of)} would be {both}"
    :mother => "the mother of {@label(join.of)} would be {both}"
    :spouse => "{@label(join.of)}, who isn't marked as remarried, would be married to {both}"
    :numbered(known) => "{@number_label(known)} would be {@both_holders(join.a, join.b)}"
  }

  Conflict { reason }
}

fn Family.both_sexes(self, id: Int) -> Conflict {
  Conflict {
    reason: "{@label(id)} would be both a man and a woman",
    blames_listed_sex: @is_listed(id),
  }
}

fn Family.own_sibling(self, id: Int) -> Conflict {
  Conflict { reason: "{@label(id)} would be their own brother or sister" }
}

// Looks for a loop of births, or a forbidden or misnumbered marriage. Any new one involves someone
// who changed, though they may only be on the line of descent between the two who married.
fn Family.impossibility(self, changed: [Int]) -> Conflict? {
  earlier = @birth_order(changed, :stated) catch loop_found { return @explain_loop(loop_found) }

  for root in changed {
    if @forbidden_marriage(root) is some(conflict) { return conflict }
    for child in @nodes[root].children {
      if @forbidden_marriage(child) is some(conflict) { return conflict }
    }
  }

  for root in changed {
    if @misnumbered_marriage(root) is some(conflict) { return conflict }
  }

  @marriage_to_ancestor(changed, earlier)
}

fn Family.explain_loop(self, found: BirthLoop) -> Conflict {
  _ = @birth_order(found.people[..1], :descent) catch of_ancestors {
    return Conflict { reason: "{@label(of_ancestors.people[0])} would be their own ancestor" }
  }

  Conflict { reason: "{@label(found.people[0])} would be older than themselves" }
}

fn Family.forbidden_marriage(self, id: Int) -> Conflict? {
  parents = try @parents(id)
  for spouse in @node(id).spouses {
    if @root(spouse) == parents.husband or @root(spouse) == parents.wife {
      return Conflict { reason: "{@label(id)} would be married to a parent, {@label(spouse)}" }
    }

    if @parents(spouse) is some(in_laws)
        and (in_laws.husband == parents.husband or in_laws.wife == parents.wife) {
      return Conflict {
        reason: "{@label(id)} and {@label(spouse)} would be married, and share a parent",
      }
    }
  }

  none
}

// People who would each have been born after the next, and the last after the first.
data BirthLoop { people: List<Int> }

// Which of a person's parents and elders a search goes on to.
table Ties | has_parents: Bool | has_stated: Bool | has_ranked: Bool {
  descent  | true              | false            | false
  stated   | true              | true             | false
  ages     | false             | true             | true
  all      | true              | true             | true
}

fn Ties.include(self, elder: Elder) -> Bool {
  if elder.source is :line(_) { @has_stated } else { @has_ranked }
}

type Visit = enter(Int) | leave(Int)

// Returns the roots of these people and of all who are known to have been born before them, with
// each one after their parents and elders.
fn Family.birth_order(self, people: [Int], ties: Ties) -> List<Int> {
  claim if succeeds { result.all_distinct(root => root) }

  var order = List<Int>(), is_finished = Map<Int, Bool>()
  var visits: List<Visit> = people.reversed().map(id => Visit.enter(@root(id)))
  while visits.pop() is some(visit) {
    invariant every root, _ in is_finished { 0 <= root < @nodes.size }
    invariant every pending in visits { pending is not :enter(root) or 0 <= root < @nodes.size }
    invariant is_finished.size <= @nodes.size
    decreases (@nodes.size - is_finished.size, visits.size)
    invariant order.all_distinct(root => root)
    invariant every root in order { is_finished.get(root) == true }
    invariant every at, pending in visits {
      if pending is :leave(root) {
        is_finished.get(root) == false and every before in 0..at { visits[before] != pending }
      }
    }

    match visit {
      :leave(root) => {
        is_finished[root] = true
        order.push(root)
      }
      :enter(root) => {
        if is_finished.get(root) is some(finished) {
          if finished { continue }
          fail loop_from(root, visits)
        }

        is_finished[root] = false
        proof pigeonhole_in_range(is_finished.keys(), id => id, 0, @nodes.size)
        visits.push(:leave(root))
        for elder in reverse @nodes[root].elders {
          if ties.include(elder) and (elder.is_strict() or @root(elder.id) != root) {
            visits.push(:enter(@root(elder.id)))
          }
        }

        if ties.has_parents and @parents(root) is some(parents) {
          visits.extend([Visit.enter(parents.wife), Visit.enter(parents.husband)])
        }
      }
    }
  }

  order
}

// Returns the loop that's found when a search meets someone whom it hasn't yet left.
fn loop_from(root: Int, visits: [Visit]) -> BirthLoop {
  entered = visits.filter_map(visit => if visit is :leave(person) { some(person) } else { none })
  start = entered.find(root) else panic("the search has entered this person")
  BirthLoop { people: entered[start..] }
}
