// The things that can't happen in a family.
part of family

fn Family.obstacle_to(self, join: Join) -> Conflict? {
  if @is_listed(join.a) and @is_listed(join.b) { return @two_people(join) }
  if @have_opposite_sexes(join.a, join.b) { return @both_sexes(min(join.a, join.b)) }
  if @were_called_siblings(join.a, join.b) { return @own_sibling(join.a) }
  none
}

fn Family.have_opposite_sexes(self, a: Int, b: Int) -> Bool {
  @sex(a) is some(one) and @sex(b) is some(other) and one != other
}

fn Family.were_called_siblings(self, a: Int, b: Int) -> Bool {
  @node(b).siblings.any(sibling => @root(sibling) == @root(a))
}

fn Family.two_people(self, join: Join) -> Conflict {
  both = "both {@label(join.a)} and {@label(join.b)}"
  reason = match join.role {
    :oneself => "one person would be {both}"
    :father => "the father of {@label(join.of)} would be {both}"
    :mother => "the mother of {@label(join.of)} would be {both}"
    :spouse => "{@label(join.of)}, who isn't marked as remarried, would be married to {both}"
    :numbered(known) => "{@number_label(known)} would be {@both_holders(join.a, join.b)}"
  }

  Conflict { reason }
}

fn Family.both_sexes(self, id: Int) -> Conflict {
  Conflict {
    reason: "{@label(id)} would be both a man and a woman",
    blames_listed_sex: @is_listed(id),
  }
}

fn Family.own_sibling(self, id: Int) -> Conflict {
  Conflict { reason: "{@label(id)} would be their own brother or sister" }
}

// Looks for a loop of births, or a forbidden or misnumbered marriage. Any new one involves someone
// who changed, though they may only be on the line of descent between the two who married.
fn Family.impossibility(self, changed: [Int]) -> Conflict? {
  earlier = @birth_order(changed, :stated) catch loop_found { return @explain_loop(loop_found) }

  for root in changed {
    if @forbidden_marriage(root) is some(conflict) { return conflict }
    for child in @nodes[root].children {
      if @forbidden_marriage(child) is some(conflict) { return conflict }
    }
  }

  for root in changed {
    if @misnumbered_marriage(root) is some(conflict) { return conflict }
  }

  @marriage_to_ancestor(changed, earlier)
}

fn Family.explain_loop(self, found: BirthLoop) -> Conflict {
  _ = @birth_order(found.people[..1], :descent) catch of_ancestors {
    return Conflict { reason: "{@label(of_ancestors.people[0])} would be their own ancestor" }
  }

  Conflict { reason: "{@label(found.people[0])} would be older than themselves" }
}

fn Family.forbidden_marriage(self, id: Int) -> Conflict? {
  parents = try @parents(id)
  for spouse in @node(id).spouses {
    if @root(spouse) == parents.husband or @root(spouse) == parents.wife {
      return Conflict { reason: "{@label(id)} would be married to a parent, {@label(spouse)}" }
    }

    if @parents(spouse) is some(in_laws)
        and (in_laws.husband == parents.husband or in_laws.wife == parents.wife) {
      return Conflict {
        reason: "{@label(id)} and {@label(spouse)} would be married, and share a parent",
      }
    }
  }

  none
}
