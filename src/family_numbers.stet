// Numbered marriages, as in "Rao's second wife".
part of family

fn Family.add_number(edit self, number: KnownNumber) {
  claim @can_return_to(old self)

  for person in [number.of, number.holder] {
    root = @prepare_change(person)
    @nodes[root].numbers.push(number)
  }

  @join_all(@number_joins(number.of))
}

// Returns the numbers that this person's own spouses have, once for each time that one was given.
fn Family.numbered_spouses(self, id: Int) -> List<KnownNumber> {
  @node(id).numbers.filter(known => @root(known.of) == @root(id))
}

// Returns the numbers that this person has among other people's spouses, once each.
fn Family.numbers_held(self, id: Int) -> List<SpouseNumber> {
  var held = List<SpouseNumber>()
  for known in @node(id).numbers {
    if @root(known.holder) == @root(id) {
      held.push_unique(SpouseNumber { of: @root(known.of), number: known.number })
    }
  }

  held
}

// Returns the joins that leave this person with one spouse for each number.
fn Family.number_joins(self, id: Int) -> List<Join> {
  // There's nothing to join only if no two of their spouses have one number.
  claim if result.is_empty() {
    every one in @numbered_spouses(id) {
      every other in @numbered_spouses(id) {
        if one.number == other.number { @root(one.holder) == @root(other.holder) }
      }
    }
  }

  var joins = List<Join>(), earliest = Map<Ordinal, KnownNumber>()
  numbered = @numbered_spouses(id)
  for at, known in numbered {
    invariant if joins.is_empty() {
      every done in numbered[..at] {
        earliest.get(done.number) is some(kept) and @root(kept.holder) == @root(done.holder)
      }
    }

    first = earliest.get_or_insert(known.number, known)
    if @root(first.holder) != @root(known.holder) {
      joins.push(Join { a: first.holder, b: known.holder, of: id, role: :numbered(first) })
    }
  }

  joins
}

// Looks for one of this person's marriages that has two numbers in the same partner's count, or a
// later number than that partner's only marriage can have.
fn Family.misnumbered_marriage(self, root: Int) -> Conflict? {
  var earliest = Map<(Int, Int), KnownNumber>()
  for known in @nodes[root].numbers {
    first = earliest.get_or_insert((@root(known.of), @root(known.holder)), known)
    if first.number != known.number {
      both = "both the {first.step.wording()} and {@number_label(known)}"
      return Conflict { reason: "{@label(known.holder)} would be {both}" }
    }

    if known.number != :first and not @may_remarry(known.of) {
      held = "{@label(known.holder)} would be {@number_label(known)}"
      return Conflict { reason: "{held}, who isn't marked as remarried" }
    }
  }

  none
}

// Takes the roots of this person's spouses, and returns their positions in the order to write them.
fn Family.order_of_marriages(self, id: Int, spouses: [Int]) -> List<Int> {
  held = Set.of(@numbered_spouses(id).map(known => (@root(known.holder), known.number))).keys()
  if Set.of(held.map(pair => pair.1)).size < held.size { panic("one number is one spouse") }
  numbers = Map.of_pairs(held)
  marriage_order.by_number(spouses.map(spouse => numbers.get(spouse)))
}
