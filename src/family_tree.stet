// Turns what's known about the family into person and marriage records.
part of family

pub fn Family.tree(self) -> Tree {
  claim terminates
  claim tree.has_each_entry_once(result, @entries)

  everyone = @everyone()
  born = @eldest_first(everyone, :all)
  shown = everyone.filter(root => @is_needed(root))
  positions = positions_in(shown)
  for id in 0..@entries.size {
    if positions.get(@root(id)) != id { panic("two listed people are never joined") }
  }

  var birth_positions = List.filled(shown.size, 0)
  for at, root in born {
    if positions.get(root) is some(position) { birth_positions[position] = at }
  }

  couples = @children_by_couple(everyone, born)
  marriages = marriages_of(couples, positions)
  facts = shown.map(root => PersonFacts { sex: @sex(root), label: @label(root) })
  Tree.new(@entries, facts, marriages, @wives_turns(couples.keys()), birth_positions)
}

// Says when each marriage comes in its wife's record. That's its own position, unless her numbers
// make it change places with another of hers.
fn Family.wives_turns(self, couples: [Couple]) -> List<Int> {
  var turns = List.filled_by(couples.size, at => at), by_wife = Map<Int, List<Int>>()
  for at, couple in couples {
    if not @nodes[couple.wife].numbers.is_empty() {
      by_wife.get_or_insert(couple.wife, []).push(at)
    }
  }

  for wife, own in by_wife {
    for turn, at in @order_of_marriages(wife, own.map(each => couples[each].husband)) {
      turns[own[at]] = own[turn]
    }
  }

  turns
}

fn positions_in(people: [Int]) -> Map<Int, Int> {
  claim every root, position in result { 0 <= position < people.size and people[position] == root }

  var positions = Map<Int, Int>()
  for position, root in people { positions[root] = position }
  positions
}

fn marriages_of(couples: Map<Couple, List<Int>>, positions: Map<Int, Int>) -> List<Marriage> {
  couples.map((couple, children) => Marriage {
    husband: positions.get(couple.husband),
    wife: positions.get(couple.wife),
    children: children.map(child => positions.get(child) else panic("every child is shown")),
  })
}

// Everyone has two parents, but one that no description mentions is only needed to connect brothers
// and sisters who'd otherwise have none.
fn Family.is_needed(self, root: Int) -> Bool {
  node = @nodes[root]
  node.is_mentioned or not node.spouses.any(spouse => @node(spouse).is_mentioned)
}

// Returns every marriage, with its children in the order that `born` has them. A man's marriages
// are together, in the order of their numbers.
fn Family.children_by_couple(self, everyone: [Int], born: [Int]) -> Map<Couple, List<Int>> {
  proved require born.all_distinct(root => root)
  claim every _, children in result { children.all_distinct(child => child) }
  claim every one, children in result {
    every other, others in result {
      one == other or every child in children { not others.has(child) }
    }
  }

  var couples = Map<Couple, List<Int>>()
  for husband in everyone {
    if @sex(husband) != :male { continue }
    wives = @spouses_of([husband])
    for at in @order_of_marriages(husband, wives) {
      couples[Couple { husband, wife: wives[at] }] = []
    }
  }

  for at, child in born {
    invariant every _, children in couples {
      every earlier in children { born[..at].has(earlier) }
    }

    invariant every _, children in couples { children.all_distinct(each => each) }
    invariant every one, children in couples {
      every other, others in couples {
        one == other or every each in children { not others.has(each) }
      }
    }

    parents = @parents(child) else continue
    edit children = couples.get(parents) else panic("a child's parents are married")
    children.push(child)
  }

  couples
}
