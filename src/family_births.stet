// Searches for those who were born before someone, by way of parents and elders.
part of family

// People who would each have been born after the next, and the last after the first.
data BirthLoop { people: List<Int> }

// Which of a person's parents and elders a search goes on to.
table Ties | has_parents: Bool | has_stated: Bool | has_ranked: Bool {
  descent  | true              | false            | false
  stated   | true              | true             | false
  ages     | false             | true             | true
  all      | true              | true             | true
}

fn Ties.include(self, elder: Elder) -> Bool {
  if elder.source is :line(_) { @has_stated } else { @has_ranked }
}

// Like `birth_order`, for where these ties are known to have no loop. Each change is searched for
// one before anything else relies on it, and no loop is ever kept.
fn Family.eldest_first(self, people: [Int], ties: Ties) -> List<Int> {
  @birth_order(people, ties) catch _ { panic("a loop of births is looked for first") }
}

type Visit = enter(Int) | leave(Int)

// Returns the roots of these people and of all who are known to have been born before them, with
// each one after their parents and elders. Fails with a BirthLoop if there's no such order.
fn Family.birth_order(self, people: [Int], ties: Ties) -> List<Int> {
  claim if succeeds { result.all_distinct(root => root) }

  var order = List<Int>(), is_finished = Map<Int, Bool>()
  var visits: List<Visit> = people.reversed().map(id => Visit.enter(@root(id)))
  while visits.pop() is some(visit) {
    invariant every root, _ in is_finished { 0 <= root < @nodes.size }
    invariant every pending in visits { pending is not :enter(root) or 0 <= root < @nodes.size }
    invariant is_finished.size <= @nodes.size
    decreases (@nodes.size - is_finished.size, visits.size)
    invariant order.all_distinct(root => root)
    invariant every root in order { is_finished.get(root) == true }
    invariant every at, pending in visits {
      if pending is :leave(root) {
        is_finished.get(root) == false and every before in 0..at { visits[before] != pending }
      }
    }

    match visit {
      :leave(root) => {
        is_finished[root] = true
        order.push(root)
      }
      :enter(root) => {
        if is_finished.get(root) is some(finished) {
          if finished { continue }
          fail loop_from(root, visits)
        }

        is_finished[root] = false
        proof pigeonhole_in_range(is_finished.keys(), id => id, 0, @nodes.size)
        visits.push(:leave(root))
        for elder in reverse @nodes[root].elders {
          if ties.include(elder) and (elder.is_strict() or @root(elder.id) != root) {
            visits.push(:enter(@root(elder.id)))
          }
        }

        if ties.has_parents and @parents(root) is some(parents) {
          visits.extend([Visit.enter(parents.wife), Visit.enter(parents.husband)])
        }
      }
    }
  }

  order
}

// Returns the loop that's found when a search meets someone whom it hasn't yet left.
fn loop_from(root: Int, visits: [Visit]) -> BirthLoop {
  entered = visits.filter_map(visit => if visit is :leave(person) { some(person) } else { none })
  start = entered.find(root) else panic("the search has entered this person")
  BirthLoop { people: entered[start..] }
}
