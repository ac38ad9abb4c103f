// Questions about the family, which add nothing to it.
part of family

// The ranks and the marriages' numbers in a reading, with who holds each.
data Holders { ranks: List<KnownRank> = [], numbers: List<KnownNumber> = [] }

// Returns none unless what's known already makes the reading true, whoever is joined later.
fn Family.already_shown(self, subject: Int, reading: Reading) -> Holders? {
  path = try @path_to(subject, reading)
  line = @entries[subject].line.number
  var shown = Holders {}
  for at, step in reading.meaning.steps {
    (of, holder) = (path[at], path[at + 1])
    if step.rank is some(rank) { shown.ranks.push(KnownRank { holder, of, step, rank, line }) }
    if step.number is some(number) {
      shown.numbers.push(KnownNumber { holder, of, step, number, line })
    }
  }

  shown
}

// Returns the anchor and the person whom each step is known to lead to. It keeps one path to each
// person, so it may miss a seniority that only another path has. That's harmless, since the reading
// is then treated as news.
fn Family.path_to(self, subject: Int, reading: Reading) -> List<Int>? {
  var paths: List<List<Int>> = [[@root(reading.anchor)]]
  for index, step in reading.meaning.steps {
    is_last = index == reading.meaning.steps.size - 1
    var longer = Map<Int, List<Int>>()
    for path in paths {
      var relatives = @relatives(path[index], step)
      if is_last { relatives.retain(next => next == @root(subject)) }
      if step.rank is some(rank) {
        holder = @known_holder(path[index], step, rank, relatives) else continue
        relatives = [holder]
      }

      for next in relatives {
        if longer.has(next) { continue }
        extended = path + [next]
        if @has_seniorities(extended, reading.meaning) { longer[next] = extended }
      }
    }

    paths = longer.values()
  }

  paths.pop()
}

// Checks the seniorities that the path's last person completes.
fn Family.has_seniorities(self, path: [Int], meaning: kinship.Meaning) -> Bool {
  meaning.seniorities.all(pair => {
    max(pair.elder, pair.younger) != path.size - 1
      or @is_older(path[pair.elder], path[pair.younger])
  })
}

fn Family.is_older(self, elder: Int, younger: Int) -> Bool {
  earlier = @eldest_first([younger], :all)
  if @root(elder) == @root(younger) or not earlier.has(@root(elder)) { return false }
  if not @has_ranks or @are_known_to_differ(elder, younger) { return true }

  // Ranks may leave open that the two are one person, unless someone on the way between them isn't.
  var surely_older = Set<Int>()
  for root in reverse earlier {
    if @parents(root) is some(parents) { surely_older.extend([parents.husband, parents.wife]) }
    for tie in @nodes[root].elders {
      if surely_older.has(root) or tie.is_strict() or @are_known_to_differ(tie.id, root) {
        surely_older.add(@root(tie.id))
      }
    }
  }

  surely_older.has(@root(elder))
}

// Returns true if nothing links this person to anyone.
pub fn Family.is_alone(self, id: Int) -> Bool {
  @node(id).parents is none and @node(id).spouses.is_empty()
}

// That one person was born before another, as a line of the list says.
pub data KnownSeniority { elder: Int, younger: Int, line: Int }

pub fn Family.seniorities(self) -> List<KnownSeniority> {
  var found = List<KnownSeniority>()
  for younger in @everyone() {
    for elder in @nodes[younger].elders {
      :line(line) = elder.source else continue
      found.push(KnownSeniority { elder: @root(elder.id), younger, line })
    }
  }

  found
}

// Returns the roots of the people whom this step is known to lead to, apart from any rank.
fn Family.relatives(self, from: Int, step: Step) -> List<Int> {
  if not @is_known_to_be(from, step.from) { return [] }
  candidates: List<Int> = match step.move {
    :same => [from]
    :parent => if @parents(from) is some(parents) { [parents.husband, parents.wife] } else { [] }
    :spouse => @known_spouses(from, step.number)
    :child => @node(from).children
    :sibling => @known_siblings(from)
  }

  candidates.filter(id => @is_known_to_be(id, step.to)).map(id => @root(id))
}

fn Family.is_known_to_be(self, id: Int, sex: Sex?) -> Bool { sex is none or @sex(id) == sex }

// Someone who married once has only a first spouse.
fn Family.known_spouses(self, id: Int, number: Ordinal?) -> List<Int> {
  if number is none or (number == :first and not @may_remarry(id)) { return @node(id).spouses }
  @numbered_spouses(id).filter(known => known.step.number == number).map(known => known.holder)
}

// Leaves out any child of the same parents who could yet turn out to be this very person.
fn Family.known_siblings(self, id: Int) -> List<Int> {
  parents = @parents(id) else return []
  children = @node(parents.wife).children
  is_in_doubt = @has_ranks
    and children.any(child => @root(child) != @root(id) and not @are_known_to_differ(id, child))
  apart = if is_in_doubt { Set.of(@ranked_apart_from(id)) } else { Set<Int>() }
  children.filter(child => {
    @parents(child) == parents and (@are_known_to_differ(id, child) or apart.has(@root(child)))
  })
}

// Returns true if the two are known to be two people, when asking if a description is already true.
// Unlike ranks, which go by `Member.counts_apart_from`, this takes no account of an only spouse.
// That's the cautious answer, since the description is then weighed like any other. Counting a
// spouse here would settle some descriptions that are now reported as ambiguous.
fn Family.are_known_to_differ(self, a: Int, b: Int) -> Bool {
  if @root(a) == @root(b) { return false }
  (@is_listed(a) and @is_listed(b))
    or @have_opposite_sexes(a, b)
    or @were_called_siblings(a, b)
    or household.have_different_numbers(@numbers_held(a), @numbers_held(b))
}
