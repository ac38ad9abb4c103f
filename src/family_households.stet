// Puts what's known of a parent's children into the terms that ranks are worked out in.
part of family

// A household, with what it takes to go between its positions and the family's own terms.
data MappedHousehold {
  household: Household,
  known_ranks: List<KnownRank>,  // One for each of the household's ranks.
  positions: Map<Int, Int>,      // Each member's position, by their root.
}

// Returns the parents whose children have to be looked at, to see all who are counted with this
// person. If one parent married once, the other has all of their children.
fn Family.heads_over(self, child: Int) -> List<Int> {
  parents = @parents(child) else return []
  if not @may_remarry(parents.wife) { return [parents.husband] }
  if @may_remarry(parents.husband) { [parents.husband, parents.wife] } else { [parents.wife] }
}

fn Family.children_of(self, parent: Int) -> List<Int> {
  Set.of(@node(parent).children.map(child => @root(child))).keys()
}

// Returns none if the parent has no child with a rank.
fn Family.household_under(self, parent: Int) -> MappedHousehold? {
  if @node(parent).children.all(child => @node(child).ranks.is_empty()) { return none }
  @household_of(@children_of(parent), :ages)
}

// The children stay in this order, as far as their ages allow.
fn Family.household_of(self, children: [Int], ties: Ties) -> MappedHousehold {
  is_child = Set.of(children)
  by_age = @eldest_first(children, ties)

  // A cousin matters only if they were born after one of the children, and before another.
  var members = List<Member>(), links = List<Link>(), positions = Map<Int, Int>()
  for root in by_age {
    (member, earlier_links) = (@member(root, is_child.has(root)), links.size)
    for elder in @nodes[root].elders {
      at = positions.get(@root(elder.id)) else continue
      is_strict = elder.is_strict() or member.counts_apart_from(members[at])
      links.push(Link { elder: at, younger: members.size, is_strict })
    }

    if ties.has_parents and @parents(root) is some(parents) {
      for at in [parents.husband, parents.wife].filter_map(parent => positions.get(parent)) {
        links.push(Link { elder: at, younger: members.size, is_strict: true })
      }
    }

    if links.size == earlier_links and not is_child.has(root) { continue }
    positions[root] = members.size
    members.push(member)
  }

  // A reason names the first of two ranks that clash, which shouldn't be the new one.
  known_ranks = children
    .flat_map(child => @distinct_ranks(child))
    .sorted_by(rank => (rank.line == @line, rank.line))
  ranks = known_ranks.map(known => @member_rank(known, positions))
  MappedHousehold { household: Household { members, links, ranks }, known_ranks, positions }
}

fn Family.distinct_ranks(self, root: Int) -> List<KnownRank> {
  var kept = List<KnownRank>()
  for rank in @nodes[root].ranks {
    if not kept.any(one => one.step == rank.step and @root(one.of) == @root(rank.of)) {
      kept.push(rank)
    }
  }

  kept
}

fn Family.member(self, root: Int, is_child: Bool) -> Member {
  node = @nodes[root]
  spouse = if @may_remarry(root) { none } else { node.spouses.first() }
  Member {
    id: root,
    parents: if is_child { @both_parents(root) } else { Parents {} },
    sex: node.sex,
    is_listed: @is_listed(root),
    only_spouse: if spouse is some(id) and @is_listed(id) { @root(id) } else { none },
    siblings: node.siblings.map(sibling => @root(sibling)),
    numbers: @numbers_held(root),
  }
}

fn Family.both_parents(self, child: Int) -> Parents {
  parents = @parents(child) else panic("a child has parents")
  Parents { father: parents.husband, mother: parents.wife }
}

fn Family.member_rank(self, known: KnownRank, positions: Map<Int, Int>) -> MemberRank {
  holder = positions.get(@root(known.holder)) else panic("a rank's holder is a member")
  var count = Count { parents: @both_parents(known.holder), sex: known.step.to }
  if known.step.move == :sibling {
    pivot = positions.get(@root(known.of)) else panic("a brother or sister is a member too")
    count.scope = match known.rank.among {
      :all => :without(pivot)
      :elder => :before(pivot)
      :younger => :after(pivot)
    }
  } else if @may_remarry(known.of) {
    if @sex(known.of) == :male { count.parents.mother = none } else { count.parents.father = none }
  }

  MemberRank { holder, place: known.rank.place, count }
}

// Returns the one of these people who's known to be the ranked relative that the step leads to.
// They all have the right parents and sex.
fn Family.known_holder(self, of: Int, step: Step, rank: Rank, candidates: [Int]) -> Int? {
  holder = try candidates.first()
  heads = if step.move == :child { [of] } else { @heads_over(holder) }
  for head in heads {
    mapped = @household_under(head) else continue
    asked = @member_rank(KnownRank { holder, of, step, rank, line: @line }, mapped.positions)
    at = mapped.household.holder_of(asked.place, asked.count) else continue
    found = mapped.household.members[at].id
    return if candidates.has(found) { found } else { none }
  }

  none
}

// Returns those who are older or younger than this child, if there are ranks among the children.
fn Family.ranked_apart_from(self, child: Int) -> List<Int> {
  @heads_over(child).flat_map(head => {
    mapped = @household_under(head) else return []
    at = mapped.positions.get(@root(child)) else panic("a child is in their parent's household")
    mapped.household.of_other_ages(at)
  })
}

// Puts ranked children in an order that fits their ranks. That's only a choice, so nothing more can
// be linked or tried afterward.
pub fn Family.choose_orders(edit self) {
  if not @has_ranks { return }
  var children_by_head = Map<Int, List<Int>>()
  for child in @eldest_first(@everyone(), :all) {
    for head in @heads_over(child) { children_by_head.get_or_insert(head, []).push(child) }
  }

  for _, children in children_by_head {
    if children.all(child => @nodes[child].ranks.is_empty()) { continue }

    // Descent counts too, since a child's mother may be younger than another of these children.
    order = @household_of(children, :all).household.fitting_order()
    for at in 1..order.size {
      @nodes[order[at]].elders.push(Elder { id: order[at - 1], source: :choice })
    }
  }
}

// Returns true if the person has an elder who isn't known to be a full brother or sister.
fn Family.has_other_elder(self, id: Int) -> Bool {
  @node(id).elders.any(elder => @parents(elder.id) != @parents(id))
}
