// Chooses an order of births that fits the ranks, where they leave several open.
part of household

// The search may have no answer, so it gives up after this many wrong turns.
const max_dead_ends = 200

// Returns the children's ids, eldest first. They keep the members' order if that fits.
pub fn Household.fitting_order(self) -> List<Int> {
  children = List.filled_by(@members.size, at => at).filter(at => @members[at].is_child())
  order = if @fits(children) { children } else { @best_order(children) }
  order.map(at => @members[at].id)
}

// Returns true if these members could be different people, born in this order. The others are
// treated like children whom the list never mentions.
fn Household.fits(self, order: [Int]) -> Bool {
  var positions = List<Int?>.filled(@members.size, none)
  for position, at in order { positions[at] = position }
  in_order = Household {
    members: order.map(at => @members[at]),
    links: List.filled_by(order.size - 1, at => Link {
      elder: at,
      younger: at + 1,
      is_strict: true,
    }),
    ranks: @ranks.filter_map(rank => rank.moved(positions)),
  }

  findings = in_order.findings() catch _ { return false }
  findings.is_empty()
}

// Returns none if the rank is about someone who has no new position.
fn MemberRank.moved(self, positions: [Int?]) -> MemberRank? {
  scope: Scope = match @count.scope {
    :all => :all
    :without(pivot) => :without(try positions[pivot])
    :before(pivot) => :before(try positions[pivot])
    :after(pivot) => :after(try positions[pivot])
  }

  MemberRank { holder: try positions[@holder], place: @place, count: Count { ..@count, scope } }
}

fn MemberRank.is_about(self, at: Int) -> Bool { @holder == at or @count.pivot() == at }

fn Household.is_in_a_rank(self, at: Int) -> Bool { @ranks.any(rank => rank.is_about(at)) }

// No order fits if some unnamed children have to be others, and it isn't known which. Then fewer of
// them are counted, until the rest fit.
fn Household.best_order(self, children: [Int]) -> List<Int> {
  if @search(children) is some(order) { return order }
  unnamed = children.filter(at => not @members[at].is_listed)
  unranked = unnamed.filter(at => not @is_in_a_rank(at))
  @not_counting(unranked).search(children)
    else @not_counting(unnamed).search(children)
    else children
}

fn Household.not_counting(self, people: [Int]) -> Household {
  var changed = copy self
  for at in people { changed.members[at].parents = Parents {} }
  changed.ranks.retain(rank => not people.any(at => rank.is_about(at)))
  changed
}

// Places those whom the ranks are about first, since everyone else is fitted in around them.
fn Household.search(self, children: [Int]) -> List<Int>? {
  var order = List<Int>(), dead_ends = 0
  waiting = children.sorted_by(at => not @is_in_a_rank(at))
  if @place_all(edit order, waiting, edit dead_ends) { order } else { none }
}

// Puts each waiting child into the order, as late as possible. Returns false if that can't be done.
fn Household.place_all(self, edit order: List<Int>, waiting: [Int], edit dead_ends: Int) -> Bool {
  decreases waiting.size

  child = waiting.first() else return true
  for at in reverse @openings(order, child) {
    order.insert(at, child)
    if @fits(order) and @place_all(edit order, waiting[1..], edit dead_ends) { return true }
    _ = order.remove(at)
    if dead_ends >= max_dead_ends { return false }
  }

  dead_ends += 1
  false
}

// Returns the positions that are after all of the child's elders, and before all who are younger.
fn Household.openings(self, order: [Int], child: Int) -> List<Int> {
  ages = @ages_from(child)
  first = order.find_last_where(other => ages[other].is_no_younger()).map(at => at + 1) else 0
  last = order.find_where(other => ages[other].is_no_older()) else order.size
  List.filled_by(last - first + 1, offset => first + offset)
}
