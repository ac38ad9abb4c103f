// Finds how many of those whom a rank counts can have been born before each member. If one member
// has at most two sons before them and another at least three, the first is older.
part of household

// That the first cited rank's holder would have more people before them than their number allows.
pub data Crowded { cited: CitedRanks }

// A number of people, and a rank that it follows from.
data Limit { people: Int, rank: Int? = none }

data Bounds { low: Limit = Limit { people: 0 }, high: Limit? = none }

fn between(low: Int, high: Int, rank: Int? = none) -> Bounds {
  Bounds { low: Limit { people: low, rank }, high: Limit { people: high, rank } }
}

fn Limit.plus(self, other: Limit, sign: Int = 1) -> Limit {
  Limit { people: @people + sign * other.people, rank: @rank else other.rank }
}

fn Bounds.plus(self, other: Bounds) -> Bounds {
  var sum = Bounds { low: @low.plus(other.low) }
  if @high is some(ours) and other.high is some(theirs) { sum.high = ours.plus(theirs) }
  sum
}

fn Bounds.minus(self, other: Bounds) -> Bounds {
  var difference = Bounds {}
  if other.high is some(theirs) { difference.low = @low.plus(theirs, sign: -1) }
  if @high is some(ours) { difference.high = ours.plus(other.low, sign: -1) }
  difference
}

fn Bounds.is_exactly(self, people: Int) -> Bool {
  @low.people == people and @high?.people == people
}

// Returns true if the other bounds were tighter.
fn Bounds.narrow(edit self, other: Bounds) -> Bool {
  is_higher = other.low.people > @low.people
  is_lower = other.high is some(theirs) and (@high is not some(ours) or theirs.people < ours.people)
  if is_higher { @low = other.low }
  if is_lower { @high = other.high }
  if @high is some(high) and high.people < @low.people {
    fail Crowded { cited: cited_by(high, @low) }
  }

  is_higher or is_lower
}

fn cited_by(high: Limit, low: Limit) -> CitedRanks {
  rank = high.rank else panic("only a rank limits how many came before someone")
  CitedRanks { rank, other: if low.rank == rank { none } else { low.rank } }
}

// The lists have an item for each member, whether they're counted or not.
data Tally {
  count: Count,
  is_counted: List<Bool>,
  before: List<Bounds>,
  from_pivot: List<Age>,     // This is empty if the count has no pivot.
  numbered: List<Int> = [],  // The ranks that give a number in this count, lowest first.
}

// Returns a tally for each count that a rank gives a number in, and first for any that's asked
// for.
fn Household.tallies(self, asked: [Count] = []) -> List<Tally> {
  numbered = List
    .filled_by(@ranks.size, at => at)
    .filter(at => @ranks[at].place.number is not none)
    .sorted_by(at => @number(at))
  own_counts = numbered.map(at => @widest(@ranks[at], from_youngest: false))
  counts = with_related(asked + own_counts)
  var tallies = counts.map(count => Tally {
    count,
    is_counted: @counted(count),
    before: List.filled(@members.size, Bounds {}),
    from_pivot: if count.pivot() is some(pivot) { @ages_from(pivot) } else { [] },
  })

  for position, at in numbered {
    edit tally = tallies[counts.find(own_counts[position]) else panic("each count has a tally")]
    tally.numbered.push(at)
    _ = tally.before[@ranks[at].holder].narrow(between(@number(at) - 1, @number(at) - 1, at))
  }

  // Each pass carries what's known across at least one more rank.
  for _ in 0..=numbered.size + 1 {
    var has_changed = false
    for edit tally in tallies {
      if @narrow_by_age(edit tally) { has_changed = true }
    }

    for whole, count in counts {
      for part in 0..counts.size {
        if part == whole or not count.includes(counts[part]) { continue }
        if @narrow_by_part(edit tallies, whole, part) { has_changed = true }
      }
    }

    if not has_changed { break }
  }

  tallies
}

fn Household.number(self, rank: Int) -> Int {
  @ranks[rank].place.number else panic("only a rank with a number is tallied")
}

// Adds the counts that tie these together: brothers and sisters for a count of siblings, all the
// sons for a count of brothers, and both sexes if there's a count of one sex and one of children.
fn with_related(counts: [Count]) -> List<Count> {
  var related = List<Count>()
  for count in counts {
    is_of_siblings = count.sex is none and count.scope != :all
    sexes: List<Sex?> = if is_of_siblings { [none, :male, :female] } else { [count.sex] }
    for sex in sexes {
      related.push_unique(Count { ..count, sex })
      related.push_unique(Count { ..count.whole(), sex })
    }
  }

  for count in copy related {
    if count.sex is some(sex) and related.has(Count { ..count, sex: none }) {
      related.push_unique(Count { ..count, sex: opposite(sex) })
    }
  }

  related
}

fn opposite(sex: Sex) -> Sex {
  if sex == :male { :female } else { :male }
}

// Someone has all those before them that an elder has, and that elder too.
fn Household.narrow_by_age(self, edit tally: Tally) -> Bool {
  var has_changed = false, next = 0
  for at in 0..@members.size {
    while @links.get(next) is some(link) and link.younger == at {
      decreases @links.size - next

      from_elder = tally.before[link.elder].plus(tally.gap(link))
      if tally.before[at].narrow(from_elder) { has_changed = true }
      next += 1
    }

    // Nobody can take a place that's known to be someone else's.
    for rank in tally.numbered {
      if tally.is_counted[at]
          and tally.before[at].low.people == @number(rank) - 1
          and @count_apart(at, @ranks[rank].holder) {
        _ = tally.before[at].narrow(Bounds { low: Limit { people: @number(rank), rank } })
        has_changed = true
      }
    }
  }

  for link in reverse @links {
    from_younger = tally.before[link.younger].minus(tally.gap(link))
    if tally.before[link.elder].narrow(from_younger) { has_changed = true }
  }

  has_changed
}

fn Tally.gap(self, link: Link) -> Bounds {
  Bounds { low: Limit { people: Int(link.is_strict and @is_counted[link.elder]) } }
}

// One count takes in all of another's people, and the rest may be a third count or a known number.
fn Household.narrow_by_part(self, edit tallies: [Tally], whole: Int, part: Int) -> Bool {
  (outer, inner) = (tallies[whole].count, tallies[part].count)
  other_sex = if inner.sex is some(sex) and outer == Count { ..inner, sex: none } {
    tallies.find_where(tally => tally.count == Count { ..inner, sex: opposite(sex) })
  } else {
    none
  }

  pivot = if outer == inner.whole() { inner.pivot() } else { none }
  var has_changed = false
  for at in 0..@members.size {
    var rest = if other_sex is some(other) { tallies[other].before[at] } else { Bounds {} }
    if pivot is some(person) {
      age = tallies[part].from_pivot[at]
      themselves = between(
        Int(age == :younger and outer.fits(@members[person])),
        Int(not age.is_no_younger() and @may_fit(outer, person)),
      )

      if inner.scope is :without(_) {
        rest = themselves
      } else if age == :younger {
        // Younger brothers are counted on from the person, whose own number may follow from that.
        skipped = tallies[whole].before[at].minus(tallies[part].before[at])
        if tallies[whole].before[person].narrow(skipped.minus(themselves)) { has_changed = true }
        rest = tallies[whole].before[person].plus(themselves)
      }
    }

    sum = tallies[part].before[at].plus(rest)
    if tallies[whole].before[at].narrow(sum) { has_changed = true }
    difference = tallies[whole].before[at].minus(rest)
    if tallies[part].before[at].narrow(difference) { has_changed = true }
  }

  has_changed
}

// Gives each child the latest new elder that the tally shows. The earlier ones often follow.
fn Household.order_by(self, tally: Tally) -> List<Finding> {
  // Past its own numbers, a count of brothers only repeats what the count of sons has told it.
  highest = tally.numbered.last().map(rank => @number(rank)) else 0
  var limited = List<(Int, Limit)>()
  for at, bounds in tally.before {
    high = bounds.high else continue
    if tally.is_counted[at] and (tally.count.scope == :all or high.people < highest) {
      limited.push((at, high))
    }
  }

  var found = List<Finding>(), has_news = List.filled(@members.size, false)
  for (elder, high) in limited.sorted_by(item => -item.1.people) {
    ages = @ages_from(elder)
    var listed_before = 0
    for at, member in @members {
      if tally.is_counted[at] and member.is_listed and ages[at] == :older { listed_before += 1 }
    }

    if listed_before > high.people {
      fail Crowded { cited: cited_by(high, Limit { people: listed_before }) }
    }

    if high.people == 0 {
      for fact in @uncounted_by(MemberRank { holder: elder, place: :eldest, count: tally.count }) {
        found.push(Finding { fact, cited: cited_by(high, Limit { people: 0 }) })
      }
    }

    for younger, member in @members {
      if younger == elder or has_news[younger] or not member.is_child() { continue }
      low = tally.before[younger].low
      is_strict = high.people < low.people
      has_no_room = high.people == low.people
        or (high.people == listed_before and member.is_listed and ages[younger] != :older)
      is_new = if is_strict {
        ages[younger] != :younger
      } else {
        has_no_room and tally.is_counted[younger] and not ages[younger].is_no_older()
      }

      if not is_new { continue }
      fact = Fact.earlier(Link { elder, younger, is_strict })
      found.push(Finding { fact, cited: cited_by(high, low) })
      has_news[younger] = true
    }
  }

  found
}
