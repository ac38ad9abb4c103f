// The rules by which ranks join people, and put them in order.
part of household

pub type Fact = same(Int, Int) | earlier(Link)

// The one or two ranks that something follows from, by their positions.
pub data CitedRanks { rank: Int, other: Int? = none }

pub data Finding { fact: Fact, cited: CitedRanks }

// Returns true if no two members have been given the same place in the same count.
spec fn has_no_shared_rank(ranks: [MemberRank]) -> Bool {
  every a in ranks {
    every b in ranks {
      a.place != b.place or a.count != b.count or a.holder == b.holder
    }
  }
}

// Returns some of what the ranks show that isn't known yet, and nothing only if it can find no
// more. Fails if the numbers don't add up.
pub fn Household.findings(self) -> List<Finding> {
  claim if succeeds { not result.is_empty() or has_no_shared_rank(@ranks) }

  // Joins come first, since they leave fewer people to put in order.
  joins = @shared_ranks()
  if not joins.is_empty() { return joins }

  var found = List<Finding>()
  for at, rank in @ranks {
    cited = CitedRanks { rank: at }
    for fact in @ends_of(rank) + @uncounted_by(rank) { found.push(Finding { fact, cited }) }
  }

  if @ranks.any(rank => rank.place.number is some(number) and number > 1) {
    numbered = @tallies().flat_map(tally => @order_by(tally)) catch crowded {
      // It'll be found again, unless the eldest or the youngest gives a plainer reason first.
      if found.is_empty() { fail crowded }
      List<Finding>()
    }

    found.append(numbered)
  }

  var seen = Set<Fact>()
  found.retain(finding => seen.add(finding.fact))
  found
}

// One rank among the same people is one person, and so is everyone who's counted with an "only".
fn Household.shared_ranks(self) -> List<Finding> {
  claim not result.is_empty() or has_no_shared_rank(@ranks)

  var found = List<Finding>(), first_with = Map<(Place, Count), Int>()
  for at, rank in @ranks {
    invariant not found.is_empty() or every earlier in @ranks[..at] {
      first_with.get((earlier.place, earlier.count)) is some(first)
        and @ranks.get(first)?.holder == earlier.holder
    }

    var first = copy first_with.get_or_insert((rank.place, rank.count), at)
    if @ranks[first].holder == rank.holder and rank.place != :only {
      first = first_with.get_or_insert((rank.place, @widest(rank, rank.place.is_last)), at)
    }

    holder = @ranks[first].holder
    if holder != rank.holder {
      found.push(Finding { fact: :same(holder, rank.holder), cited: CitedRanks { rank: first } })
    } else if rank.place == :only {
      found.append(@counted_with(at))
    }
  }

  found
}

fn Household.counted_with(self, only: Int) -> List<Finding> {
  var found = List<Finding>()
  rank = @ranks[only]
  for other, is_counted in @counted(rank.count) {
    if not is_counted or other == rank.holder { continue }
    found.push(Finding { fact: :same(rank.holder, other), cited: CitedRanks { rank: only } })
  }

  found
}

// The eldest comes before everyone else who's counted, and the youngest after them.
fn Household.ends_of(self, rank: MemberRank) -> List<Fact> {
  var found = List<Fact>()
  ages = @ages_from(rank.holder)
  if rank.place.number == 1 {
    for other, is_counted in @counted(@widest(rank, from_youngest: false)) {
      if is_counted and not ages[other].is_no_older() { found.push(no_later(rank.holder, other)) }
    }
  }

  if rank.place.is_last {
    for other, is_counted in @counted(@widest(rank, from_youngest: true)) {
      if is_counted and not ages[other].is_no_younger() { found.push(no_later(other, rank.holder)) }
    }
  }

  found
}

fn no_later(elder: Int, younger: Int) -> Fact {
  :earlier(Link { elder, younger, is_strict: false })
}

// A son who's older than Ravi's eldest brother can't be counted, so he's Ravi. One who's older than
// Ravi's eldest younger brother is no younger than Ravi, and so on.
fn Household.uncounted_by(self, rank: MemberRank) -> List<Fact> {
  pivot = rank.count.pivot() else return []
  (from_holder, from_pivot) = (@ages_from(rank.holder), @ages_from(pivot))
  var found = List<Fact>()
  for at, member in @members {
    is_left_out = (rank.place.number == 1 and from_holder[at] == :older)
      or (rank.place.is_last and from_holder[at] == :younger)
      or (rank.place == :only and @count_apart(at, rank.holder))
    if at == pivot or not rank.count.fits(member) or not is_left_out { continue }

    match rank.count.scope {
      :before(_) => if not from_pivot[at].is_no_older() { found.push(no_later(pivot, at)) }
      :after(_) => if not from_pivot[at].is_no_younger() { found.push(no_later(at, pivot)) }
      :without(_) | :all => {
        // A rank gives no other listed child a sex.
        gives_sex =
          @members[pivot].is_listed and @members[pivot].sex is none and member.sex is not none
        if not gives_sex and not @count_apart(at, pivot) { found.push(:same(pivot, at)) }
      }
    }
  }

  found
}

// Returns the member who's known to have this place, whether that was given or follows.
pub fn Household.holder_of(self, place: Place, count: Count) -> Int? {
  is_counted = @counted(count)
  var holders = List.filled_by(@members.size, at => at).filter(at => is_counted[at])
  if place.is_last {
    lasts = @ranks.filter(rank => {
      rank.place.is_last and @widest(rank, from_youngest: true).includes(count)
    })

    holders.retain(at => lasts.any(rank => rank.holder == at))
  }

  if place.number is some(number) and not holders.is_empty() {
    // One more count may show up a clash that the others didn't, and then there's no answer.
    asked = if count.scope is :before(_) { count.whole() } else { count }
    tallies = @tallies([asked]) catch _ { return none }
    holders.retain(at => tallies[0].before[at].is_exactly(number - 1))
  }

  holders.first()
}

// Returns the ids of those who are known to be older or younger than this member.
pub fn Household.of_other_ages(self, member: Int) -> List<Int> {
  ages = @ages_from(member)
  List
    .filled_by(ages.size, at => at)
    .filter(at => ages[at] is :older | :younger)
    .map(at => @members[at].id)
}
