// The rules by which ranks join people, and put them in order.
part of household

pub type Fact = same(Int, Int) | earlier(Link)

// The one or two titles that something follows from, by their positions.
pub data Grounds { title: Int, other: Int? = none }

pub data Finding { fact: Fact, grounds: Grounds }

// Returns true if no two members have been given the same place in the same count.
spec fn has_no_shared_title(titles: [Title]) -> Bool {
  every a in titles {
    every b in titles {
      a.place != b.place or a.count != b.count or a.holder == b.holder
    }
  }
}

// Returns some of what the ranks show that isn't known yet, and nothing only if it can find no
// more. Fails if the numbers don't add up.
pub fn Household.findings(self) -> List<Finding> {
  claim if succeeds { not result.is_empty() or has_no_shared_title(@titles) }

  // Joins come first, since they leave fewer people to put in order.
  joins = @shared_titles()
  if not joins.is_empty() { return joins }

  var found = List<Finding>()
  for at, title in @titles {
    grounds = Grounds { title: at }
    for fact in @ends_of(title) + @uncounted_by(title) { found.push(Finding { fact, grounds }) }
  }

  if @titles.any(title => title.place.number is some(number) and number > 1) {
    numbered = @tallies().flat_map(tally => @order_by(tally)) catch crowded {
      // It'll be found again, unless the eldest or the youngest gives a plainer reason first.
      if found.is_empty() { fail crowded }
      List<Finding>()
    }

    found.append(numbered)
  }

  var seen = Set<Fact>()
  found.retain(finding => seen.add(finding.fact))
  found
}

// One rank among the same people is one person, and so is everyone who's counted with an "only".
fn Household.shared_titles(self) -> List<Finding> {
  claim not result.is_empty() or has_no_shared_title(@titles)

  var found = List<Finding>(), first_with = Map<(Place, Count), Int>()
  for at, title in @titles {
    invariant not found.is_empty() or every earlier in @titles[..at] {
      first_with.get((earlier.place, earlier.count)) is some(first)
        and @titles.get(first)?.holder == earlier.holder
    }

    var first = copy first_with.get_or_insert((title.place, title.count), at)
    if @titles[first].holder == title.holder and title.place != :only {
      first = first_with.get_or_insert((title.place, @widest(title, title.place.is_last)), at)
    }

    holder = @titles[first].holder
    if holder != title.holder {
      found.push(Finding { fact: :same(holder, title.holder), grounds: Grounds { title: first } })
    } else if title.place == :only {
      found.append(@counted_with(at))
    }
  }

  found
}

fn Household.counted_with(self, only: Int) -> List<Finding> {
  var found = List<Finding>()
  title = @titles[only]
  for other, is_counted in @counted(title.count) {
    if not is_counted or other == title.holder { continue }
    found.push(Finding { fact: :same(title.holder, other), grounds: Grounds { title: only } })
  }

  found
}

// The eldest comes before everyone else who's counted, and the youngest after them.
fn Household.ends_of(self, title: Title) -> List<Fact> {
  var found = List<Fact>()
  ages = @ages_from(title.holder)
  if title.place.number == 1 {
    for other, is_counted in @counted(@widest(title, from_youngest: false)) {
      if is_counted and not ages[other].is_no_older() { found.push(no_later(title.holder, other)) }
    }
  }

  if title.place.is_last {
    for other, is_counted in @counted(@widest(title, from_youngest: true)) {
      if is_counted and not ages[other].is_no_younger() {
        found.push(no_later(other, title.holder))
      }
    }
  }

  found
}

fn no_later(elder: Int, younger: Int) -> Fact {
  :earlier(Link { elder, younger, is_strict: false })
}

// A son who's older than Ravi's eldest brother can't be counted, so he's Ravi. One who's older than
// Ravi's eldest younger brother is no younger than Ravi, and so on.
fn Household.uncounted_by(self, title: Title) -> List<Fact> {
  pivot = title.count.pivot() else return []
  (from_holder, from_pivot) = (@ages_from(title.holder), @ages_from(pivot))
  var found = List<Fact>()
  for at, member in @members {
    is_left_out = (title.place.number == 1 and from_holder[at] == :older)
      or (title.place.is_last and from_holder[at] == :younger)
      or (title.place == :only and @differ(at, title.holder))
    if at == pivot or not title.count.fits(member) or not is_left_out { continue }

    match title.count.scope {
      :before(_) => if not from_pivot[at].is_no_older() { found.push(no_later(pivot, at)) }
      :after(_) => if not from_pivot[at].is_no_younger() { found.push(no_later(at, pivot)) }
      :without(_) | :all => {
        // A rank gives no other listed child a sex.
        gives_sex =
          @members[pivot].is_listed and @members[pivot].sex is none and member.sex is not none
        if not gives_sex and not @differ(at, pivot) { found.push(:same(pivot, at)) }
      }
    }
  }

  found
}

// Returns the member who's known to have this place, whether a title says so or it follows.
pub fn Household.holder_of(self, place: Place, count: Count) -> Int? {
  is_counted = @counted(count)
  var holders = List.filled_by(@members.size, at => at).filter(at => is_counted[at])
  if place.is_last {
    lasts = @titles.filter(title => {
      title.place.is_last and @widest(title, from_youngest: true).includes(count)
    })

    holders.retain(at => lasts.any(title => title.holder == at))
  }

  if place.number is some(number) and not holders.is_empty() {
    // One more count may show up a clash that the others didn't, and then there's no answer.
    asked = if count.scope is :before(_) { count.whole() } else { count }
    tallies = @tallies([asked]) catch _ { return none }
    holders.retain(at => tallies[0].before[at].is_exactly(number - 1))
  }

  holders.first()
}

// Returns the ids of those who are known to be older or younger than this member.
pub fn Household.of_other_ages(self, member: Int) -> List<Int> {
  ages = @ages_from(member)
  List
    .filled_by(ages.size, at => at)
    .filter(at => ages[at] is :older | :younger)
    .map(at => @members[at].id)
}
