import random

const couple = Parents { father: 100, mother: 101 }
const sons = Count { parents: couple, sex: :male }

// Each letter is a son, a daughter or a child, and is a capital for someone who's listed. Each pair
// is an elder and a younger.
fn children(letters: Str, ages: [(Int, Int)], ranks: [MemberRank]) -> Household {
  members = List.filled_by(letters.size, id => {
    letter = letters[id].lower_ascii()
    sex: Sex? = if letter == 's' { :male } else if letter == 'd' { :female } else { none }
    Member { id, parents: couple, sex, is_listed: letter != letters[id] }
  })

  links = ages.map(((elder, younger)) => Link { elder, younger, is_strict: true })
  Household { members, links: links.sorted_by(link => link.younger), ranks }
}

fn son(holder: Int, place: Place, scope: Scope = :all) -> MemberRank {
  MemberRank { holder, place, count: Count { ..sons, scope } }
}

fn facts(household: Household) -> List<Text> {
  household.findings().map(finding => match finding.fact {
    :same(a, b) => "{a} = {b}"
    :earlier(link) => "{link.elder} {if link.is_strict { "<" } else { "<=" }} {link.younger}"
  })
}

test "an age is strict only if the two can't be one person" {
  links = [(0, 1), (1, 2), (2, 3)].map(((elder, younger)) => {
    Link { elder, younger, is_strict: false }
  })

  household = Household { ..children("SsSss", [], []), links }
  expect household.ages_from(0) == [:same, :younger_or_same, :younger, :younger, :unknown]
  expect household.ages_from(3) == [:older_or_same, :older_or_same, :older_or_same, :same, :unknown]
}

test "one rank among the same people is one person" {
  expect facts(children("Ss", [], [son(0, :third), son(1, :third)])) == ["0 = 1"]
  expect facts(children("SsD", [], [son(0, :third), son(1, :third, :without(2))])) == ["0 = 1"]
  expect facts(children("SsS", [(1, 2)], [son(0, :third), son(1, :third, :before(2))])) == ["0 = 1"]
}

test "a man's youngest brother needn't be his parents' youngest son" {
  expect not facts(children("SsS", [], [son(0, :youngest), son(1, :youngest, :without(2))]))
    .has("0 = 1")
}

test "everyone who's known to be counted with an only son is that son" {
  expect facts(children("Sscds", [], [son(0, :only)])) == ["0 = 1", "0 = 4"]
}

test "the eldest and the youngest may be any unnamed son" {
  expect facts(children("SsDc", [], [son(0, :eldest)])) == ["0 <= 1"]
  expect facts(children("SsDc", [], [son(0, :youngest)])) == ["1 <= 0"]
  expect facts(children("Ss", [(0, 1)], [son(0, :eldest), son(1, :youngest)])) == []
}

test "a son who's older than someone's eldest brother is that person, unless it gives them a sex" {
  expect facts(children("sSS", [(0, 1)], [son(1, :eldest, :without(2))])) == ["2 = 0"]
  expect facts(children("SSc", [(0, 1)], [son(1, :eldest, :without(2))])) == ["2 = 0"]
  expect facts(children("sSC", [(0, 1)], [son(1, :eldest, :without(2))])) == []
}

test "a son who isn't someone's only elder brother is no older than they are" {
  expect facts(children("SDS", [(0, 1)], [son(0, :only, :before(1))])) == ["0 <= 2", "1 <= 2"]
}

test "a lower number is older than a higher, and an elder of the second is the eldest" {
  expect facts(children("ss", [], [son(0, :fifth), son(1, :second)])) == ["1 < 0"]
  expect facts(children("ssS", [(0, 2), (1, 2)], [son(2, :second)])) == ["0 <= 1", "1 <= 0"]
}

test "nobody has more listed people before them than their number allows" {
  ages = [(0, 3), (1, 3), (2, 3)]
  expect facts(children("SSDS", ages, [son(3, :third)])) == []
  expect facts(children("SSsS", ages, [son(3, :third)])) == []
  expect children("SSSS", ages, [son(3, :third)]).findings() fails Crowded { .. }
  expect facts(children("SSSS", ages[..2], [son(3, :third)])) == ["3 <= 2"]
}

test "brothers are counted on from a man's own number" {
  ranks = [son(0, :second), son(1, :second, :after(0)), son(2, :fifth)]
  expect facts(children("SSS", [(0, 1), (0, 2)], ranks)) == ["1 < 2"]
}

// Makes up some children, eldest first, and true things that a list might say of them. Each
// member's id says who they really are, as its last digit.
fn true_household(edit rng: random.Rng) -> Household {
  born = List.filled_by(2 + rng.below(7), at => Member {
    id: at,
    parents: Parents { father: 100 + Int(rng.below(9) == 0), mother: 102 + Int(rng.below(5) == 0) },
    sex: if rng.below(3) == 0 { :female } else { :male },
  })

  var members = List<Member>()
  for child in born {
    for mention in 0..rng.below(3) {
      sex = if rng.below(8) == 0 { none } else { child.sex }
      is_listed = mention == 0 and rng.below(2) == 0
      members.push(Member { ..child, id: 10 * mention + child.id, sex, is_listed })
    }
  }

  var links = List<Link>(), ranks = List<MemberRank>()
  for _ in 0..if members.is_empty() { 0 } else { 8 } {
    (holder, other) = (rng.below(members.size), rng.below(members.size))
    (real, pivot) = (members[holder].id % 10, members[other].id % 10)
    var count = Count {
      parents: members[holder].parents,
      sex: if rng.below(3) == 0 { none } else { members[holder].sex },
    }

    if real != pivot and rng.below(2) == 0 {
      links.push(Link { elder: min(holder, other), younger: max(holder, other), is_strict: true })
      if born[pivot].parents == count.parents {
        count.scope = if real < pivot { :before(other) } else { :after(other) }
      }
    } else if real != pivot and born[pivot].parents == count.parents and rng.below(2) == 0 {
      members[holder].siblings.push(members[other].id)
      members[other].siblings.push(members[holder].id)
      count.scope = :without(other)
    } else if rng.below(3) == 0 {
      if rng.below(2) == 0 { count.parents.father = none } else { count.parents.mother = none }
    }

    counted = born
      .map(child => child.id)
      .filter(
        id => count.fits(born[id]) and match count.scope {
          :all => true
          :without(_) => id != pivot
          :before(_) => id < pivot
          :after(_) => id > pivot
        }
      )

    places = Place.all.filter(place => {
      (place.number is not some(number) or counted.get(number - 1) == real)
        and (not place.is_last or counted.last() == real)
    })

    if rng.below(3) > 0 {
      ranks.push(MemberRank { holder, place: places[rng.below(places.size)], count })
    }
  }

  Household { members, links: links.sorted_by(link => link.younger), ranks }
}

test "whatever is found from true ranks is true" (seed: u32) {
  var rng = random.new(seed)
  for _ in 0..20 {
    var household = true_household(edit rng), has_news = true
    while has_news {
      has_news = false
      for finding in household.findings() {
        match finding.fact {
          :same(a, b) => {
            expect household.members[a].id % 10 == household.members[b].id % 10
          }
          :earlier(link) => {
            elder = household.members[link.elder].id % 10
            expect elder + Int(link.is_strict) <= household.members[link.younger].id % 10
            if link.elder < link.younger {
              household.links = (household.links + [link]).sorted_by(each => each.younger)
              has_news = true
            }
          }
        }
      }
    }
  }
}
