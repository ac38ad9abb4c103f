const couple = Parents { father: 100, mother: 101 }
const sons = Count { parents: couple, sex: :male }

// Each letter is a son, a daughter or a child, and is a capital for someone who's listed. Each pair
// is an elder and a younger.
fn children(letters: Str, ages: [(Int, Int)], titles: [Title]) -> Household {
  members = List.filled_by(letters.size, id => {
    letter = letters[id].lower_ascii()
    sex: Sex? = if letter == 's' { :male } else if letter == 'd' { :female } else { none }
    Member { id, parents: couple, sex, is_listed: letter != letters[id] }
  })

  links = ages.map(((elder, younger)) => Link { elder, younger, is_strict: true })
  Household { members, links: links.sorted_by(link => link.younger), titles }
}

fn son(holder: Int, place: Place, scope: Scope = :all) -> Title {
  Title { holder, place, count: Count { ..sons, scope } }
}

fn facts(household: Household) -> List<Text> {
  household.findings().map(finding => match finding.fact {
    :same(a, b) => "{a} = {b}"
    :earlier(link) => "{link.elder} {if link.is_strict { "<" } else { "<=" }} {link.younger}"
  })
}

test "an age is strict only if the two can't be one person" {
  links = [(0, 1), (1, 2), (2, 3)].map(((elder, younger)) => {
    Link { elder, younger, is_strict: false }
  })

  household = Household { ..children("SsSss", [], []), links }
  expect household.ages_from(0) == [:same, :younger_or_same, :younger, :younger, :unknown]
  expect household.ages_from(3) == [:older_or_same, :older_or_same, :older_or_same, :same, :unknown]
}

test "one rank among the same people is one person" {
  expect facts(children("Ss", [], [son(0, :third), son(1, :third)])) == ["0 = 1"]
  expect facts(children("SsD", [], [son(0, :third), son(1, :third, :without(2))])) == ["0 = 1"]
  expect facts(children("SsS", [(1, 2)], [son(0, :third), son(1, :third, :before(2))])) == ["0 = 1"]
}

test "a man's youngest brother needn't be his parents' youngest son" {
  expect not facts(children("SsS", [], [son(0, :youngest), son(1, :youngest, :without(2))]))
    .has("0 = 1")
}

test "everyone who's known to be counted with an only son is that son" {
  expect facts(children("Sscds", [], [son(0, :only)])) == ["0 = 1", "0 = 4"]
}

test "the eldest and the youngest may be any unnamed son" {
  expect facts(children("SsDc", [], [son(0, :eldest)])) == ["0 <= 1"]
  expect facts(children("SsDc", [], [son(0, :youngest)])) == ["1 <= 0"]
  expect facts(children("Ss", [(0, 1)], [son(0, :eldest), son(1, :youngest)])) == []
}

test "a son who's older than someone's eldest brother is that person, if he's a man" {
  expect facts(children("sSS", [(0, 1)], [son(1, :eldest, :without(2))])) == ["2 = 0"]
  expect facts(children("sSC", [(0, 1)], [son(1, :eldest, :without(2))])) == []
}

test "a son who isn't someone's only elder brother is no older than they are" {
  expect facts(children("SDS", [(0, 1)], [son(0, :only, :before(1))])) == ["0 <= 2", "1 <= 2"]
}
