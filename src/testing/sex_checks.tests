// Checks the sex that the tree gives to each listed person against what the list says.
import ./model { Statement, World }
import ./model_list { Sample }
import ./report_checks { open_ways }
import ./trial { Trial }

// The tree gives a sex only if the list does. The program's own choices play no part in this. As
// NOTES.md says, a sex stands once it's found, so others may follow from it, even by descriptions
// that contradict those which gave it.
pub fn check_none_is_invented(tried: Trial) {
  var given = List<(Int, Bool)>(), doubted = Set.of(tried.sexes).keys()
  while doubted.find_where(sex => is_given(tried.made, given, sex)) is some(at) {
    given.push(doubted.remove(at))
  }

  expect doubted == []
}

// Returns true if some of the descriptions can all be true, but only if the person has this sex. It
// tries the fewest descriptions first.
fn is_given(made: Sample, known: [(Int, Bool)], sex: (Int, Bool)) -> Bool {
  opposite = known + [(sex.0, not sex.1)]
  var groups: List<List<Int>> = [[]], done = 0
  while done < groups.size {
    group = copy groups[done]
    done += 1
    chosen = group.map(at => made.choices[at].ways)
    if not model.is_possible(made.people, [], chosen, known) { continue }
    if not model.is_possible(made.people, [], chosen, opposite) { return true }
    for next in (group.last() else -1) + 1..made.choices.size { groups.push(group + [next]) }
  }

  false
}

// The tree has each sex that a mark or a kept description gives, and each that all the remaining
// meanings of an ambiguous description give in so many words.
pub fn check_none_is_lost(tried: Trial) {
  required = World(tried.made.people, tried.kept())
  for id in tried.made.ids() {
    for is_male in [true, false] {
      if required.has_sex(id, is_male) { expect tried.sexes.has((id, is_male)) }
    }
  }

  for choice in tried.choices_that_are(:ambiguous) {
    stated = open_ways(tried, choice).map(stated_sexes)
    for sex in stated[0] {
      if stated.all(sexes => sexes.has(sex)) { expect tried.sexes.has(sex) }
    }
  }
}

fn stated_sexes(way: Statement) -> List<(Int, Bool)> {
  var found = List<(Int, Bool)>()
  if model.is_male(way.words[way.words.size - 1]) is some(male) { found.push((way.subject, male)) }
  match way.words[0].cut(' ').0 {
    "man" | "his" | "wife" => found.push((way.anchor, true))
    "woman" | "her" | "husband" => found.push((way.anchor, false))
    else => {}
  }

  found
}
