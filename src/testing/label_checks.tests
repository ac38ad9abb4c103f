// Checks the parts of the report and the tree that speak of unnamed relatives, by labels such as
// "Ravi's brother (unnamed, line 3)". Two relatives may have the same label.
import ./gedcom_reader
import ./model { Holding, World }
import ./report_checks { section_lines }
import ./tree_checks { route_that_shows }
import ./trial { Trial }

// Returns the people whom a path such as "Ravi's brother's son" leads to.
fn path_ends(tried: Trial, world: World, path: Str) -> List<Int> {
  tried.made.ids().flat_map(id => {
    words = path.strip_prefix("{tried.made.namings[id].title}'s ") else return []
    var reached: List<Int> = [id]
    for ranked in words.split_text("'s ") {
      word = ranked.cut_last(' ').1 else ranked
      ways: List<Text> = if word is "son" | "daughter" | "child" {
        ["his {word}", "her {word}"]
      } else {
        [word]
      }

      reached = reached.flat_map(from => {
        ways
          .flat_map(way => world.routes(from, [copy way]).map(route => route[1]))
          .filter(to => word == ranked or may_hold(world, to, ranked, from))
      })
    }

    reached
  })
}

// A world that was read from the records knows of no ranks.
fn may_hold(world: World, holder: Int, rank: Str, of: Int) -> Bool {
  world.listed.is_empty() or (world.ranks + world.numbers).any(held => {
    held.wording() == rank and world.same(held.holder, holder) and world.same(held.of, of)
  })
}

// Returns true if the label fits this person of the linked world.
fn fits(tried: Trial, world: World, label: Str, id: Int) -> Bool {
  if world.labels[..tried.made.people.size].find(world.labels[id]) is some(listed) {
    return label == "{tried.made.namings[listed].title} (line {listed + 1})"
  }

  (path, some(rest)) = label.cut_text(" (unnamed, line ") else return false
  path_ends(tried, world, path).has(world.labels[id])
    and any other, maker in world.makers { world.same(other, id) and rest == "{maker + 1})" }
}

// Returns the label in each person's record.
fn written_labels(tried: Trial) -> List<Text> {
  notes = gedcom_reader.values(tried.records, "NOTE")
  List.filled_by(notes.size, id => {
    if tried.made.namings.get(id) is some(naming) { return "{naming.title} (line {id + 1})" }
    "{notes[id].trim_prefix("Connecting relative: ")}"
  })
}

// A listed person's note is their line, and a connecting relative's is a path that leads to them.
pub fn check_notes(tried: Trial) {
  lines = tried.made.text.lines()
  for id, note in gedcom_reader.values(tried.records, "NOTE") {
    if lines.get(id) is some(line) {
      expect note == "Line {id + 1}: {line.trim()}"
    } else {
      path = note.trim_prefix("Connecting relative: ").cut_text(" (unnamed").0
      expect path_ends(tried, tried.written, path).has(id)
    }
  }
}

// That one person of the linked world is older than another, and the line that says so.
data Age { line: Int, elder: Int, younger: Int }

// Each "elder" and "younger" that's in a link is reported once, with what became of it, and so is
// each rank of a description that's in the tree.
pub fn check_seniority(tried: Trial) {
  lines = section_lines(tried, "Seniority")
  expect lines.map(line => line.cut(':').0).is_sorted()

  unused = tried.kept().flat_map(statement => statement.unused_ranks.map(rank => {
    "line {statement.subject + 1}: \"{rank}\" doesn't say who is compared, so its rank is not kept"
  }))

  expect lines.filter(line => line.has('"')).sorted() == unused.sorted()

  var ages = List<Age>(), holdings = List<(Int, Holding)>()
  world = tried.linked_world()
  for at, statement in tried.linked() {
    path = world.paths[at]
    for held in statement.holdings(path) { holdings.push((statement.subject + 1, held)) }
    for (elder, younger) in statement.ages {
      ages.push(Age { line: statement.subject + 1, elder: path[elder], younger: path[younger] })
    }
  }

  for fate in tried.fates {
    :already_true(statement) = fate else continue
    route = route_that_shows(world, statement) else panic("check_already_true found one")
    for held in statement.holdings(route) { holdings.push((statement.subject + 1, held)) }
  }

  used = lines.filter(line => line.contains(") is the "))
  expect pair_off(used.size, holdings.size, (a, b) => {
    tells_holding(tried, world, used[a], holdings[b].0, holdings[b].1)
  })

  comparisons = lines.filter(line => not line.has('"') and not used.has(line))
  expect pair_off(
    comparisons.size,
    ages.size,
    (a, b) => tells(tried, world, comparisons[a], ages[b]),
  )
}

fn tells_holding(tried: Trial, world: World, line: Str, number: Int, held: Holding) -> Bool {
  sentence = line.strip_prefix("line {number}: ") else return false
  (holder, some(of)) = sentence.cut_text(" is the {held.wording()} of ") else return false
  fits(tried, world, holder, held.holder) and fits(tried, world, of, held.of)
}

fn tells(tried: Trial, world: World, line: Str, age: Age) -> Bool {
  are_siblings = world.have_same_parents(age.elder, age.younger)
  fate = if are_siblings { ": kept only as the order of the children" } else { ": not kept" }
  comparison = line.strip_prefix("line {age.line}: ")?.strip_suffix(fate) else return false
  (elder, some(younger)) = comparison.cut_text(" is older than ") else return false
  fits(tried, world, elder, age.elder)
    and fits(tried, world, younger, age.younger)
    and (not are_siblings or are_written_in_order(tried, elder, younger))
}

fn are_written_in_order(tried: Trial, elder: Str, younger: Str) -> Bool {
  labels = written_labels(tried)
  any a, first in labels {
    any b, second in labels {
      first == elder
        and second == younger
        and tried.written.have_same_parents(a, b)
        and tried.written.is_older(a, b)
    }
  }
}

// A person's record lists their numbered marriages in order, and a man's are written in that order.
pub fn check_marriage_order(tried: Trial) {
  (world, labels) = (tried.linked_world(), written_labels(tried))
  names = ["first", "second", "third"]
  for early in world.numbers {
    for late in world.numbers.filter(one => world.same(one.of, early.of)) {
      if (names.find(early.name) else 0) >= (names.find(late.name) else 0) { continue }
      candidates =
        List.filled_by(labels.size, id => id).filter(id => fits(tried, world, labels[id], early.of))
      expect candidates.any(id => {
        spouses = gedcom_reader.listed_spouses(tried.records, id)
        any at, one in spouses {
          spouses[at + 1..].any(other => {
            fits(tried, world, labels[one.0], early.holder)
              and fits(tried, world, labels[other.0], late.holder)
              and (early.word == "husband" or one.1 < other.1)
          })
        }
      })
    }
  }
}

// Returns the labels of each two people who "may be" one.
fn offers_in(tried: Trial) -> List<(Text, Text)> {
  var offers = List<(Text, Text)>()
  for line in section_lines(tried, "Kept apart") {
    (unnamed, some(others)) = line.cut_text(" may be ") else panic("each line says who may be whom")
    expect unnamed.contains("(unnamed, ")
    for other in others.split_text(" or ") { offers.push((unnamed, other)) }
  }

  offers
}

// "Kept apart" offers no two people whom the model knows to differ. Their labels may show ranks
// and joins that only a longer count finds, so this goes by the people whom they could stand for.
pub fn check_offers_are_possible(tried: Trial) {
  world = tried.linked_world()
  for (first, second) in offers_in(tried) {
    firsts = world.everyone().filter(id => fits(tried, world, first, id))
    seconds = world.everyone().filter(id => fits(tried, world, second, id))
    if firsts.is_empty() or seconds.is_empty() { continue }
    expect firsts.any(a => seconds.any(b => a != b and world.could_be_one(a, b)))
  }
}

// "Kept apart" has each two people who share a parent or a spouse and could be one person, once.
pub fn check_kept_apart(tried: Trial) {
  (offers, world) = (offers_in(tried), tried.linked_world())
  pairs = world.everyone().flat_map(a => world.everyone().filter(b => a < b).map(b => (a, b)))
  doubles = pairs.filter(((a, b)) => {
    ["father", "mother", "spouse"].any(
      word => world.kin(a, word).any(kin => world.kin(b, word).has(kin))
    ) and world.could_be_one(a, b)
  })

  expect pair_off(offers.size, doubles.size, (offer, double) => {
    ((first, second), (a, b)) = (offers[offer], doubles[double])
    (fits(tried, world, first, a) and fits(tried, world, second, b))
      or (fits(tried, world, first, b) and fits(tried, world, second, a))
  })
}

// Returns true if each of some things can be given one of some others that it matches, with none
// left over.
fn pair_off(count: Int, other_count: Int, matches: fn(Int, Int) -> Bool) -> Bool {
  options = List.filled_by(count, a => {
    List.filled_by(other_count, b => b).filter(b => matches(a, b))
  })

  count == other_count and can_differ(options, [])
}

fn can_differ(options: [List<Int>], taken: [Int]) -> Bool {
  first = options.first() else return true
  first.any(option => not taken.has(option) and can_differ(options[1..], taken + [option]))
}
