// Checks the written tree against the model.
import ./gedcom_reader
import ./model { Statement, World }
import ./trial { Trial }

// Returns the labels of the people whom each path of up to two steps reaches.
fn surroundings(world: World, id: Int) -> List<List<Int>> {
  var reached: List<List<Int>> = [[world.labels[id]]]
  for first in ["father", "mother", "spouse"] {
    near = world.kin(id, first)
    reached.push(near)
    for second in ["father", "mother", "spouse"] {
      reached.push(near.flat_map(label => world.kin(label, second)))
    }
  }

  reached
}

// For each two paths from listed people, says whether they meet. That shows who has been joined.
pub fn meetings(world: World, listed_count: Int) -> List<Bool> {
  ends = List.filled_by(listed_count, id => surroundings(world, id)).flat_map(paths => paths)
  ends.flat_map(a => ends.map(b => a.any(label => b.has(label))))
}

// The tree has the joins that the kept descriptions require and no others, and obeys every rule.
pub fn check_joins(tried: Trial) {
  (made, written) = (tried.made, tried.written)
  required = World(made.people, tried.kept())
  expect required.is_possible() and written.is_possible()
  expect meetings(written, made.people.size) == meetings(required, made.people.size)
  for (elder, younger) in required.ages {
    for a in 0..made.people.size {
      for b in 0..made.people.size {
        if required.same(a, elder) and required.same(b, younger) {
          expect not World { ..written, ages: written.ages + [(a, b)] }.has_loop()
        }
      }
    }
  }
}

// Each description that isn't in the report can be followed through the written tree.
pub fn check_kept_are_true(tried: Trial) {
  for statement in tried.kept() {
    routes = tried.written.routes(statement.anchor, statement.words)
    expect routes.any(route => route.last() == statement.subject)
  }
}

// A description that's taken to be true already follows from the links alone.
pub fn check_already_true(tried: Trial) {
  for fate in tried.fates {
    :already_true(statement) = fate else continue
    expect route_that_shows(tried.linked_world(), statement) is not none
  }
}

// Returns a route by which the statement holds, whoever turns out to be the same person.
pub fn route_that_shows(world: World, statement: Statement) -> List<Int>? {
  world.routes(statement.anchor, statement.words).first_where(route => {
    world.same(route[route.size - 1], statement.subject)
      and statement.ages.all(pair => world.is_older(route[pair.0], route[pair.1]))
      and statement.holdings(route).all(held => world.implies(held))
      and every at, word in statement.words {
        word is not "brother" | "sister" | "sibling"
          or not world.could_be_one(route[at], route[at + 1])
      }
  })
}

// The tree has the people whom the links call for and no others, and the listed ones come first.
pub fn check_people(tried: Trial) {
  (world, count) = (tried.linked_world(), tried.made.people.size)
  expect census(tried.written, count) == census(world, count)

  unnamed = world.everyone().filter(id => {
    not world.is_listed(id)
      and (world.is_mentioned(id)
        or not world.kin(id, "spouse").any(other => world.is_mentioned(other)))
  })

  names = tried.made.namings.map(naming => naming.name) + unnamed.map(_ => Text())
  expect gedcom_reader.values(tried.records, "NAME")[1..]
    == names.map(name => if name.is_empty() { "Unknown" } else { name[..] })
}

// Gives each person's line, if they have one, their sex, and how many parents, spouses and children
// they have.
fn census(world: World, listed_count: Int) -> List<Text> {
  rows = world.everyone().map(id => {
    line = world.labels[..listed_count].find(id) else -1
    counts = ["father", "spouse", "child"].map(word => Set.of(world.kin(id, word)).size)
    "{line} {world.has_sex(id, true)} {world.has_sex(id, false)} {counts}"
  })

  rows.sorted()
}
