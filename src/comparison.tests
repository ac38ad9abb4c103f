// Compares the program with the model, on small random lists that are often contradictory.
import ./gedcom
import ./listing { Listing }
import ./model { Person, Statement, World }
import ./model_list { Sample, read_list, terms }
import ./report
import ./resolve { Outcome }
import ./samples
import ./vocabulary

// Returns the model's statement for one of the program's readings.
fn statement_of(list: Listing, made: Sample, at: Int, chosen: Int) -> Statement {
  reading = list.descriptions[at].readings[chosen]
  words = reading.meaning.steps.map(step => {
    owner = if step.move != :child { "" } else if step.from == :male { "his " } else { "her " }
    "{owner}{step.word()}"
  })

  found = made.choices[at].ways.filter(way => way.anchor == reading.anchor and way.words == words)
  expect found.size == 1
  found[0]
}

// Returns the labels of the people whom each path of up to two steps reaches.
fn surroundings(world: World, id: Int) -> List<List<Int>> {
  var reached: List<List<Int>> = [[world.labels[id]]]
  for first in ["father", "mother", "spouse"] {
    near = world.kin(id, first)
    reached.push(near)
    for second in ["father", "mother", "spouse"] {
      reached.push(near.flat_map(label => world.kin(label, second)))
    }
  }

  reached
}

// For each two paths from listed people, says whether they meet. That shows who has been joined.
fn meetings(world: World, listed_count: Int) -> List<Bool> {
  ends = List.filled_by(listed_count, id => surroundings(world, id)).flat_map(paths => paths)
  ends.flat_map(a => ends.map(b => a.any(label => b.has(label))))
}

// What the tree says: the statements that it kept, and the listed people's sexes.
data Facts { people: List<Person>, kept: List<Statement>, sexes: List<(Int, Bool)> }

fn Facts.along_with(self, more: [Statement]) -> World { World(@people, @kept + more, @sexes) }

// Returns true if the statement takes a known woman for a father, or a known man for a mother.
fn Facts.mistakes_parent(self, statement: Statement) -> Bool {
  (statement.words[0].starts_with("his ") and @sexes.has((statement.anchor, false)))
    or (statement.words[0].starts_with("her ") and @sexes.has((statement.anchor, true)))
}

// Returns the listed people whom a reason names, in order.
fn named_in(reason: Str) -> List<Int> {
  reason.split_text("(line ")[1..].filter_map(rest => (try rest.cut(')').0.to_int()) - 1)
}

// Returns true if the model finds the reason's obstacle when it reads the words in one of these
// ways. A listed person's sex has to clash in all of them.
fn is_real(reason: Str, ways: [Statement], facts: Facts, made: Sample) -> Bool {
  named = named_in(reason)
  worlds = ways.map(way => facts.along_with([way]))
  if reason.ends_with("both a man and a woman") {
    if named is [blamed] { return worlds.all(world => world.has_both_sexes(blamed)) }
    return worlds.any(world => world.sexes.any(sex => world.has_both_sexes(sex.0)))
  }

  if reason.cut_text(" couldn't then be ").1 is some(text) {
    rival = made.choices.first_where(one => one.subject == named[0] and one.text == text)
      else return false
    return ways.any(way => {
      rival.ways.all(other => not facts.along_with([way, other]).is_possible())
    })
  }

  worlds.any(world => {
    if reason.contains(" both ") {
      return world.same(named[named.size - 2], named[named.size - 1])
    }

    if reason.ends_with("their own brother or sister") { return world.has_own_sibling() }
    if reason.ends_with("their own ancestor") { return World { ..world, ages: [] }.has_loop() }
    if reason.ends_with("older than themselves") { return world.has_loop() }
    reason.contains(" would be married") and world.has_close_marriage()
  })
}

// Returns the report's "but" and "not" lines whose reason isn't a real obstacle to those words.
fn false_reasons(lines: [Text], facts: Facts, made: Sample) -> List<Text> {
  var found = List<Text>(), heading = ""
  for line in lines {
    if line.starts_with("  line ") { heading = line }
    if not line.starts_with("    but ") and not line.starts_with("    not ") { continue }
    choice = made.choices.first_where(one => heading == "  {made.heading(one)}")
      else panic("a reason comes under its description")
    (wording, reason) = match line[8..].cut_text(": ") {
      (meaning, some(rest)) => (meaning, rest)
      (whole, none) => (choice.text[..], whole)
    }

    ways = choice.ways.filter(way => way.wording == wording and not facts.mistakes_parent(way))
    if ways.is_empty() or not is_real(reason, ways, facts, made) { found.push(line) }
  }

  found
}

// Returns the outcomes, once it has checked them, the tree and the report's reasons.
fn compare(text: Str) -> List<Outcome> {
  made = read_list(text)
  list = listing.parse(text, vocabulary.parse(terms))
  resolution = resolve.resolve(list)
  written = model.read_gedcom(gedcom.write(resolution.family.tree()))
  var kept = List<Statement>()
  for at, outcome in resolution.outcomes {
    if outcome is :linked(chosen) | :already_true(chosen) {
      kept.push(statement_of(list, made, at, chosen))
    }
  }

  // The tree has the joins that the kept descriptions require and no others, and obeys every rule.
  required = World(made.people, kept)
  expect required.is_possible() and written.is_possible()
  expect meetings(written, made.people.size) == meetings(required, made.people.size)
  for (elder, younger) in required.ages {
    for a in 0..made.people.size {
      for b in 0..made.people.size {
        if required.same(a, elder) and required.same(b, younger) {
          expect not World { ..written, ages: written.ages + [(a, b)] }.has_loop()
        }
      }
    }
  }

  sexes = written.sexes.filter(sex => sex.0 < made.people.size)
  facts = Facts { people: made.people, kept, sexes }
  expect false_reasons(report.write(list, resolution).lines, facts, made) == []

  for at, outcome in resolution.outcomes {
    choice = made.choices[at].ways
    match outcome {
      :linked(chosen) => {
        others = choice.filter(statement => statement != statement_of(list, made, at, chosen))
        rest = made.ways()[..at] + made.ways()[at + 1..]
        expect not model.is_possible(made.people, [], [others] + rest)
      }
      :ambiguous(_) => expect choice.count(one => facts.along_with([one]).is_possible()) > 1
      :contradicted(_) => expect not model.is_possible(made.people, [], made.ways())
      :already_true(_) => {}
    }
  }

  resolution.outcomes
}

test "the tree and each decision agree with the model" (seed: u32) {
  _ = compare(samples.common(seed))
}

test "unnamed relatives marry as often as the model allows, whoever has remarried" (
  seed: u32,
  is_male: Bool?,
) {
  _ = compare(samples.with_remarriage(seed, is_male))
}

test "the model finds each obstacle to a reading that would join several listed people" {
  _ = compare("""
    P0 (m):
    P1:
    P2 (remarried): P0's sister's father's son; P4's spouse
    P3: P1's spouse's mother; P1's son's father
    P4: P1's spouse's spouse; P2's spouse's sister
    Remarried (remarried):
    """)
}

test "the report gives a real reason against anyone's child" (seed: u32) {
  _ = compare(samples.with_children(seed))
}

test "the model agrees on tags, ranks, lines without a name, and every kind of word" (seed: u32) {
  _ = compare(samples.varied(seed))
}

test "the samples reach every kind of decision" {
  set_time_limit(120s)
  var settled = 0, already_true = 0, ambiguous = 0, contradicted = 0
  for seed in 0..1000 {
    made = read_list(samples.common(u32(seed)))
    for at, outcome in compare(made.text) {
      match outcome {
        :linked(_) => if made.choices[at].ways.size > 2 { settled += 1 }
        :already_true(_) => already_true += 1
        :ambiguous(_) => ambiguous += 1
        :contradicted(_) => contradicted += 1
      }
    }
  }

  expect [settled, already_true, ambiguous, contradicted].all(count => count >= 20)
}

// Changes one byte of a list, or cuts the list off there.
test "a damaged list is refused or gives a possible tree" (seed: u32, position: u16, byte: u8?) {
  var damaged = copy each(samples.common(seed), samples.varied(seed)).bytes
  at = Int(position) % damaged.size
  if byte is some(replacement) { damaged[at] = replacement } else { damaged.truncate(at) }
  list = listing.parse(damaged.utf8_lossy(), vocabulary.parse(terms)) catch _ { return }
  expect model.read_gedcom(gedcom.write(resolve.resolve(list).family.tree())).is_possible()
}
