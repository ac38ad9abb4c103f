// Compares the program with the model, on small random lists that are often contradictory.
import random
import ./gedcom
import ./listing { Listing }
import ./model { Person, Statement, World }
import ./report
import ./resolve { Outcome }
import ./vocabulary

const terms = """
  thatha = father's father | mother's father
  babai = father's younger brother | mother's sister's husband
  vadina = elder brother's wife | spouse's sister
  """

const words: List<Text> = [
  "father", "mother", "parent", "husband", "wife", "spouse", "brother", "sister", "elder brother",
  "younger sister", "son", "daughter", "thatha", "babai", "vadina",
]

// Long chains of these often lead to one person's spouse by two ways.
const marriage_words: List<Text> = ["father", "mother", "spouse", "spouse", "son", "sister"]

// The model's own account of each word, with | between meanings and a comma between steps.
table in_model(word: Str) -> Text {
  "parent"   => "father|mother"
  "spouse"   => "husband|wife"
  "son"      => "his son|her son"
  "daughter" => "his daughter|her daughter"
  "thatha"   => "father,father|mother,father"
  "babai"    => "father,younger brother|mother,sister,husband"
  "vadina"   => "elder brother,wife|husband,sister|wife,sister"
  else       => word
}

// These make a step from a parent to a child, often from someone whose sex isn't marked.
const child_words: List<Text> = ["son", "daughter", "son", "father", "mother", "spouse", "vadina"]

// `choices` has the ways to read each description.
data Sample { text: Text, people: List<Person>, choices: List<List<Statement>> }

fn sample(seed: u32, pool: [Text] = words, max_chain: Int = 2) -> Sample {
  var rng = random.new(seed)
  count = 2 + rng.below(4)
  names = List.filled_by(count, id => if rng.below(6) == 0 { "Twin" } else { "P{id}" })
  var made = Sample { text: "", people: [], choices: [] }
  for subject, name in names {
    is_male: Bool? = if rng.below(3) == 0 { rng.below(2) == 0 } else { none }
    made.start_line(name, Person { is_male, is_remarried: rng.below(10) == 0 })
    for _ in 0..rng.below(3) {
      other = (subject + 1 + rng.below(count - 1)) % count
      chain = List.filled_by(1 + rng.below(max_chain), _ => copy pool[rng.below(pool.size)])
      made.text.add(" {names[other]}'s {chain.join("'s ")};")
      anchors =
        List.filled_by(count, id => id).filter(id => id != subject and names[id] == names[other])
      made.choices.push(statements(subject, anchors, chain))
    }

    made.text.add("\n")
  }

  made
}

fn Sample.start_line(edit self, name: Str, person: Person) {
  var marks = List<Text>()
  if person.is_male is some(male) {
    marks.push(if male { "m" } else { "f" })
  }

  if person.is_remarried { marks.push("remarried") }
  @people.push(person)
  @text.add("{name} ({marks.join(",")}):")
}

fn statements(subject: Int, anchors: [Int], chain: [Text]) -> List<Statement> {
  var found = anchors.map(anchor => Statement { subject, anchor, words: [] })
  for word in chain {
    found = found.flat_map(start => {
      in_model(word).split('|').map(meaning => {
        Statement { ..start, words: start.words + meaning.split(',').map(step => "{step}") }
      })
    })
  }

  found
}

// Puts one of the program's readings in the model's words.
fn statement_of(list: Listing, at: Int, chosen: Int) -> Statement {
  reading = list.descriptions[at].readings[chosen]
  var steps = List<Text>()
  for index, word in reading.meaning.text.split_text("'s ") {
    step = reading.meaning.steps[index]
    owner = if step.move != :child { "" } else if step.from == :male { "his " } else { "her " }
    steps.push("{owner}{word}")
  }

  Statement { subject: list.descriptions[at].subject, anchor: reading.anchor, words: steps }
}

// Returns the labels of the people whom each path of up to two steps reaches.
fn surroundings(world: World, id: Int) -> List<List<Int>> {
  var reached: List<List<Int>> = [[world.labels[id]]]
  for first in ["father", "mother", "spouse"] {
    near = world.kin(id, first)
    reached.push(near)
    for second in ["father", "mother", "spouse"] {
      reached.push(near.flat_map(label => world.kin(label, second)))
    }
  }

  reached
}

// For each two paths from listed people, says whether they meet. That shows who has been joined.
fn meetings(world: World, listed_count: Int) -> List<Bool> {
  ends = List.filled_by(listed_count, id => surroundings(world, id)).flat_map(paths => paths)
  ends.flat_map(a => ends.map(b => a.any(label => b.has(label))))
}

// What the tree says: the statements that it kept, and the listed people's sexes.
data Facts { people: List<Person>, kept: List<Statement>, sexes: List<(Int, Bool)> }

fn Facts.along_with(self, more: [Statement]) -> World { World(@people, @kept + more, @sexes) }

// Returns true if the statement takes a known woman for a father, or a known man for a mother.
fn Facts.mistakes_parent(self, statement: Statement) -> Bool {
  (statement.words[0].starts_with("his ") and @sexes.has((statement.anchor, false)))
    or (statement.words[0].starts_with("her ") and @sexes.has((statement.anchor, true)))
}

// Returns true if these are the report's words for the statement, as in "Twin's son" or
// "Twin's son (the Twin of line 2)".
fn is_worded(list: Listing, statement: Statement, wording: Str) -> Bool {
  name = list.entries[statement.anchor].name
  steps = statement.words.map(word => "{word.trim_prefix("his ").trim_prefix("her ")}")
  plain = "{name}'s {steps.join("'s ")}"
  wording == plain or wording == "{plain} (the {name} of line {statement.anchor + 1})"
}

// Returns the listed people whom a reason names, in order.
fn named_in(reason: Str) -> List<Int> {
  reason.split_text("(line ")[1..].filter_map(rest => (try rest.cut(')').0.to_int()) - 1)
}

// Returns true if the model finds the reason's obstacle when it reads the words in one of these
// ways. A listed person's sex has to clash in all of them.
fn is_real(reason: Str, ways: [Statement], facts: Facts, list: Listing, made: Sample) -> Bool {
  named = named_in(reason)
  worlds = ways.map(way => facts.along_with([way]))
  if reason.ends_with("both a man and a woman") {
    if named is [blamed] { return worlds.all(world => world.has_both_sexes(blamed)) }
    return worlds.any(world => world.sexes.any(sex => world.has_both_sexes(sex.0)))
  }

  if reason.cut_text(" couldn't then be ").1 is some(text) {
    rival = list.descriptions.find_where(one => one.subject == named[0] and one.text == text)
      else return false
    return ways.any(way => {
      made.choices[rival].all(other => not facts.along_with([way, other]).is_possible())
    })
  }

  worlds.any(world => {
    if reason.contains(" both ") {
      return world.same(named[named.size - 2], named[named.size - 1])
    }

    if reason.ends_with("their own brother or sister") { return world.has_own_sibling() }
    if reason.ends_with("their own ancestor") { return World { ..world, ages: [] }.has_loop() }
    if reason.ends_with("older than themselves") { return world.has_loop() }
    reason.contains(" would be married") and world.has_close_marriage()
  })
}

// Returns the report's "but" and "not" lines whose reason isn't a real obstacle to those words.
fn false_reasons(lines: [Text], facts: Facts, list: Listing, made: Sample) -> List<Text> {
  var found = List<Text>(), heading = ""
  for line in lines {
    if line.starts_with("  line ") { heading = line }
    if not line.starts_with("    but ") and not line.starts_with("    not ") { continue }
    at = list.descriptions.find_where(one => {
      heading == "  line {one.subject + 1}: {list.entries[one.subject].name} is {one.text}"
    }) else panic("a reason comes under its description")

    (wording, reason) = match line[8..].cut_text(": ") {
      (meaning, some(rest)) => (meaning, rest)
      (whole, none) => (list.descriptions[at].text[..], whole)
    }

    ways = made.choices[at].filter(
      way => is_worded(list, way, wording) and not facts.mistakes_parent(way)
    )
    if ways.is_empty() or not is_real(reason, ways, facts, list, made) { found.push(line) }
  }

  found
}

// Returns the outcomes, once it has checked them, the tree and the report's reasons.
fn compare(made: Sample) -> List<Outcome> {
  list = listing.parse(made.text, vocabulary.parse(terms))
  resolution = resolve.resolve(list)
  written = model.read_gedcom(gedcom.write(resolution.family.tree()))
  var kept = List<Statement>()
  for at, outcome in resolution.outcomes {
    if outcome is :linked(chosen) | :already_true(chosen) {
      kept.push(statement_of(list, at, chosen))
      expect made.choices[at].has(statement_of(list, at, chosen))
    }
  }

  // The tree has the joins that the kept descriptions require and no others, and obeys every rule.
  required = World(made.people, kept)
  expect required.is_possible() and written.is_possible()
  expect meetings(written, made.people.size) == meetings(required, made.people.size)
  for (elder, younger) in required.ages {
    for a in 0..made.people.size {
      for b in 0..made.people.size {
        if required.same(a, elder) and required.same(b, younger) {
          expect not World { ..written, ages: written.ages + [(a, b)] }.has_loop()
        }
      }
    }
  }

  sexes = written.sexes.filter(sex => sex.0 < made.people.size)
  facts = Facts { people: made.people, kept, sexes }
  expect false_reasons(report.write(list, resolution).lines, facts, list, made) == []

  for at, outcome in resolution.outcomes {
    choice = made.choices[at]
    match outcome {
      :linked(chosen) => {
        others = choice.filter(statement => statement != statement_of(list, at, chosen))
        rest = made.choices[..at] + made.choices[at + 1..]
        expect not model.is_possible(made.people, [], [others] + rest)
      }
      :ambiguous(_) => expect choice.count(one => facts.along_with([one]).is_possible()) > 1
      :contradicted(_) => expect not model.is_possible(made.people, [], made.choices)
      :already_true(_) => {}
    }
  }

  resolution.outcomes
}

test "the tree and each decision agree with the model" (seed: u32) { _ = compare(sample(seed)) }

fn sample_with_remarriage(seed: u32, is_male: Bool?) -> Sample {
  var made = sample(seed, marriage_words, max_chain: 3)
  made.start_line("Remarried", Person { is_male, is_remarried: true })
  made
}

test "unnamed relatives marry as often as the model allows, whoever has remarried" (
  seed: u32,
  is_male: Bool?,
) {
  _ = compare(sample_with_remarriage(seed, is_male))
}

test "the model finds each obstacle to a reading that would join several listed people" {
  _ = compare(sample_with_remarriage(854009829, none))
}

test "the report gives a real reason against anyone's child" (seed: u32) {
  _ = compare(sample(seed, child_words, max_chain: 3))
}

test "the samples reach every kind of decision" {
  set_time_limit(120s)
  var settled = 0, already_true = 0, ambiguous = 0, contradicted = 0
  for seed in 0..1000 {
    made = sample(u32(seed))
    for at, outcome in compare(made) {
      match outcome {
        :linked(_) => if made.choices[at].size > 2 { settled += 1 }
        :already_true(_) => already_true += 1
        :ambiguous(_) => ambiguous += 1
        :contradicted(_) => contradicted += 1
      }
    }
  }

  expect [settled, already_true, ambiguous, contradicted].all(count => count >= 20)
}

// Changes one byte of a list, or cuts the list off there.
test "a damaged list is refused or gives a possible tree" (seed: u32, position: u16, byte: u8?) {
  var damaged = copy sample(seed).text.bytes
  at = Int(position) % damaged.size
  if byte is some(replacement) { damaged[at] = replacement } else { damaged.truncate(at) }
  list = listing.parse(damaged.utf8_lossy(), vocabulary.parse(terms)) catch _ { return }
  expect model.read_gedcom(gedcom.write(resolve.resolve(list).family.tree())).is_possible()
}
