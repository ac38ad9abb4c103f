// Compares the program with the model, on small random lists that are often contradictory.
import random
import ./gedcom
import ./listing { Listing }
import ./model { Person, Statement, World }
import ./resolve { Outcome }
import ./vocabulary

const terms = """
  thatha = father's father | mother's father
  babai = father's younger brother | mother's sister's husband
  vadina = elder brother's wife | spouse's sister
  """

const words: List<Text> = [
  "father", "mother", "parent", "husband", "wife", "spouse", "brother", "sister", "elder brother",
  "younger sister", "son", "daughter", "thatha", "babai", "vadina",
]

// Long chains of these often lead to one person's spouse by two ways.
const marriage_words: List<Text> = ["father", "mother", "spouse", "spouse", "son", "sister"]

// The model's own account of each word, with | between meanings and a comma between steps.
table in_model(word: Str) -> Text {
  "parent"   => "father|mother"
  "spouse"   => "husband|wife"
  "son"      => "his son|her son"
  "daughter" => "his daughter|her daughter"
  "thatha"   => "father,father|mother,father"
  "babai"    => "father,younger brother|mother,sister,husband"
  "vadina"   => "elder brother,wife|husband,sister|wife,sister"
  else       => word
}

// `choices` has the ways to read each description.
data Sample { text: Text, people: List<Person>, choices: List<List<Statement>> }

fn sample(seed: u32, pool: [Text] = words, max_chain: Int = 2) -> Sample {
  var rng = random.new(seed)
  count = 2 + rng.below(4)
  names = List.filled_by(count, id => if rng.below(6) == 0 { "Twin" } else { "P{id}" })
  var made = Sample { text: "", people: [], choices: [] }
  for subject, name in names {
    is_male: Bool? = if rng.below(3) == 0 { rng.below(2) == 0 } else { none }
    made.start_line(name, Person { is_male, is_remarried: rng.below(10) == 0 })
    for _ in 0..rng.below(3) {
      other = (subject + 1 + rng.below(count - 1)) % count
      chain = List.filled_by(1 + rng.below(max_chain), _ => copy pool[rng.below(pool.size)])
      made.text.add(" {names[other]}'s {chain.join("'s ")};")
      anchors =
        List.filled_by(count, id => id).filter(id => id != subject and names[id] == names[other])
      made.choices.push(statements(subject, anchors, chain))
    }

    made.text.add("\n")
  }

  made
}

fn Sample.start_line(edit self, name: Str, person: Person) {
  var marks = List<Text>()
  if person.is_male is some(male) {
    marks.push(if male { "m" } else { "f" })
  }

  if person.is_remarried { marks.push("remarried") }
  @people.push(person)
  @text.add("{name} ({marks.join(",")}):")
}

fn statements(subject: Int, anchors: [Int], chain: [Text]) -> List<Statement> {
  var found = anchors.map(anchor => Statement { subject, anchor, words: [] })
  for word in chain {
    found = found.flat_map(start => {
      in_model(word).split('|').map(meaning => {
        Statement { ..start, words: start.words + meaning.split(',').map(step => "{step}") }
      })
    })
  }

  found
}

// Puts one of the program's readings in the model's words.
fn statement_of(list: Listing, at: Int, chosen: Int) -> Statement {
  reading = list.descriptions[at].readings[chosen]
  var steps = List<Text>()
  for index, word in reading.meaning.text.split_text("'s ") {
    step = reading.meaning.steps[index]
    owner = if step.move != :child { "" } else if step.from == :male { "his " } else { "her " }
    steps.push("{owner}{word}")
  }

  Statement { subject: list.descriptions[at].subject, anchor: reading.anchor, words: steps }
}

// Returns the labels of the people whom each path of up to two steps reaches.
fn surroundings(world: World, id: Int) -> List<List<Int>> {
  var reached: List<List<Int>> = [[world.labels[id]]]
  for first in ["father", "mother", "spouse"] {
    near = world.kin(id, first)
    reached.push(near)
    for second in ["father", "mother", "spouse"] {
      reached.push(near.flat_map(label => world.kin(label, second)))
    }
  }

  reached
}

// For each two paths from listed people, says whether they meet. That shows who has been joined.
fn meetings(world: World, listed_count: Int) -> List<Bool> {
  ends = List.filled_by(listed_count, id => surroundings(world, id)).flat_map(paths => paths)
  ends.flat_map(a => ends.map(b => a.any(label => b.has(label))))
}

// Returns the outcomes, once it has checked them and the tree.
fn compare(made: Sample) -> List<Outcome> {
  list = listing.parse(made.text, vocabulary.parse(terms))
  resolution = resolve.resolve(list)
  written = model.read_gedcom(gedcom.write(resolution.family.tree()))
  var kept = List<Statement>()
  for at, outcome in resolution.outcomes {
    if outcome is :linked(chosen) | :already_true(chosen) {
      kept.push(statement_of(list, at, chosen))
      expect made.choices[at].has(statement_of(list, at, chosen))
    }
  }

  // The tree has the joins that the kept descriptions require and no others, and obeys every rule.
  required = World(made.people, kept)
  expect required.is_possible() and written.is_possible()
  expect meetings(written, made.people.size) == meetings(required, made.people.size)
  for (elder, younger) in required.ages {
    for a in 0..made.people.size {
      for b in 0..made.people.size {
        if required.same(a, elder) and required.same(b, younger) {
          expect not World { ..written, ages: written.ages + [(a, b)] }.has_loop()
        }
      }
    }
  }

  sexes = written.sexes.filter(sex => sex.0 < made.people.size)
  for at, outcome in resolution.outcomes {
    choice = made.choices[at]
    match outcome {
      :linked(chosen) => {
        others = choice.filter(statement => statement != statement_of(list, at, chosen))
        rest = made.choices[..at] + made.choices[at + 1..]
        expect not model.is_possible(made.people, [], [others] + rest)
      }
      :ambiguous(_) => {
        expect choice.count(one => World(made.people, kept + [one], sexes).is_possible()) > 1
      }
      :contradicted(_) => expect not model.is_possible(made.people, [], made.choices)
      :already_true(_) => {}
    }
  }

  resolution.outcomes
}

test "the tree and each decision agree with the model" (seed: u32) { _ = compare(sample(seed)) }

test "unnamed relatives marry as often as the model allows, whoever has remarried" (
  seed: u32,
  is_male: Bool?,
) {
  var made = sample(seed, marriage_words, max_chain: 3)
  made.start_line("Remarried", Person { is_male, is_remarried: true })
  _ = compare(made)
}

test "the samples reach every kind of decision" {
  set_time_limit(120s)
  var settled = 0, already_true = 0, ambiguous = 0, contradicted = 0
  for seed in 0..1000 {
    made = sample(u32(seed))
    for at, outcome in compare(made) {
      match outcome {
        :linked(_) => if made.choices[at].size > 2 { settled += 1 }
        :already_true(_) => already_true += 1
        :ambiguous(_) => ambiguous += 1
        :contradicted(_) => contradicted += 1
      }
    }
  }

  expect [settled, already_true, ambiguous, contradicted].all(count => count >= 20)
}

// Changes one byte of a list, or cuts the list off there.
test "a damaged list is refused or gives a possible tree" (seed: u32, position: u16, byte: u8?) {
  var damaged = copy sample(seed).text.bytes
  at = Int(position) % damaged.size
  if byte is some(replacement) { damaged[at] = replacement } else { damaged.truncate(at) }
  list = listing.parse(damaged.utf8_lossy(), vocabulary.parse(terms)) catch _ { return }
  expect model.read_gedcom(gedcom.write(resolve.resolve(list).family.tree())).is_possible()
}
