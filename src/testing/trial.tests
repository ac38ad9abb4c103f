// What the program made of one list, in the model's terms.
import system
import ../gedcom
import ../listing { Reading }
import ../report { Report }
import ../resolve
import ../vocabulary
import ./gedcom_reader
import ./model { Statement, World }
import ./model_list { Choice, Sample, read_list, terms }

pub type Fate = linked(Statement) | already_true(Statement) | ambiguous | contradicted

pub data Trial {
  made: Sample,
  fates: List<Fate>,  // One for each description.
  is_doubted: List<Bool>,
  records: Text,
  report: Report,
  written: World,            // The records, read back.
  sexes: List<(Int, Bool)>,  // Those that the records give to listed people.
}

pub fn Trial.new(text: Str) -> Trial {
  made = read_list(text)
  list = listing.parse(text, vocabulary.parse(terms))
  resolution = resolve.resolve(list)
  expect resolution.outcomes.size == made.choices.size

  fates = List.filled_by(made.choices.size, at => {
    (choice, readings) = (made.choices[at], list.descriptions[at].readings)
    match resolution.outcomes[at] {
      :linked(chosen) => Fate.linked(statement_of(readings[chosen], choice))
      :already_true(chosen) => :already_true(statement_of(readings[chosen], choice))
      :ambiguous(_) => :ambiguous
      :contradicted(_) => :contradicted
    }
  })

  records = gedcom.write(resolution.family.tree())
  written = gedcom_reader.world_of(records)
  sexes = written.sexes.filter(sex => sex.0 < made.people.size)
  findings = report.write(list, resolution)
  Trial {
    made,
    fates,
    is_doubted: resolution.is_doubted,
    records,
    report: findings,
    written,
    sexes,
  }
}

// Logs the list first, so that a test which fails shows it.
pub fn logged_trial(text: Str) -> Trial {
  for line in text.lines() { Log.line("{system.unquoted_line(line)}") }
  Trial(text)
}

// Returns the model's statement for one of the program's readings.
fn statement_of(reading: Reading, choice: Choice) -> Statement {
  words = reading.meaning.steps.map(step => {
    owner = if step.move != :child { "" } else if step.from == :male { "his " } else { "her " }
    "{owner}{step.word()}"
  })

  numbers = reading.meaning.steps.filter_map(step => step.number).map(number => "{number.name}")
  found = choice.ways.filter(way => {
    numbered = way.places.filter(place => way.words[place.at] is "wife" | "husband")
    way.anchor == reading.anchor
      and way.words == words
      and numbered.map(place => place.name) == numbers
  })

  expect found.size == 1
  found[0]
}

pub fn Fate.kept(self) -> Statement? {
  if self is :linked(statement) | :already_true(statement) { statement } else { none }
}

// Returns the statements that the program says are true in the tree.
pub fn Trial.kept(self) -> List<Statement> { @fates.filter_map(fate => fate.kept()) }

pub fn Trial.linked(self) -> List<Statement> {
  @fates.filter(fate => fate is :linked(_)).filter_map(fate => fate.kept())
}

// Returns the world that the tree should be. A statement that was already true adds nobody to it.
pub fn Trial.linked_world(self) -> World { World(@made.people, @linked(), @sexes) }

// Returns the world in which these statements are true, as well as what the tree says.
pub fn Trial.along_with(self, more: [Statement]) -> World {
  World(@made.people, @kept() + more, @sexes)
}

// Returns the descriptions that came to this end.
pub fn Trial.choices_that_are(self, fate: Fate) -> List<Choice> {
  List
    .filled_by(@fates.size, at => at)
    .filter(at => @fates[at] == fate)
    .map(at => @made.choices[at])
}

// Returns true if the statement leaves no way to read the other description.
pub fn Trial.excludes(self, way: Statement, other: Choice) -> Bool {
  other.ways.all(rival => not @along_with([way, rival]).is_possible())
}
