// The model's own reading of a list, which uses none of the program's code. It takes only tidy
// lists, with no blank lines, and a colon on each line.
import ./model { Person, Statement }

pub const terms = """
  thatha = father's father | mother's father
  babai = father's younger brother | mother's sister's husband
  vadina = elder brother's wife | spouse's sister
  """

// The model's own account of each word, with | between meanings and a comma between steps.
table in_model(word: Str) -> Text {
  "parent"   => "father|mother"
  "spouse"   => "husband|wife"
  "son"      => "his son|her son"
  "daughter" => "his daughter|her daughter"
  "thatha"   => "father,father|mother,father"
  "babai"    => "father,younger brother|mother,sister,husband"
  "vadina"   => "elder brother,wife|husband,sister|wife,sister"
  else       => word
}

// A description, and the ways to read it.
pub data Choice { subject: Int, text: Text, ways: List<Statement> }

pub data Sample { text: Text, names: List<Text>, people: List<Person>, choices: List<Choice> }

pub fn read_list(text: Str) -> Sample {
  var made = Sample { text, names: [], people: [], choices: [] }
  for line in text.lines() {
    (name, marks) = line.cut(':').0.cut('(')
    made.names.push(name.trim())
    made.people.push(
      marked((marks else "").trim_suffix(")").split(',').map(mark => "{mark.trim()}"))
    )
  }

  for subject, line in text.lines() {
    for phrase in (line.cut(':').1 else "").split(';') {
      if not phrase.is_blank() { made.choices.push(made.choice(subject, phrase.trim())) }
    }
  }

  made
}

fn marked(marks: [Text]) -> Person {
  is_male: Bool? = if marks.has("m") or marks.has("f") { marks.has("m") } else { none }
  Person { is_male, is_remarried: marks.has("remarried") }
}

fn Sample.choice(self, subject: Int, text: Str) -> Choice {
  parts = text.split_text("'s ")
  anchors = @ids().filter(id => id != subject and @names[id] == parts[0])
  var ways = anchors.map(anchor => Statement { subject, anchor, words: [] })
  for word in parts[1..] {
    ways = ways.flat_map(start => {
      in_model(word).split('|').map(meaning => {
        Statement { ..start, words: start.words + meaning.split(',').map(step => "{step}") }
      })
    })
  }

  Choice { subject, text, ways }
}

pub fn Sample.ids(self) -> List<Int> { List.filled_by(@people.size, id => id) }

// Returns the ways to read each description.
pub fn Sample.ways(self) -> List<List<Statement>> { @choices.map(choice => choice.ways) }
