// The model's own reading of a list, which uses none of the program's code. It takes only tidy
// lists in ASCII, with no comments or blank lines.
import ./model { Person, Place, Statement }

pub const terms = """
  thatha = father's father | mother's father
  babai = father's younger brother | mother's sister's husband
  vadina = elder brother's wife | spouse's sister
  menalludu = man's sister's son | woman's brother's son
  parallel-cousin = father's brother's child | mother's elder sister's child
  dayadi = father's brother's child
  bidda = daughter | brother's child
  anna = elder brother
  annayya = elder brother | father's elder brother's son
  thambi = younger brother | father's younger brother's son
  half-brother = father's son
  thammudu = younger brother | younger half-brother
  chelli = man's younger sister
  bava = elder parallel-cousin | elder sister's husband
  bharya = wife
  thalli = father's first wife | father's second bharya
  """

// The model's own account of each word, with | between its meanings.
table definition(word: Str) -> Str? {
  "parent"          => "father|mother"
  "spouse"          => "husband|wife"
  "thatha"          => "father's father|mother's father"
  "babai"           => "father's younger brother|mother's sister's husband"
  "vadina"          => "elder brother's wife|spouse's sister"
  "menalludu"       => "man's sister's son|woman's brother's son"
  "parallel-cousin" => "father's brother's child|mother's elder sister's child"
  "dayadi"          => "father's brother's child"
  "bidda"           => "daughter|brother's child"
  "anna"            => "elder brother"
  "annayya"         => "elder brother|father's elder brother's son"
  "thambi"          => "younger brother|father's younger brother's son"
  "half-brother"    => "father's son"
  "thammudu"        => "younger brother|younger half-brother"
  "chelli"          => "man's younger sister"
  "bava"            => "elder parallel-cousin|elder sister's husband"
  "bharya"          => "wife"
  "thalli"          => "father's first wife|father's second wife"
  else              => none
}

// One way to read some words. `words`, `ages` and `places` are as in a Statement, and `wording` and
// `unused_ranks` are as the report should give them.
data Sense {
  wording: Text,
  words: List<Text>,
  ages: List<(Int, Int)> = [],
  places: List<Place> = [],
  unused_ranks: List<Text> = [],
}

fn senses(phrase: Str) -> List<Sense> {
  if phrase.cut_text("'s ") is (first, some(rest)) {
    return senses(first).flat_map(start => senses(rest).map(end => start.then(end)))
  }

  if phrase.cut(' ') is (prefix, some(noun)) {
    return senses(noun).map(sense => sense.compared(prefix, noun))
  }

  if definition(phrase) is some(meanings) { return meanings.split('|').list().flat_map(senses) }
  owners: List<Str> = if phrase is "son" | "daughter" | "child" { ["his ", "her "] } else { [""] }
  owners.map(owner => Sense { wording: phrase, words: ["{owner}{phrase}"] })
}

fn Sense.then(self, next: Sense) -> Sense {
  Sense {
    wording: "{@wording}'s {next.wording}",
    words: @words + next.words,
    ages: @ages + next.ages.map(pair => (pair.0 + @words.size, pair.1 + @words.size)),
    places: @places + next.places.map(place => Place { ..place, at: place.at + @words.size }),
    unused_ranks: @unused_ranks + next.unused_ranks,
  }
}

fn Sense.compared(self, prefix: Str, noun: Str) -> Sense {
  if prefix is "first" | "second" | "third" and noun is "wife" | "husband" | "spouse" | "bharya" {
    return @ranked(0, prefix)
  }

  is_rank = prefix is not "elder" | "older" | "younger"
  rankable = List.filled_by(@words.size, at => at).filter(at => {
    @words[at].cut(' ').0 is "his" | "her" | "brother" | "sister" | "sibling"
  })

  if is_rank
      and rankable is [at]
      and not @is_parents_child(at)
      and @places.is_empty()
      and @unused_ranks.is_empty() {
    return @ranked(at, if prefix is "oldest" | "first" { "eldest" } else { prefix })
  }

  wording = if @words.size == 1 { "{prefix} {@wording}" } else { "{prefix} ({@wording})" }
  if is_rank
      or noun is not "brother" | "sister" | "sibling" | "parallel-cousin" | "dayadi"
        | "half-brother" {
    return Sense { ..self, wording, unused_ranks: @unused_ranks + [copy wording] }
  }

  pair = if prefix == "younger" { (0, @words.size) } else { (@words.size, 0) }
  Sense { ..self, wording, ages: @ages + [pair] }
}

fn Sense.is_parents_child(self, at: Int) -> Bool {
  at > 0 and @words[at - 1] is "father" | "mother" and @words[at].cut(' ').0 is "his" | "her"
}

fn Sense.ranked(self, at: Int, name: Str) -> Sense {
  var parts = @wording.split_text("'s ").map(part => "{part}")
  parts[at] = "{name} {parts[at]}"
  side = if @ages.has((at + 1, at)) {
    "elder"
  } else if @ages.has((at, at + 1)) {
    "younger"
  } else {
    ""
  }

  Sense { ..self, wording: parts.join("'s "), places: [Place { at, name, side }] }
}

// A description, and the ways to read it.
pub data Choice { subject: Int, text: Text, ways: List<Statement> }

// Returns the wording that just repeats the description, though it may spell a rank differently.
pub fn Choice.own_wording(self) -> Text {
  @ways.map(way => way.wording).first_where(wording => respelled(wording) == respelled(@text))
    else @text
}

fn respelled(text: Str) -> List<Str> {
  text.words().map(word => if word is "oldest" | "first" { "eldest" } else { word })
}

// What a line calls its person. The title is what the report should call them.
pub data Naming { name: Text, tag: Text, title: Text }

pub data Sample { text: Text, namings: List<Naming>, people: List<Person>, choices: List<Choice> }

pub fn read_list(text: Str) -> Sample {
  var made = Sample { text, namings: [], people: [], choices: [] }, phrases = List<(Int, Text)>()
  for subject, line in text.lines() {
    (person, described) = if line.cut(':') is (start, some(rest)) {
      (start, rest)
    } else {
      ("", line)
    }

    own = described.split(';').map(phrase => "{phrase.trim()}").filter(phrase => phrase.size > 0)
    phrases.append(own.map(phrase => (subject, copy phrase)))

    (called, marks) = person.cut('(')
    (name, tag) = name_and_tag(called)
    title: Text = if called.is_blank() { own.first() else "someone" } else { called.trim() }
    made.namings.push(Naming { name, tag, title })
    made.people.push(marked((marks else "").trim_suffix(")").split(',').map(mark => mark.trim())))
  }

  made.choices = phrases.map(((subject, phrase)) => made.choice(subject, phrase))
  made
}

fn name_and_tag(called: Str) -> (Str, Str) {
  (name, tag) = called.cut('[')
  (name.trim(), (tag else "").trim().trim_suffix("]"))
}

fn marked(marks: [Str]) -> Person {
  is_male: Bool? = if marks.has("m") or marks.has("f") { marks.has("m") } else { none }
  Person { is_male, is_remarried: marks.has("remarried") }
}

fn Sample.choice(self, subject: Int, text: Str) -> Choice {
  (called, some(phrase)) = text.cut_text("'s ") else panic("a description starts from someone")
  (name, tag) = name_and_tag(called)
  anchors = @ids().filter(id => {
    @namings[id].name.equals_no_case_ascii(name) and (tag == "" or @namings[id].tag == tag)
  })

  ways = anchors.flat_map(anchor => {
    naming = @namings[anchor]
    which = if anchors.size > 1 { " (the {naming.name} of line {anchor + 1})" } else { "" }
    senses(phrase).map(sense => Statement {
      subject,
      anchor,
      words: sense.words,
      ages: sense.ages,
      places: sense.places,
      unused_ranks: sense.unused_ranks,
      wording: "{naming.title}'s {sense.wording}{which}",
    })
  })

  Choice { subject, text, ways }
}

pub fn Sample.ids(self) -> List<Int> { List.filled_by(@people.size, id => id) }

// Returns the ways to read each description.
pub fn Sample.ways(self) -> List<List<Statement>> { @choices.map(choice => choice.ways) }

// Returns the words that the report should introduce a description with.
pub fn Sample.heading(self, choice: Choice) -> Text {
  naming = @namings[choice.subject]
  who = if naming.name.is_empty() { "" } else { "{naming.title} is " }
  "line {choice.subject + 1}: {who}{choice.text}"
}
