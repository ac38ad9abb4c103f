import ./testing/model_list
import ./testing/samples

fn mistakes_in(text: Str) -> List<Text> {
  _ = parse(text, vocabulary.basic()) catch e {
    return e.all.map(mistake => "{mistake.line}: {mistake.message}")
  }

  []
}

test "a line has a name, and may have a tag and marks" {
  [ravi, lakshmi] = parse(
    "Ravi Kumar\nLakshmi [Warangal] (F, remarried)",
    vocabulary.basic(),
  ).entries else panic("expected two entries")
  expect ravi == Entry { line: Line { number: 1, text: "Ravi Kumar" }, name: "Ravi Kumar" }
  expect lakshmi.name == "Lakshmi" and lakshmi.tag == "Warangal"
  expect lakshmi.sex == :female and lakshmi.is_remarried
}

test "every bad line is reported" {
  expect mistakes_in("Ravi (m, f)\nSita\nAnil (m) [2]") == [
    "1: unexpected \"f\": the marks are m or f, and remarried. A tag goes in [ ]",
    "3: expected a name, then any [tag], then any (marks)",
  ]
}

test "a tag ends at its matching bracket, so a second one is a mistake" {
  expect mistakes_in("Sita [a] [b]") == ["1: expected a name, then any [tag], then any (marks)"]
  expect mistakes_in("Sita [a]\nSita [a] [b]'s son")
    == ["2: nobody called \"Sita [a] [b]\" has a line in the list"]
}

test "brackets that don't pair up are a line's mistake wherever they are, except in a comment" (
  seed: u32,
  position: u16,
) {
  line = samples.with_tags_reworded(samples.varied(seed), seed).lines()[0].char_list()
  at = Int(position) % (line.size + 1)
  (before, after) = (line[..at].map(c => "{c}").join(""), line[at..].map(c => "{c}").join(""))
  damaged = each("{before}[{after}", "{before}]{after}", "{before}]{after}[")
  expect mistakes_in("# {damaged}\n{damaged}") == ["2: the square brackets don't pair up"]
}

// Each reading, as the positions of its subject and its anchor, and what it says.
fn readings_in(text: Str) -> List<(Int, Int, Text)> {
  parse(text, vocabulary.basic()).descriptions.flat_map(description => {
    description.readings.map(reading => (description.subject, reading.anchor, reading.meaning.text))
  })
}

test "a person may have several descriptions, which may name later lines" {
  expect readings_in("Sita: ravi's mother; Anil's father's sister\nRavi\nAnil:")
    == [(0, 1, "mother"), (0, 2, "father's sister")]
}

test "a description by itself lists a person who has no name" {
  expect readings_in("Ravi\nRavi's father's brother") == [(1, 0, "father's brother")]
}

test "a shared name stands for each of its owners, and a tag picks one" {
  expect readings_in("Sita [a]\nSita [b]\nSita: Sita's mother\nRavi: Sita [B]'s father")
    == [(2, 0, "mother"), (2, 1, "mother"), (2, 2, "mother"), (3, 1, "father")]
}

test "a description needs a listed name and known words" {
  list = """
    Ravi: Ravi's uncle
    Sita: Rvai's wife
    Anil: son of Ravi; Ravi's
    """
  expect mistakes_in(list) == [
    "1: \"uncle\" isn't a kinship word that has been defined",
    "2: nobody called \"Rvai\" has a line in the list",
    "3: expected a description like \"Ravi's father\", not \"son of Ravi\"",
    "3: expected a description like \"Ravi's father\", not \"Ravi's\"",
  ]
}

test "a message names someone by their name and tag, or else by their first description" {
  entries = parse("A\nA [b] (m)\n(f): A's wife; A's son's mother\n(m)", vocabulary.basic()).entries
  expect entries.map(entry => entry.title()) == ["A", "A [b]", "A's wife", "someone"]
}

test "a bad line isn't reported again by the descriptions that name its person" {
  expect mistakes_in("Ravi's father: Suresh\nSita: Suresh's wife")
    == ["1: the name goes before the colon, and the description after it"]
}

test "a name is shared with one that differs only by an invisible character" {
  // Keyboards for Telugu often leave a non-joiner at the end of a word.
  list = "శ్రీనివాస్\nశ్రీనివాస్\u{200c}\nSita: శ్రీనివాస్'s wife"
  expect readings_in(list) == [(2, 0, "wife"), (2, 1, "wife")]
  expect parse(list, vocabulary.basic()).entries[1].name == "శ్రీనివాస్\u{200c}"
}

test "an invisible character doesn't make a person of a blank line or a comment" {
  list = "Ravi\n\u{200b}\n\u{feff}# from a second file\n\u{200f} # pasted"
  expect parse(list, vocabulary.basic()).entries.map(entry => entry.name) == ["Ravi"]
}

const invisibles: List<Text> = [
  "\u{ad}",
  "\u{61c}",
  "\u{200b}",
  "\u{200c}",
  "\u{200d}",
  "\u{200e}",
  "\u{202b}",
  "\u{2060}",
  "\u{2069}",
  "\u{fe0f}",
  "\u{feff}",
]

// Puts some of the text into Telugu letters, and then this after every few characters.
fn disguised(text: Str, invisible: Str, spacing: Int) -> Text {
  var result = ""
  for at, c in text.replace("P", "ప").replace("Twin", "కవల").replace("thatha", "తాత").char_list() {
    if at % spacing == 0 { result.add(invisible) }
    result.push_char(c)
  }

  result
}

// Returns all that the tree's people and links are made from.
fn facts_in(list: Str, terms: Str) -> (List<(Int, Sex?, Bool)>, List<(Int, List<Reading>)>) {
  parsed = parse(list, vocabulary.parse(terms))
  (
    parsed.entries.map(entry => (entry.line.number, entry.sex, entry.is_remarried)),
    parsed.descriptions.map(description => (description.subject, copy description.readings)),
  )
}

test "files that look the same mean the same" (seed: u32, which: u8, gap: u8) {
  list = "# ours\n\n" + samples.varied(seed).replace("TWIN", "Twin")
  (invisible, spacing) = (invisibles[Int(which) % invisibles.size], 1 + Int(gap) % 12)
  terms = model_list.terms
  expect facts_in(disguised(list, invisible, spacing), disguised(terms, invisible, spacing))
    == facts_in(list, terms)
}
