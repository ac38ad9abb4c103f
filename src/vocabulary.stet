// The kinship words that a list may use, and what each may mean. The family defines its own:
//
//     babai, chinnanna = father's younger brother | mother's younger sister's husband
import graph
import ./kinship { Meaning, Seniority, Step }
import ./source { Line, Mistake, Unreadable }

pub type Vocabulary { defined: Map<Text, List<Meaning>> = Map() }

// Each alternative is a chain of words.
data Definition { line: Int, alternatives: List<List<Text>> }

pub fn basic() -> Vocabulary { Vocabulary {} }

pub fn parse(text: Str) -> Vocabulary {
  claim terminates

  var mistakes = List<Mistake>(), definitions = Map<Text, Definition>()
  for line in source.lines(text, edit mistakes) {
    add_definition(edit definitions, line) catch e {
      mistakes.push(Mistake { line: line.number, message: e.message })
    }
  }

  // A word whose line was refused would otherwise be reported again wherever it's used.
  source.fail_if_any(mistakes)

  var vocabulary = basic()
  for word in definition_order(definitions) {
    definition = definitions.get(word) else panic("only defined words are ordered")
    meanings = vocabulary.meanings_of_any(definition.alternatives) catch e {
      mistakes.push(Mistake { line: definition.line, message: e.message })
      List<Meaning>()
    }

    vocabulary.defined[word] = meanings
  }

  source.fail_if_any(Set.of(mistakes).keys())
  vocabulary
}

fn add_definition(edit definitions: Map<Text, Definition>, line: Line) {
  malformed = Unreadable { message: "expected a definition like \"word = meaning | meaning\"" }
  (spellings, some(meanings)) = line.text.cut('=') else fail malformed
  alternatives = meanings.split('|').map(meaning => source.split_possessives(meaning))
  if alternatives.any(words => words.any(word => word.is_empty())) { fail malformed }

  for spelling in spellings.split(',') {
    word = source.key(spelling)
    if word.is_empty() or word.has('|') or source.split_possessives(word).size > 1 {
      fail malformed
    }

    if kinship.basic_meanings(word) is not none {
      fail Unreadable { message: "\"{word}\" is a basic word, whose meaning can't be changed" }
    }

    if definitions.get(word) is some(earlier) {
      fail Unreadable {
        message: "\"{word}\" is defined on line {earlier.line} too. Put | between its meanings",
      }
    }

    definitions[word] = Definition { line: line.number, alternatives }
  }
}

// Returns the defined words, each after those that its definition uses.
fn definition_order(definitions: Map<Text, Definition>) -> List<Text> {
  var uses = List<(Text, Text)>()
  for word, definition in definitions {
    for words in definition.alternatives {
      for used in words {
        if defined_part(definitions, source.key(used)) is some(key) { uses.push((word, key)) }
      }
    }
  }

  match graph.dependency_order(definitions.keys(), uses) {
    :sorted(words) => words
    :cycle(words) => {
      definition = definitions.get(words[0]) else panic("only defined words are ordered")
      message = "\"{words[0]}\" is defined in terms of itself"
      fail source.Mistakes { all: [Mistake { line: definition.line, message }] }
    }
  }
}

// Returns the defined word in one such as "second elder cousin", if there is one.
fn defined_part(definitions: Map<Text, Definition>, key: Str) -> Text? {
  if definitions.has(key) { return key }
  without_place = if cut_place(key) is some((_, _, rest)) { rest } else { key }
  if definitions.has(without_place) { return without_place }
  (_, _, plain) = try cut_comparison(without_place)
  if definitions.has(plain) { plain } else { none }
}

fn Vocabulary.meanings_of_any(self, alternatives: [List<Text>]) -> List<Meaning> {
  without_repeats(alternatives.flat_map(words => @meanings(words)))
}

// A meaning that's given twice is still one meaning, however it's worded. The first wording stays.
fn without_repeats(meanings: [Meaning]) -> List<Meaning> {
  claim result.all_distinct(meaning => (meaning.steps, meaning.seniorities))

  var kept = List<Meaning>(), seen = Set<(List<Step>, List<Seniority>)>()
  for meaning in meanings {
    invariant every each in kept { seen.has((each.steps, each.seniorities)) }

    if seen.add((meaning.steps, meaning.seniorities)) { kept.push(meaning) }
  }

  kept
}

// Returns all that a chain of words, such as the two in "father's brother", may mean.
pub fn Vocabulary.meanings(self, words: [Text]) -> List<Meaning> {
  require words.size > 0

  // No two of them have the same steps and seniorities, since no entry could tell those apart. A
  // used rank is part of its step.
  claim if succeeds {
    result.all_distinct(meaning => (meaning.steps, meaning.seniorities))
  }

  var meanings = @word_meanings(words[0])
  for word in words[1..] { meanings = kinship.chain(meanings, @word_meanings(word)) }
  without_repeats(meanings)
}

fn Vocabulary.word_meanings(self, word: Str) -> List<Meaning> {
  key = source.key(word)
  if @look_up_compared(key) is some(meanings) { return meanings }
  if cut_place(key) is some((prefix, place, rest)) and @look_up_compared(rest) is some(meanings) {
    if kinship.number_marriage(meanings, prefix) is some(numbered) { return numbered }
    if kinship.rank(meanings, prefix, place) is some(ranked) { return ranked }
  }

  fail Unreadable { message: "\"{word}\" isn't a kinship word that has been defined" }
}

// Looks up a word that may have "elder" or "younger" before it.
fn Vocabulary.look_up_compared(self, key: Str) -> List<Meaning>? {
  if @look_up(key) is some(meanings) { return meanings }
  (prefix, comparison, rest) = try cut_comparison(key)
  kinship.compare(try @look_up(rest), prefix, comparison)
}

fn Vocabulary.look_up(self, key: Str) -> List<Meaning>? {
  if @defined.get(key) is some(meanings) { meanings } else { kinship.basic_meanings(key) }
}

// Splits "elder brother" into "elder", what that says, and "brother".
fn cut_comparison(key: Str) -> (Str, kinship.Comparison, Str)? {
  (prefix, rest) = key.cut(' ')
  (prefix, try kinship.comparison_named(prefix), try rest)
}

// Splits "second elder brother" into "second", what that says as a rank, and "elder brother".
// Each marriage's number is also the name of a place, so this splits "first wife" too.
fn cut_place(key: Str) -> (Str, kinship.Place, Str)? {
  (prefix, rest) = key.cut(' ')
  (prefix, try kinship.place_named(prefix), try rest)
}
