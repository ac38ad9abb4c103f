// The lines of a file that the family wrote, and the mistakes in them.
import unicode

pub data Line { number: Int, text: Text }
pub data Mistake { line: Int, message: Text }

// The mistakes in one file, so that they can be mended together.
pub data Mistakes { all: List<Mistake> }

// What's wrong with a line, from code that doesn't know which line it's reading.
pub data Unreadable { message: Text }

// Returns the lines that aren't blank or comments, with single spaces between their words.
pub fn lines(text: Str, edit mistakes: List<Mistake>) -> List<Line> {
  var found = List<Line>()
  for index, raw in text.lines() {
    tidied = unicode.words(without_strays(raw)).join(" ")
    if raw.char_list().any(is_control) {
      mistakes.push(Mistake { line: index + 1, message: "the line has a control character in it" })
    } else if not tidied.is_empty() and not tidied.starts_with("#") {
      found.push(Line { number: index + 1, text: tidied })
    }
  }

  found
}

// Drops invisible characters, such as a byte-order mark, which would hide a blank line or an "'s".
// One that follows a letter of another script may change how a name is drawn, so it stays.
fn without_strays(line: Str) -> Text {
  var kept = "", may_shape = false
  for c in line.chars {
    if not unicode.is_default_ignorable(c) {
      may_shape = Int(c) > 0x7f and not c.is_space() and c != '\u{2019}'
      kept.push_char(c)
    } else if may_shape and not c.is_unsafe_to_print() {
      kept.push_char(c)
    }
  }

  kept
}

// Names, tags and words are the same if they have the same key.
pub fn key(words: Str) -> Text {
  var visible = ""
  for c in words.chars {
    if not unicode.is_default_ignorable(c) { visible.push_char(c) }
  }

  unicode.name_key(visible)
}

fn is_control(c: Char) -> Bool { c != '\t' and (Int(c) < 0x20 or 0x7f <= Int(c) <= 0x9f) }

pub fn fail_if_any(mistakes: [Mistake]) {
  if not mistakes.is_empty() {
    fail Mistakes { all: mistakes.sorted_by(mistake => mistake.line) }
  }
}

// Splits "Ravi's father's elder brother" into "Ravi", "father" and "elder brother".
pub fn split_possessives(phrase: Str) -> List<Text> { group_by_possessives(phrase.words().list()) }

// Like `split_possessives`, for a phrase that's already in words.
pub fn group_by_possessives(phrase: [Str]) -> List<Text> {
  var parts = List<Text>(), words = List<Str>()
  for word in phrase {
    if owner_in(word) is some(owner) {
      words.push(owner)
      parts.push(words.join(" "))
      words.clear()
    } else {
      words.push(word)
    }
  }

  parts.push(words.join(" "))
  parts
}

// Returns "Ravi" for "Ravi's", and "Srinivas" for "Srinivas'". The apostrophe may be curly.
fn owner_in(word: Str) -> Str? {
  for ending in ["'s", "'S", "\u{2019}s", "\u{2019}S"] {
    if word.strip_suffix(ending) is some(owner) { return owner }
  }

  owner = try (word.strip_suffix("'") else word.strip_suffix("\u{2019}"))
  if owner.ends_with("s") or owner.ends_with("S") { owner } else { none }
}

expect split_possessives("Ravi\u{2019}s pedda amma's son") == ["Ravi", "pedda amma", "son"]
expect split_possessives("Srinivas' wife") == ["Srinivas", "wife"]
expect split_possessives("Mary D'Souza") == ["Mary D'Souza"]

test "blank lines, comments, a byte-order mark and extra spaces are dropped" {
  var mistakes = List<Mistake>()
  expect lines("\u{feff}# ours\r\n\r\n  Ravi \t\u{a0}Kumar \r\nరవి", edit mistakes)
    == [Line { number: 3, text: "Ravi Kumar" }, Line { number: 4, text: "రవి" }]
  expect mistakes.is_empty()
}

test "a control character is a mistake, even after a comment" {
  var mistakes = List<Mistake>()
  expect lines("# ours\rRavi\nSita\u{1b}", edit mistakes).is_empty()
  expect mistakes.map(mistake => mistake.line) == [1, 2]
}

test "no line that's kept has a character that a terminal would act on" {
  var mistakes = List<Mistake>()
  for code in 0..0x3000 {
    c = Char.of(u32(code)) else panic("surrogates come later")
    kept = lines("a{c}ర{c}", edit mistakes)
    expect not kept.any(line => line.text.char_list().any(each => each.is_unsafe_to_print()))
  }
}
