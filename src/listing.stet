// Reads the family's list, which has one person on each line:
//
//     Lakshmi [Warangal] (f, remarried): Ravi's father's sister; Anil's mother
import ./kinship { Meaning, Sex }
import ./source { Line, Mistake, Unreadable }
import ./tags { brackets_pair_up, cut_outside_tags, split_outside_tags }
import ./vocabulary { Vocabulary }

pub data Entry {
  line: Line,
  name: Text,      // This is empty if the list doesn't give one.
  tag: Text = "",  // Tells apart people who share a name.
  sex: Sex? = none,
  is_remarried: Bool = false,
}

// Names the person in a message.
pub fn Entry.title(self) -> Text {
  if not @tag.is_empty() { return "{@name} [{@tag}]".trim() }
  if not @name.is_empty() { return @name }
  first_description = cut_outside_tags(split_line(@line.text).1, ';').0.trim()
  if first_description.is_empty() { "someone" } else { first_description }
}

// One way to read a description. The anchor is the entry that it starts from.
pub data Reading { anchor: Int, meaning: Meaning }

// Says how the subject, which is an entry's position, is related to someone else.
pub data Description {
  position: Int,  // Among all of the list's descriptions.
  subject: Int,
  text: Text,
  readings: List<Reading>,
}

// Returns the entry that all of these readings start from, or none if they start from namesakes.
pub fn sole_anchor(readings: [Reading]) -> Int? {
  anchor = readings[0].anchor
  if readings.all(reading => reading.anchor == anchor) { anchor } else { none }
}

pub fn Description.has_one_anchor(self) -> Bool { sole_anchor(@readings) is not none }

// Returns true if the readings differ at most in whether a parent is a man or a woman.
pub fn Description.has_one_meaning(self) -> Bool {
  @has_one_anchor() and @readings.all(reading => reading.meaning.text == @readings[0].meaning.text)
}

pub data Listing { entries: List<Entry>, descriptions: List<Description> }

// The positions of the entries that go by each name, with and without its tag.
type Directory = Map<(Text, Text), List<Int>>

pub fn parse(text: Str, vocabulary: Vocabulary) -> Listing {
  claim terminates

  var mistakes = List<Mistake>(), entries = List<Entry>(), phrases = List<(Int, Text)>()
  for line in source.lines(text, edit mistakes) {
    if not brackets_pair_up(line.text) {
      mistakes.push(Mistake { line: line.number, message: "the square brackets don't pair up" })
      continue
    }

    (person, described) = split_line(line.text)
    entry = parse_entry(line, person) catch e {
      mistakes.push(Mistake { line: line.number, message: e.message })
      continue
    }

    for phrase in split_outside_tags(described, ';') {
      if not phrase.is_blank() { phrases.push((entries.size, phrase.trim())) }
    }

    entries.push(entry)
  }

  // Someone whose line was refused would otherwise be reported missing wherever they're named.
  source.fail_if_any(mistakes)

  // A description may name someone who comes later, so these wait until everyone is known.
  directory = directory_of(entries)
  var descriptions = List<Description>()
  for (subject, phrase) in phrases {
    readings = readings_of(phrase, directory, vocabulary) catch e {
      mistakes.push(Mistake { line: entries[subject].line.number, message: e.message })
      continue
    }

    descriptions.push(Description { position: descriptions.size, subject, text: phrase, readings })
  }

  source.fail_if_any(mistakes)
  Listing { entries, descriptions }
}

// Returns the part about the person, and their descriptions. A line may have just one of those.
fn split_line(text: Str) -> (Str, Str) {
  if cut_outside_tags(text, ':') is (person, some(described)) { return (person, described) }
  if split_description(text).size > 1 { ("", text) } else { (text, "") }
}

// Splits "Sita [Ravi's amma]'s sister" into "Sita [Ravi's amma]" and "sister".
fn split_description(phrase: Str) -> List<Text> {
  source.group_by_possessives(split_outside_tags(phrase, ' '))
}

fn parse_entry(line: Line, person: Str) -> Entry {
  (tagged_name, marks) = cut_bracketed(person, '(', ")")
  (name, tag) = cut_bracketed(tagged_name, '[', "]")
  if name.bytes.any(byte => byte is '(' | ')' | '[' | ']') {
    fail Unreadable { message: "expected a name, then any [tag], then any (marks)" }
  }

  if source.split_possessives(name).size > 1 {
    fail Unreadable { message: "the name goes before the colon, and the description after it" }
  }

  var entry = Entry { line, name, tag }
  if not marks.is_empty() {
    for mark in marks.split(',') { entry.add_mark(mark.trim()) }
  }

  entry
}

// Splits "Ravi (m)" into "Ravi" and "m". The second part is empty if there are no brackets.
fn cut_bracketed(text: Str, open: u8, close: Str) -> (Str, Str) {
  unclosed = text.trim().strip_suffix(close) else return (text.trim(), "")
  (before, some(inside)) = cut_outside_tags(unclosed, open) else return (text.trim(), "")
  if not brackets_pair_up(inside) { return (text.trim(), "") }  // "[a] [b]" isn't one tag.
  (before.trim(), inside.trim())
}

fn Entry.add_mark(edit self, mark: Str) {
  match source.key(mark) {
    "m" | "male" if @sex != :female => @sex = :male
    "f" | "female" if @sex != :male => @sex = :female
    "remarried" => @is_remarried = true
    else => fail Unreadable {
      message: "unexpected \"{mark}\": the marks are m or f, and remarried. A tag goes in [ ]",
    }
  }
}

fn directory_key(name: Str, tag: Str) -> (Text, Text) { (source.key(name), source.key(tag)) }

fn directory_of(entries: [Entry]) -> Directory {
  var directory = Directory()
  for position, entry in entries {
    if not entry.name.is_empty() {
      directory.get_or_insert(directory_key(entry.name, ""), []).push(position)
    }

    if not entry.tag.is_empty() {
      directory.get_or_insert(directory_key(entry.name, entry.tag), []).push(position)
    }
  }

  directory
}

fn readings_of(phrase: Str, directory: Directory, vocabulary: Vocabulary) -> List<Reading> {
  parts = split_description(phrase)
  if parts.size < 2 or parts.any(part => part.is_empty()) {
    fail Unreadable { message: "expected a description like \"Ravi's father\", not \"{phrase}\"" }
  }

  (name, tag) = cut_bracketed(parts[0], '[', "]")
  namesakes = directory.get(directory_key(name, tag))
    else fail Unreadable { message: "nobody called \"{parts[0]}\" has a line in the list" }
  meanings = vocabulary.meanings(parts[1..])

  // A shared name may stand for any of its owners, even the one who's being described.
  namesakes.flat_map(anchor => meanings.map(meaning => Reading { anchor, meaning }))
}
