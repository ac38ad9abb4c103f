// Reads the family's list, which has one person on each line:
//
//     Lakshmi [Warangal] (f, remarried)
import unicode
import ./kinship { Sex }
import ./source { Line, Mistake, Unreadable }

pub data Entry {
  line: Line,
  name: Text,
  tag: Text = "",  // Tells apart people who share a name.
  sex: Sex? = none,
  is_remarried: Bool = false,
}

pub data Listing { entries: List<Entry> }

pub fn parse(text: Str) -> Listing {
  var mistakes = List<Mistake>(), entries = List<Entry>()
  for line in source.lines(text, edit mistakes) {
    entry = parse_entry(line) catch e {
      mistakes.push(Mistake { line: line.number, message: e.message })
      continue
    }

    entries.push(entry)
  }

  source.fail_if_any(mistakes)
  Listing { entries }
}

fn parse_entry(line: Line) -> Entry {
  (tagged_name, marks) = cut_bracketed(line.text, "(", ")")
  (name, tag) = cut_bracketed(tagged_name, "[", "]")
  if name.bytes.any(byte => byte is '(' | ')' | '[' | ']') {
    fail Unreadable { message: "expected a name, then any [tag], then any (marks)" }
  }

  var entry = Entry { line, name, tag }
  if not marks.is_empty() {
    for mark in marks.split(',') { entry.add_mark(mark.trim()) }
  }

  entry
}

// Splits "Ravi (m)" into "Ravi" and "m". The second part is empty if there are no brackets.
fn cut_bracketed(text: Str, open: Str, close: Str) -> (Str, Str) {
  unclosed = text.trim().strip_suffix(close) else return (text.trim(), "")
  (before, some(inside)) = unclosed.cut_text(open) else return (text.trim(), "")
  (before.trim(), inside.trim())
}

fn Entry.add_mark(edit self, mark: Str) {
  match unicode.name_key(mark) {
    "m" | "male" if @sex != :female => @sex = :male
    "f" | "female" if @sex != :male => @sex = :female
    "remarried" => @is_remarried = true
    else => fail Unreadable {
      message: "unexpected \"{mark}\": the marks are m or f, and remarried. A tag goes in [ ]",
    }
  }
}
