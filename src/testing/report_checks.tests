// Checks that a report leaves out nothing that the model says it should have.
import ./model { Statement }
import ./model_list { Choice }
import ./trial { Trial }

// A line of a section, and the lines that are indented below it.
data Item { line: Text, details: List<Text> = [] }

const titles: List<Text> = [
  "Contradictions, left out of the tree:",
  "Ambiguous, so not linked:",
  "Seniority that the tree has no field for:",
  "Kept apart, since nothing says that they're one person:",
  "Linked to nobody:",
  "Settled by the other entries:",
]

// Returns the items of the section whose title starts with these words.
fn section(tried: Trial, start: Str) -> List<Item> {
  var items = List<Item>(), is_inside = false
  for line in tried.report.lines {
    if not line.starts_with("  ") {
      expect titles.has(line)
      is_inside = line.starts_with(start)
    } else if is_inside and line.starts_with("    ") {
      items[items.size - 1].details.push(line[4..])
    } else if is_inside {
      items.push(Item { line: line[2..] })
    }
  }

  items
}

pub fn section_lines(tried: Trial, start: Str) -> List<Text> {
  section(tried, start).map(item => item.line)
}

// Each description that the tree lacks is in the report, with every one of its meanings.
pub fn check_left_out(tried: Trial) {
  for (fate, title) in [(trial.Fate.contradicted, "Contradictions"), (:ambiguous, "Ambiguous")] {
    choices = tried.choices_that_are(fate)
    items = section(tried, title)
    expect items.map(item => item.line) == choices.map(choice => tried.made.heading(choice))
    for at, choice in choices {
      expect items[at].details.map(detail => wording_in(detail, choice)).sorted()
        == wordings(choice.ways).sorted()

      open = if fate == :ambiguous { open_ways(tried, choice) } else { [] }
      expect fate == :contradicted or open.size > 1
      expect items[at].details.filter(detail => detail.starts_with("may be ")) == may_be_lines(open)
    }
  }

  expect tried.report.is_complete == (tried.kept().size == tried.made.choices.size)
}

fn wordings(ways: [Statement]) -> List<Text> { Set.of(ways.map(way => way.wording)).keys() }

// Returns the meaning that a "may be", "not" or "but" line is about.
fn wording_in(detail: Str, choice: Choice) -> Text {
  if detail.strip_prefix("may be ") is some(rest) { return rest.cut(',').0 }
  if detail.strip_prefix("not ") is some(rest) { return rest.cut(':').0 }
  expect detail.starts_with("but ")
  choice.own_wording()
}

fn may_be_lines(open: [Statement]) -> List<Text> {
  wordings(open).map(wording => {
    if open.count(way => way.wording == wording) == 1 { return "may be {wording}" }
    "may be {wording}, once it's known whether the parent is (m) or (f)"
  })
}

// Returns the ways to read an ambiguous description that fit the tree, and also fit each other
// ambiguous description that NOTES.md says they're weighed against.
pub fn open_ways(tried: Trial, choice: Choice) -> List<Statement> {
  var others = List<Choice>()
  for at, other in tried.made.choices {
    if other != choice and tried.fates[at] == :ambiguous and not tried.is_doubted[at] {
      others.push(other)
    }
  }

  fitting_ways(tried, choice).filter(way => {
    not others.any(other => {
      is_rival = other.subject == way.subject
        or other.subject == way.anchor
        or fitting_ways(tried, other).all(theirs => theirs.anchor == way.subject)
      is_rival and tried.excludes(way, other)
    })
  })
}

fn fitting_ways(tried: Trial, choice: Choice) -> List<Statement> {
  choice.ways.filter(way => tried.along_with([way]).is_possible())
}

// Wherever a meaning was chosen from several, the report says which.
pub fn check_settled(tried: Trial) {
  var expected = List<Text>()
  for at, choice in tried.made.choices {
    if tried.fates[at].kept() is some(chosen) and wordings(choice.ways).size > 1 {
      expected.push("{tried.made.heading(choice)}: {chosen.wording}")
    }
  }

  expect section_lines(tried, "Settled") == expected
}

pub fn check_loners(tried: Trial) {
  loners = tried.made.ids().filter(id => {
    ["father", "mother", "spouse"].all(word => tried.written.kin(id, word).is_empty())
  })

  expect section_lines(tried, "Linked to nobody")
    == loners.map(id => "line {id + 1}: {tried.made.namings[id].title}")
}
