// Tells the family what couldn't go into the tree, and which meanings were chosen.
import ./family { Conflict, Family }
import ./listing { Description, Listing, Reading }
import ./resolve { Outcome, Resolution }

// `is_complete` is true if every description is in the tree.
pub data Report { lines: List<Text>, is_complete: Bool }

spec fn is_left_out(outcome: Outcome) -> Bool { outcome is :ambiguous(_) | :contradicted(_) }

pub fn write(listing: Listing, resolution: Resolution) -> Report {
  claim terminates

  // Each description that isn't in the tree has a line in the report.
  claim every at, description in listing.descriptions {
    if is_left_out(resolution.outcomes[at]) {
      any line in result.lines { line == "  " + heading(listing, description) }
    }
  }

  claim result.is_complete
    == every at in 0..listing.descriptions.size { not is_left_out(resolution.outcomes[at]) }

  var contradictions = List<Text>(), ambiguities = List<Text>(), settled = List<Text>()
  known = resolution.family
  for at, description in listing.descriptions {
    invariant at <= resolution.outcomes.size
    invariant every done in 0..at {
      if is_left_out(resolution.outcomes[done]) {
        contradictions.has(heading(listing, listing.descriptions[done]))
          or ambiguities.has(heading(listing, listing.descriptions[done]))
      }
    }

    invariant (contradictions.is_empty() and ambiguities.is_empty())
      == every done in 0..at { not is_left_out(resolution.outcomes[done]) }

    match resolution.outcomes[at] {
      :linked(reading) | :already_true(reading) => if not description.has_one_meaning() {
        words = in_words(listing, description, description.readings[reading])
        settled.push("{heading(listing, description)}: {words}")
      }
      :ambiguous(conflicts) => ambiguities.append(explain(listing, known, description, conflicts))
      :contradicted(conflicts) =>
        contradictions.append(explain(listing, known, description, conflicts))
    }
  }

  lines = section("Contradictions, left out of the tree:", contradictions)
    + section("Ambiguous, so not linked:", ambiguities)
    + section("Seniority that the tree has no field for:", seniority_lines(listing, resolution))
    + section("Kept apart, since nothing says that they're one person:", double_lines(resolution))
    + section("Linked to nobody:", loner_lines(listing, resolution))
    + section("Settled by the other entries:", settled)
  Report { lines, is_complete: contradictions.is_empty() and ambiguities.is_empty() }
}

// GEDCOM can't say that one person is older than another without their dates of birth.
fn seniority_lines(listing: Listing, resolution: Resolution) -> List<Text> {
  var found = List<(Int, Text)>()
  known = resolution.family
  for fact in known.seniorities() {
    parents = known.parents(fact.elder)
    are_siblings = parents is not none and parents == known.parents(fact.younger)
    fate = if are_siblings { "kept only as the order of the children" } else { "not kept" }
    comparison = "{known.label(fact.elder)} is older than {known.label(fact.younger)}"
    found.push((fact.line, "{comparison}: {fate}"))
  }

  found.append(known.rank_and_number_sentences())

  for at, description in listing.descriptions {
    :linked(reading) | :already_true(reading) = resolution.outcomes[at] else continue
    line = listing.entries[description.subject].line.number
    for unused in description.readings[reading].meaning.unused_ranks {
      found.push((line, "\"{unused}\" doesn't say who is compared, so its rank is not kept"))
    }
  }

  found.sorted_by(item => item.0).map(((line, text)) => "line {line}: {text}")
}

fn double_lines(resolution: Resolution) -> List<Text> {
  known = resolution.family
  resolution.doubles.map(double => {
    others = double.others.map(other => known.label(other)).join(" or ")
    "{known.label(double.placeholder)} may be {others}"
  })
}

// This also shows up a line whose description was taken for part of a name.
fn loner_lines(listing: Listing, resolution: Resolution) -> List<Text> {
  var lines = List<Text>()
  for id, entry in listing.entries {
    if resolution.family.is_alone(id) { lines.push("line {entry.line.number}: {entry.title()}") }
  }

  lines
}

fn section(title: Str, items: [Text]) -> List<Text> {
  claim every item in items {
    any line in result { line == "  " + item }
  }

  if items.is_empty() { return [] }
  ["{title}"] + items.map(item => "  {item}")
}

fn heading(listing: Listing, description: Description) -> Text {
  entry = listing.entries[description.subject]
  if entry.name.is_empty() { return "line {entry.line.number}: {description.text}" }
  "line {entry.line.number}: {entry.title()} is {description.text}"
}

// Lists the readings that are left, and then what rules out the others. Readings that differ only
// in a parent's sex have the same words, so they share a line.
fn explain(
  listing: Listing,
  known: Family,
  description: Description,
  conflicts: [Conflict?],
) -> List<Text> {
  claim result.size > 0 and result[0] == heading(listing, description)

  var possible = Map<Text, Int>(), ruled_out = Map<Text, List<Objection>>()
  for at, reading in description.readings {
    words = in_words(listing, description, reading)
    match conflicts[at] {
      none => possible.increment(words)
      some(conflict) => {
        objection = Objection { conflict, mistakes_anchor: mistakes_anchor(known, reading) }
        ruled_out.get_or_insert(words, []).push(objection)
      }
    }
  }

  var lines: List<Text> = [heading(listing, description)]
  for words, count in possible {
    caveat = if count > 1 { ", once it's known whether the parent is (m) or (f)" } else { "" }
    lines.push("  may be {words}{caveat}")
  }

  for words, objections in ruled_out {
    if possible.has(words) { continue }
    reason = real_reason(objections)
    is_as_written = spelling_key(words) == spelling_key(description.text)
    lines.push(if is_as_written { "  but {reason}" } else { "  not {words}: {reason}" })
  }

  lines
}

// A meaning says "eldest son" where the list may say "oldest son" or "first son", so those get one
// key. It goes by the text alone, so "first wife" gets the key of "eldest wife" too, though they
// mean different things. That's harmless, since a key is never shown, and only decides whether a
// reason repeats the meaning's words.
fn spelling_key(words: Str) -> Text {
  words.replace("'s oldest ", "'s eldest ").replace("'s first ", "'s eldest ")
}

// What rules out one reading.
data Objection { conflict: Conflict, mistakes_anchor: Bool }

// Returns true if the reading starts from a man and the tree has a woman, or the other way round.
// Their sex may have been found after the reading was ruled out.
fn mistakes_anchor(known: Family, reading: Reading) -> Bool {
  known.sex(reading.anchor) is some(sex)
    and reading.meaning.steps[0].from is some(supposed)
    and supposed != sex
}

// "Sita's son" is read with Sita as the father and as the mother, but the words say neither. So the
// reason comes from the sex that she has, and blames someone's sex only if each such reading does.
fn real_reason(objections: [Objection]) -> Text {
  best = objections.min_by(one => (one.mistakes_anchor, one.conflict.blames_listed_sex))
    else panic("words are ruled out by at least one objection")
  best.conflict.reason
}

fn in_words(listing: Listing, description: Description, reading: Reading) -> Text {
  anchor = listing.entries[reading.anchor]
  words = "{anchor.title()}'s {reading.meaning.text}"
  if description.has_one_anchor() { return words }
  "{words} (the {anchor.name} of line {anchor.line.number})"
}
