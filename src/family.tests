import ./vocabulary

// Links the first reading of each description in turn. Returns the family and the conflicts.
fn build(list: Str) -> (Family, List<Text>) {
  parsed = listing.parse(list, vocabulary.basic())
  var family = Family.new(parsed.entries), reasons = List<Text>()
  for description in parsed.descriptions {
    before = copy family.nodes
    foreseen = family.conflict_with(description.subject, description.readings[0])
    expect family.nodes == before

    conflict = family.link(description.subject, description.readings[0])
    expect conflict == foreseen
    if conflict is some(found) {
      expect family.nodes == before
      reasons.push(found.reason)
    }
  }

  (family, reasons)
}

fn conflicts(list: Str) -> List<Text> { build(list).1 }

fn parent_labels(list: Str, id: Int) -> List<Text> {
  (family, reasons) = build(list)
  expect reasons.is_empty()
  parents = family.parents(id) else return []
  [family.label(parents.husband), family.label(parents.wife)]
}

test "a placeholder is joined to the person who turns out to have its place" {
  list = "Ravi\nAnil: Ravi's brother\nSuresh: Anil's father"
  expect parent_labels(list, 0) == ["Suresh (line 3)", "Ravi's mother (unnamed, line 2)"]
}

test "a father's wife is the mother, unless he may have remarried" {
  list = "Ravi\nSita: Ravi's father's wife\nSuresh"
  expect parent_labels("{list}: Ravi's father", 0) == ["Suresh (line 3)", "Sita (line 2)"]
  expect parent_labels("{list} (remarried): Ravi's father", 0)
    == ["Suresh (line 3)", "Ravi's mother (unnamed, line 2)"]
}

test "nobody becomes their own ancestor" {
  expect conflicts("A: A's father") == ["A (line 1) would be their own ancestor"]
  expect conflicts("A: B's father\nB: A's mother's father")
    == ["A (line 1) would be their own ancestor"]
  expect conflicts("A: B's father\nB: A's brother") == ["A (line 1) would be their own ancestor"]
}

test "two listed people are never joined, even with one name" {
  expect conflicts("Ravi\nSita: Ravi's mother\nSita: Ravi's brother's mother") == [
    "the mother of Ravi's brother (unnamed, line 3) would be both Sita (line 2) and Sita (line 3)",
  ]
}

test "a second marriage needs the mark" {
  wives = "\nSita: Rao's wife\nGita: Rao's wife"
  expect conflicts("Rao (remarried){wives}").is_empty()
  expect conflicts("Rao{wives}") == [
    "Rao (line 1), who isn't marked as remarried, would be married to both Sita (line 2) and Gita (line 3)",
  ]
}

test "nobody has two sexes, or is their own sibling" {
  expect conflicts("Ravi\nSita (f): Ravi's brother")
    == ["Sita (line 2) would be both a man and a woman"]
  expect conflicts("Ravi: Ravi's brother") == ["Ravi (line 1) would be their own brother or sister"]
  expect conflicts("Ravi\nAnil: Ravi's brother's son\nSita: Anil's mother; Ravi's wife")
    == ["Ravi's brother (unnamed, line 2) would be their own brother or sister"]
}

test "cousins may marry, and so may an uncle and a niece, but not closer kin" {
  expect conflicts("Ravi\nSita: Ravi's wife; Ravi's mother's brother's daughter").is_empty()
  expect conflicts("Ravi\nSita: Ravi's wife; Ravi's sister's daughter").is_empty()
  expect conflicts("Ravi\nSita: Ravi's wife; Ravi's daughter")  // His one wife is her mother.
    == ["Sita (line 2) would be their own ancestor"]
  expect conflicts("Ravi (remarried)\nSita: Ravi's wife; Ravi's daughter")
    == ["Sita (line 2) would be married to a parent, Ravi (line 1)"]
  expect conflicts("Ravi\nSita: Ravi's wife\nRao (remarried): Ravi's father; Sita's father")
    == ["Sita (line 2) and Ravi (line 1) would be married, and share a parent"]
}

// Bride is the last of a line of descent from the founder. Each link has a line of its own, so that
// any of them can be made last.
fn wedding_conflicts(founder: Str, generations: Int, last: Int) -> List<Text> {
  var lines: List<Text> = [
    "Bride: Rao's wife; P{generations - 1}'s daughter",
    "P1: {founder}'s son",
  ]

  for at in 2..generations { lines.push("P{at}: P{at - 1}'s son") }
  lines.push(lines.remove(last))
  conflicts("Rao (m, remarried)\nAnil: Rao's brother\n{lines.join("\n")}")
}

test "a man may marry his brother's descendant but not his own, whichever link comes last" {
  generations = each(2, 3, 30)
  last = each(0..generations)
  expect wedding_conflicts("Anil", generations, last).is_empty()

  bride_line = if last == 0 { generations + 2 } else { 3 }
  expect wedding_conflicts("Rao", generations, last)
    == ["Bride (line {bride_line}) would be married to an ancestor, Rao (line 1)"]
}

test "ranks tell two people apart on the same grounds as the family, and by an only spouse too" {
  (family, reasons) = build("""
    Uma (f, remarried)
    Ravi: Uma's first husband's son
    Sita: Ravi's wife
    Gita: Uma's second husband's son's wife
    Anil: Ravi's brother's son
    """)
  expect reasons.is_empty()

  var by_spouse_alone = List<Text>()
  for a in family.everyone() {
    for b in family.everyone() {
      (one, other) = (family.member(a, is_child: false), family.member(b, is_child: false))
      are_two = family.are_known_to_differ(a, b)
      expect Member { ..one, only_spouse: none }.counts_apart_from(other) == are_two
      if one.counts_apart_from(other) != are_two { by_spouse_alone.push(family.label(a)) }
    }
  }

  expect by_spouse_alone.has("Uma's second husband's son (unnamed, line 4)")
}
