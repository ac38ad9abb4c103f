// Writes a tree as GEDCOM 5.5.1.
import ./tree { Marriage, Person, Tree }

const header = """
  0 HEAD
  1 SOUR KINTREE
  1 SUBM @U1@
  1 GEDC
  2 VERS 5.5.1
  2 FORM LINEAGE-LINKED
  1 CHAR UTF-8
  0 @U1@ SUBM
  1 NAME The family

  """

// GEDCOM allows 255 characters on a line. This leaves room for the level and the tag.
const max_value_bytes = 240

pub fn write(tree: Tree) -> Text {
  // GEDCOM wants each link in both directions, so each person lists their marriages too.
  var links = List.filled(tree.people.size, Text())
  for index, marriage in tree.marriages {
    for child in marriage.children { links[child].add("1 FAMC @F{index + 1}@\n") }
    for partner in [marriage.husband, marriage.wife] {
      if partner is some(person) { links[person].add("1 FAMS @F{index + 1}@\n") }
    }
  }

  var out: Text = header
  for index, person in tree.people {
    add_person(edit out, index, person)
    out.add(links[index])
  }

  for index, marriage in tree.marriages { add_marriage(edit out, index, marriage) }
  out + "0 TRLR\n"
}

fn add_marriage(edit out: Text, index: Int, marriage: Marriage) {
  out.add("0 @F{index + 1}@ FAM\n")
  if marriage.husband is some(husband) { out.add("1 HUSB @I{husband + 1}@\n") }
  if marriage.wife is some(wife) { out.add("1 WIFE @I{wife + 1}@\n") }
  out.add("1 MARR Y\n")
  for child in marriage.children { out.add("1 CHIL @I{child + 1}@\n") }
}

fn add_person(edit out: Text, index: Int, person: Person) {
  out.add("0 @I{index + 1}@ INDI\n")

  // GEDCOM takes what follows a slash for a surname, which would garble "Ravi s/o Suresh".
  name: Text = if person.name.is_empty() { "Unknown" } else { person.name.replace("/", "\u{2215}") }
  add_text(edit out, "NAME", name)
  out.add(match person.sex {
    some(:male) => "1 SEX M\n"
    some(:female) => "1 SEX F\n"
    none => "1 SEX U\n"
  })

  add_text(edit out, "NOTE", person.note)
}

// Adds a value that has no line breaks, and continues it on further lines if it's long.
fn add_text(edit out: Text, tag: Str, value: Str) {
  var prefix = "1 {tag}", rest = value
  while not rest.is_empty() {
    piece = first_piece(rest)
    escaped = piece.replace("@", "@@")
    out.add("{prefix} {escaped}\n")
    prefix = "2 CONC"
    rest = rest[piece.size..]
  }
}

// Returns as much as fits on a line. It avoids breaking beside a space, which importers trim.
fn first_piece(text: Str) -> Str {
  var longest = text.first_bytes(max_value_bytes)
  if longest.has('@') { longest = text.first_bytes(max_value_bytes / 2) }  // Each @ is doubled.
  if longest.size == text.size { return longest }

  var piece = longest
  while not piece.is_empty() {
    if not piece.ends_with(" ") and text[piece.size] != ' ' { return piece }
    piece = piece.first_bytes(piece.size - 1)
  }

  longest
}
