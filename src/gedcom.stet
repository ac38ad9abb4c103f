// Writes a tree as GEDCOM 5.5.1.
import ./kinship { Sex }
import ./tree { Marriage, Person, Tree }

part gedcom_outline, gedcom_rules

const header = """
  0 HEAD
  1 SOUR KINTREE
  1 SUBM @U1@
  1 GEDC
  2 VERS 5.5.1
  2 FORM LINEAGE-LINKED
  1 CHAR UTF-8
  0 @U1@ SUBM
  1 NAME The family

  """

// GEDCOM allows 255 characters on a line. This leaves room for the level and the tag.
const max_value_bytes = 240

pub fn write(tree: Tree) -> Text {
  claim terminates
  claim is_whole(result)
    and outline(result) == outline(header) + outline_of(tree) + ["0 TRLR".bytes]

  links = links_by_person(tree)
  var out: Text = header
  for index, person in tree.people {
    invariant is_whole(out)
    invariant outline(out)
      == outline(header) + range_list(0, index).flat_map(at => person_record(tree, at))

    add_person(edit out, index, person)
    proof outline_of_joined(out, links[index])
    out.add(links[index])
  }

  spec people = outline(out)
  for index, marriage in tree.marriages {
    invariant is_whole(out)
    invariant outline(out)
      == people + range_list(0, index).flat_map(at => marriage_record(tree.marriages[at], at))

    add_marriage(edit out, index, marriage)
  }

  add_line(edit out, "0 TRLR")
  out
}

// GEDCOM wants each link in both directions, so each person lists their marriages too.
fn links_by_person(tree: Tree) -> List<Text> {
  claim result.size == tree.people.size
  claim every person, lines in result {
    is_whole(lines) and outline(lines) == links_of(person, tree, tree.marriages.size)
  }

  var links = List.filled(tree.people.size, Text())
  for index, marriage in tree.marriages {
    invariant every person, lines in links {
      is_whole(lines) and outline(lines) == links_of(person, tree, index)
    }

    spec before = links
    for at, child in marriage.children {
      invariant every person, lines in links {
        is_whole(lines)
          and outline(lines)
            == outline(before[person])
              + if marriage.children[..at].has(person) { [pointer("FAMC", 'F', index)] } else { [] }
      }

      add_line(edit links[child], "1 FAMC @F{index + 1}@")
    }

    if marriage.husband is some(husband) { add_line(edit links[husband], "1 FAMS @F{index + 1}@") }
    prove every person, lines in links {
      is_whole(lines)
        and outline(lines)
          == links_of(person, tree, index)
            + (if marriage.children.has(person) { [pointer("FAMC", 'F', index)] } else { [] })
            + (if marriage.husband == person { [pointer("FAMS", 'F', index)] } else { [] })
    }

    hers = tree.wives_order[index]
    if tree.marriages[hers].wife is some(wife) {
      add_line(edit links[wife], "1 FAMS @F{hers + 1}@")
    }
  }

  links
}

fn add_marriage(edit out: Text, index: Int, marriage: Marriage) {
  proved require is_whole(out)
  claim is_whole(out) and outline(out) == outline(old out) + marriage_record(marriage, index)

  add_line(edit out, "0 @F{index + 1}@ FAM")
  add_partner(edit out, "HUSB", marriage.husband)
  add_partner(edit out, "WIFE", marriage.wife)
  add_line(edit out, "1 MARR Y")
  spec start = outline(out)
  for at, child in marriage.children {
    invariant is_whole(out)
      and outline(out) == start + marriage.children[..at].map(each => pointer("CHIL", 'I', each))

    add_line(edit out, "1 CHIL @I{child + 1}@")
  }
}

fn add_partner(edit out: Text, tag: Str, partner: Int?) {
  proved require is_whole(out), tag == "HUSB" or tag == "WIFE"
  claim is_whole(out) and outline(out) == outline(old out) + partner_lines(tag, partner)

  if partner is some(person) { add_line(edit out, "1 {tag} @I{person + 1}@") }
}

fn add_person(edit out: Text, index: Int, person: Person) {
  proved require is_whole(out)
  claim is_whole(out)
    and outline(out) == outline(old out) + [person_heading(index), sex_line(person.sex)]

  add_line(edit out, "0 @I{index + 1}@ INDI")

  // GEDCOM takes what follows a slash for a surname, which would garble "Ravi s/o Suresh".
  name: Text = if person.name.is_empty() { "Unknown" } else { person.name.replace("/", "\u{2215}") }
  add_text(edit out, "NAME", name)
  add_line(edit out, match person.sex {
    some(:male) => "1 SEX M"
    some(:female) => "1 SEX F"
    none => "1 SEX U"
  })

  add_text(edit out, "NOTE", person.note)
}

// Adds a value, and continues it on further lines if it's long.
fn add_text(edit out: Text, tag: Str, value: Str) {
  proved require is_whole(out), tag == "NAME" or tag == "NOTE", not value.has('\n')
  claim is_whole(out) and outline(out) == outline(old out)

  var prefix = "1 {tag}", rest = value
  while not rest.is_empty() {
    invariant not rest.has('\n')
      and (prefix == "1 NAME" or prefix == "1 NOTE" or prefix == "2 CONC")

    piece = first_piece(rest)
    escaped = piece.replace("@", "@@")
    proof replace_lacks(piece, "@", "@@", '\n')
    add_line(edit out, "{prefix} {escaped}")
    prefix = "2 CONC"
    rest = rest[piece.size..]
  }
}

fn add_line(edit out: Text, line: Str) {
  proved require is_whole(out), not line.has('\n')
  claim is_whole(out)
  claim outline(out) == outline(old out) + if is_free_text(line) { [] } else { [line.bytes] }

  proof outline_of_joined(out, line.bytes + ['\n'])
  out.add(line)
  out.add("\n")
}

// Returns as much as fits on a line. It avoids breaking beside a space, which importers trim.
fn first_piece(text: Str) -> Str {
  var longest = text.first_bytes(max_value_bytes)
  if longest.has('@') { longest = text.first_bytes(max_value_bytes / 2) }  // Each @ is doubled.
  if longest.size == text.size { return longest }

  var piece = longest
  while not piece.is_empty() {
    if not piece.ends_with(" ") and text[piece.size] != ' ' { return piece }
    piece = piece.first_bytes(piece.size - 1)
  }

  longest
}
