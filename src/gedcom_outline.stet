// What the GEDCOM text has to say, for the claims about it.
part of gedcom

// Returns true if the text ends with a whole line, or has none.
spec fn is_whole(text: [u8]) -> Bool { text.size == 0 or text[text.size - 1] == '\n' }

// Returns true for a line that holds a name or a note, or continues one.
spec fn is_free_text(line: [u8]) -> Bool {
  line.starts_with("1 NAME ") or line.starts_with("1 NOTE ") or line.starts_with("2 CONC ")
}

// Returns a text's lines, apart from the names and the notes.
spec fn outline(text: [u8]) -> [[u8]] {
  opaque
  parts = text.parts('\n')
  parts[..parts.size - 1].filter(line => not is_free_text(line))
}

// The lines that a tree's records should have: one record for each person and each marriage.
spec fn outline_of(tree: Tree) -> [[u8]] {
  range_list(0, tree.people.size).flat_map(at => person_record(tree, at))
    + range_list(0, tree.marriages.size).flat_map(at => marriage_record(tree.marriages[at], at))
}

spec fn person_record(tree: Tree, person: Int) -> [[u8]] {
  [person_heading(person), sex_line(tree.people.get(person)?.sex)]
    + links_of(person, tree, tree.marriages.size)
}

// Returns a person's pointers, when this many marriages have been gone through.
spec fn links_of(person: Int, tree: Tree, done: Int) -> [[u8]] {
  if not (0 < done <= tree.marriages.size) { return [] }
  at = done - 1
  (last, hers) = (tree.marriages[at], tree.wives_order[at])
  links_of(person, tree, at)
    + (if last.children.has(person) { [pointer("FAMC", 'F', at)] } else { [] })
    + (if last.husband == person { [pointer("FAMS", 'F', at)] } else { [] })
    + (if tree.marriages[hers].wife == person { [pointer("FAMS", 'F', hers)] } else { [] })
}

spec fn marriage_record(marriage: Marriage, at: Int) -> [[u8]] {
  [marriage_heading(at)]
    + partner_lines("HUSB", marriage.husband)
    + partner_lines("WIFE", marriage.wife)
    + ["1 MARR Y".bytes]
    + marriage.children.map(child => pointer("CHIL", 'I', child))
}

spec fn partner_lines(tag: [u8], partner: Int?) -> [[u8]] {
  if partner is some(person) { [pointer(tag, 'I', person)] } else { [] }
}

spec fn id(kind: u8, position: Int) -> [u8] { ['@', kind] + signed_decimal(position + 1) + ['@'] }
spec fn person_heading(position: Int) -> [u8] { "0 " + id('I', position) + " INDI" }
spec fn marriage_heading(position: Int) -> [u8] { "0 " + id('F', position) + " FAM" }

spec fn pointer(tag: [u8], kind: u8, position: Int) -> [u8] {
  "1 " + tag + " " + id(kind, position)
}

spec fn sex_line(sex: Sex?) -> [u8] {
  if sex == :male { "1 SEX M" } else if sex == :female { "1 SEX F" } else { "1 SEX U" }
}

proof fn outline_of_joined(a: [u8], b: [u8]) {
  require is_whole(a)
  claim outline(a + b) == outline(a) + outline(b)

  if a.size > 0 { prove a == a[..a.size - 1] + ['\n'] }
}
