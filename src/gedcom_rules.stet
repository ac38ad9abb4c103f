// What a program that imports the file can rely on. `write` is proved to give these very lines.
part of gedcom

// Each of the tree's people has one record, and nobody else has any. The same goes for marriages.
pub proof fn each_record_is_written_once(tree: Tree, at: Int) {
  claim outline_of(tree).count(line => line == person_heading(at))
    == Int(0 <= at < tree.people.size)
  claim outline_of(tree).count(line => line == marriage_heading(at))
    == Int(0 <= at < tree.marriages.size)

  headings_among_people(tree, tree.people.size, at)
  headings_among_marriages(tree, tree.marriages.size, at)
}

// A person's record has one pointer to their parents at most.
pub proof fn nobody_has_two_sets_of_parents(tree: Tree, person: Int) {
  claim person_record(tree, person).count(line => line.starts_with("1 FAMC ")) <= 1

  parent_pointers(person, tree, tree.marriages.size)
}

// A person points to a marriage just if there's such a record, and it points back.
pub proof fn people_point_to_their_marriages(tree: Tree, person: Int, at: Int) {
  claim person_record(tree, person).has(pointer("FAMC", 'F', at))
    == (tree.marriages.get(at) is some(marriage)
      and marriage_record(marriage, at).has(pointer("CHIL", 'I', person)))
  claim person_record(tree, person).has(pointer("FAMS", 'F', at))
    == (tree.marriages.get(at) is some(marriage)
      and (marriage_record(marriage, at).has(pointer("HUSB", 'I', person))
        or marriage_record(marriage, at).has(pointer("WIFE", 'I', person))))

  pointers_to_marriage(person, tree, tree.marriages.size, at)
}

// A marriage points only to people who have a record.
pub proof fn marriages_point_to_real_people(tree: Tree, at: Int, person: Int) {
  require 0 <= at < tree.marriages.size, not (0 <= person < tree.people.size)
  claim not marriage_record(tree.marriages[at], at).has(pointer("HUSB", 'I', person))
  claim not marriage_record(tree.marriages[at], at).has(pointer("WIFE", 'I', person))
  claim not marriage_record(tree.marriages[at], at).has(pointer("CHIL", 'I', person))
}

proof fn headings_differ(a: Int, b: Int) {
  claim (person_heading(a) == person_heading(b)) == (a == b)
  claim (marriage_heading(a) == marriage_heading(b)) == (a == b)
  claim person_heading(a) != marriage_heading(b) and person_heading(b) != marriage_heading(a)
}

proof fn links_are_no_headings(person: Int, tree: Tree, done: Int) {
  claim every line in links_of(person, tree, done) { line.starts_with("1 ") }

  if done > 0 { links_are_no_headings(person, tree, done - 1) }
}

proof fn headings_among_people(tree: Tree, done: Int, at: Int) {
  require done >= 0

  spec lines = range_list(0, done).flat_map(each => person_record(tree, each))
  claim lines.count(line => line == person_heading(at)) == Int(0 <= at < done)
  claim lines.count(line => line == marriage_heading(at)) == 0

  if done > 0 {
    headings_among_people(tree, done - 1, at)
    headings_differ(at, done - 1)
    links_are_no_headings(done - 1, tree, tree.marriages.size)
    prove lines
      == range_list(0, done - 1).flat_map(each => person_record(tree, each))
        + person_record(tree, done - 1)
    prove person_record(tree, done - 1).count(line => line == person_heading(at))
      == Int(at == done - 1)
    prove person_record(tree, done - 1).count(line => line == marriage_heading(at)) == 0
  }
}

proof fn headings_among_marriages(tree: Tree, done: Int, at: Int) {
  require 0 <= done <= tree.marriages.size

  spec lines = range_list(0, done).flat_map(each => marriage_record(tree.marriages[each], each))
  claim lines.count(line => line == marriage_heading(at)) == Int(0 <= at < done)
  claim lines.count(line => line == person_heading(at)) == 0

  if done > 0 {
    headings_among_marriages(tree, done - 1, at)
    headings_differ(at, done - 1)
    record = marriage_record(tree.marriages[done - 1], done - 1)
    prove lines
      == range_list(0, done - 1).flat_map(each => marriage_record(tree.marriages[each], each))
        + record
    prove every line in record[1..] { line.starts_with("1 ") }
    prove record.count(line => line == marriage_heading(at)) == Int(at == done - 1)
    prove record.count(line => line == person_heading(at)) == 0
  }
}

proof fn parent_pointers(person: Int, tree: Tree, done: Int) {
  require 0 <= done <= tree.marriages.size
  claim links_of(person, tree, done).count(line => line.starts_with("1 FAMC "))
    == Int(any marriage in tree.marriages[..done] { marriage.children.has(person) })

  if done > 0 { parent_pointers(person, tree, done - 1) }
}

proof fn pointers_to_marriage(person: Int, tree: Tree, done: Int, at: Int) {
  require 0 <= done <= tree.marriages.size
  claim links_of(person, tree, done).has(pointer("FAMC", 'F', at))
    == (0 <= at < done and tree.marriages[at].children.has(person))
  claim links_of(person, tree, done).has(pointer("FAMS", 'F', at))
    == ((0 <= at < done and tree.marriages[at].husband == person)
      or (tree.wives_order[..done].has(at) and tree.marriages[at].wife == person))

  if done > 0 { pointers_to_marriage(person, tree, done - 1, at) }
}
