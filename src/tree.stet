// The finished tree, as records that are ready to write. A Tree can only be made here.
import ./kinship { Sex }
import ./listing { Entry }

// A line break in a name or a note would let the rest of it pass for a record. A list can't have
// one there, since it's split into lines, and a line with a control character is refused.
pub type OneLine = Text where not it.has('\n') and not it.has('\r')

pub data Person {
  entry: Int?,    // Their position in the list, or none for a connecting relative.
  name: OneLine,  // This is empty if the name isn't known.
  sex: Sex?,
  note: OneLine,
}

// The numbers are positions among the tree's people. A partner who connects nobody is left out.
pub data Marriage { husband: Int?, wife: Int?, children: List<Int> }

// What the family's facts say of a person who's in the tree.
pub data PersonFacts { sex: Sex?, label: Text }

pub type Tree {
  pub readonly people: List<Person>,
  pub readonly marriages: List<Marriage>,
  // The marriages' positions, in the order that their wives list them. Husbands follow `marriages`,
  // and no one order could always suit both.
  pub readonly wives_order: List<Int>,
  birth_positions: List<Int>,
}
  claim has_each_position_once(@wives_order, @marriages.size)
  claim every marriage in @marriages { are_parents_born_first(marriage, @birth_positions) }
  claim every marriage in @marriages { is_among(marriage, @people.size) }
  claim nobody_is_born_twice(@marriages)

pub spec fn has_each_position_once(order: [Int], size: Int) -> Bool {
  order.size == size
    and (every at in order { 0 <= at < size })
    and every at in 0..size { order.has(at) }
}

// Returns true if the marriage names only people whom a tree of this size has.
pub spec fn is_among(marriage: Marriage, people_count: Int) -> Bool {
  (marriage.husband is not some(husband) or 0 <= husband < people_count)
    and (marriage.wife is not some(wife) or 0 <= wife < people_count)
    and every child in marriage.children { 0 <= child < people_count }
}

// Returns true if nobody is a child of two marriages, or is named twice as a child of one.
pub spec fn nobody_is_born_twice(marriages: [Marriage]) -> Bool {
  every a, one in marriages {
    one.children.all_distinct(child => child) and every b, other in marriages {
      a == b or every child in one.children { not other.children.has(child) }
    }
  }
}

// Returns true if each entry has a person with its name, and no other person is for that entry.
pub spec fn has_each_entry_once(tree: Tree, entries: [Entry]) -> Bool {
  entries.size <= tree.people.size and every at, person in tree.people {
    if at < entries.size {
      person.entry == at and person.name == entries[at].name
    } else {
      person.entry is none
    }
  }
}

spec fn is_parent(tree: Tree, parent: Int, child: Int) -> Bool {
  any marriage in tree.marriages {
    (marriage.husband == parent or marriage.wife == parent) and marriage.children.has(child)
  }
}

// Returns true if each of these people is a parent of the next.
spec fn is_line_of_descent(tree: Tree, line: [Int]) -> Bool {
  line.size >= 2 and every at in 1..line.size { is_parent(tree, line[at - 1], line[at]) }
}

pub proof fn nobody_is_their_own_ancestor(tree: Tree, line: [Int]) {
  require is_line_of_descent(tree, line)
  claim line[0] != line[line.size - 1]

  ancestors_are_born_first(tree, line)
}

proof fn ancestors_are_born_first(tree: Tree, line: [Int]) {
  require is_line_of_descent(tree, line)
  claim is_born_first(line[0], line[line.size - 1], tree.birth_positions)

  prove is_parent(tree, line[line.size - 2], line[line.size - 1])

  if line.size > 2 { ancestors_are_born_first(tree, line[..line.size - 1]) }
}

// `facts` has the listed people, in order, and then the connecting relatives. `birth_positions`
// shows that there's no loop of ancestors, by giving each person a higher number than their
// parents. A wife lists her marriages in the order of their `wives_turns`.
pub fn Tree.new(
  entries: [Entry],
  facts: [PersonFacts],
  take marriages: List<Marriage>,
  wives_turns: [Int],
  take birth_positions: List<Int>,
) -> Tree {
  require entries.size <= facts.size
  require marriages.all(marriage => are_parents_born_first(marriage, birth_positions))
  proved require every marriage in marriages { is_among(marriage, facts.size) }
  proved require nobody_is_born_twice(marriages)

  // Each entry has a record with its name, and no other record is for that entry.
  claim result.people.size == facts.size
  claim every at, entry in entries { result.people[at].name == entry.name }
  claim every at, person in result.people {
    person.entry == if at < entries.size { some(at) } else { none }
  }

  people = List.filled_by(facts.size, at => {
    known = facts[at]
    if entries.get(at) is some(entry) {
      note = "Line {entry.line.number}: {entry.line.text}"
      Person { entry: at, name: entry.name, sex: known.sex, note }
    } else {
      Person { entry: none, name: "", sex: known.sex, note: "Connecting relative: {known.label}" }
    }
  })

  wives_order = List.filled_by(marriages.size, at => at).sorted_by(at => wives_turns[at])
  Tree { people, marriages, wives_order, birth_positions }
}

fn are_parents_born_first(marriage: Marriage, birth_positions: [Int]) -> Bool {
  marriage.children.all(child => {
    is_born_first(marriage.husband, child, birth_positions)
      and is_born_first(marriage.wife, child, birth_positions)
  })
}

fn is_born_first(partner: Int?, child: Int, birth_positions: [Int]) -> Bool {
  parent = partner else return true
  birth_positions.get(parent) is some(earlier)
    and birth_positions.get(child) is some(later)
    and earlier < later
}

test "a child has to be born after each parent" {
  marriage = Marriage { husband: 0, wife: 1, children: [2] }
  expect are_parents_born_first(marriage, [0, 1, 2])
  expect not are_parents_born_first(marriage, [2, 0, 1])
  expect not are_parents_born_first(marriage, [0, 1, 1])
  expect not are_parents_born_first(marriage, [0, 1])
}
