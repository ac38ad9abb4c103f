// The words in which the user is told of people, ranks and marriages' numbers.
part of family

// Names a person for the user, as in "Ravi (line 1)" or "Ravi's father (unnamed, line 3)".
pub fn Family.label(self, id: Int) -> Text {
  first = @node(id).first
  match @nodes[first].origin {
    :listed => "{@short_label(id)} (line {@entries[first].line.number})"
    :relative(_, _, line) => "{@short_label(id)} (unnamed, line {line})"
  }
}

fn Family.short_label(self, id: Int) -> Text {
  var first = @node(id).first, path = ""
  while @nodes[first].origin is :relative(of, step, _) {
    decreases first

    path = "'s {step.wording()}{path}"
    first = @node(of).first
  }

  @entries[first].title() + path
}

// Names two people who'd have one rank or one number. As in other reasons, the person whose
// description is being followed comes last.
fn Family.both_holders(self, a: Int, b: Int) -> Text {
  pair = [@root(a), @root(b)].sorted_by(root => {
    (@entries.get(@nodes[root].first)?.line.number == @line, @nodes[root].first)
  })

  "both {@label(pair[0])} and {@label(pair[1])}"
}

// Names a rank for the user, as in "the eldest son of Rao (line 1)".
fn Family.rank_label(self, rank: KnownRank) -> Text {
  "the {rank.step.wording()} of {@label(rank.of)}"
}

fn Family.rank_sentence(self, rank: KnownRank) -> Text {
  "{@label(rank.holder)} is {@rank_label(rank)}"
}

fn Family.rank_sentences(self, ranks: [KnownRank]) -> Set<Text> {
  Set.of(ranks.map(rank => @rank_sentence(rank)))
}

// Names a marriage's number for the user, as in "the second wife of Rao (line 1)".
fn Family.number_label(self, number: KnownNumber) -> Text {
  "the {number.step.wording()} of {@label(number.of)}"
}

fn Family.number_sentence(self, number: KnownNumber) -> Text {
  "{@label(number.holder)} is {@number_label(number)}"
}

// Returns a sentence for each rank and each marriage's number that a description in the tree gave,
// along with that description's line.
pub fn Family.rank_and_number_sentences(self) -> List<(Int, Text)> {
  var found = List<(Int, Text)>()
  for root in @everyone() {
    for rank in @nodes[root].ranks { found.push((rank.line, @rank_sentence(rank))) }
    for number in @numbered_spouses(root) { found.push((number.line, @number_sentence(number))) }
  }

  // These were confirmed plainest first, and are reported in the list's order.
  for (_, number) in @confirmed_numbers.sorted_by(((position, _)) => position) {
    found.push((number.line, @number_sentence(number)))
  }

  found
}
