// Numbered marriages, as in "Rao's second wife".
part of family

fn Family.number_marriage(edit self, of: Int, step: Step, holder: Int) {
  claim @can_return_to(old self)

  for person in [of, holder] {
    root = @prepare_change(person)
    @nodes[root].numbers.push(KnownRank { holder, of, step, line: @line })
  }
}

// Returns the numbers that this person's own spouses have, once for each time that one was given.
fn Family.numbered_spouses(self, id: Int) -> List<KnownRank> {
  @node(id).numbers.filter(known => @root(known.of) == @root(id))
}
