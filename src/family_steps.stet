// Follows a reading step by step, adding a placeholder for each person on the way.
part of family

fn Family.follow(edit self, subject: Int, reading: Reading) {
  claim @can_return_to(old self)

  var path: List<Int> = [reading.anchor]
  for index, step in reading.meaning.steps {
    is_last = index == reading.meaning.steps.size - 1
    next = if is_last { subject } else { @add_placeholder(path[index], step) }
    if not is_last { @nodes[next].is_mentioned = true }
    @relate(path[index], step, next)
    path.push(next)
  }

  for pair in reading.meaning.seniorities {
    younger = @prepare_change(path[pair.younger])
    @nodes[younger].elders.push(Elder { id: path[pair.elder], source: :line(@line) })
  }
}

fn Family.add_placeholder(edit self, of: Int, step: Step) -> Int {
  require of < @nodes.size
  claim @can_return_to(old self) and result == (old @nodes).size

  id = @nodes.size
  @nodes.push(Node { origin: :relative(of, step, @line), first: id, sex: step.to })
  id
}

fn Family.relate(edit self, from: Int, step: Step, to: Int) {
  claim @can_return_to(old self)

  if step.from is some(sex) { @set_sex(from, sex) }
  if step.to is some(sex) { @set_sex(to, sex) }
  match step.move {
    :same => @join_all([Join { a: from, b: to, of: from, role: :oneself }])
    :parent => @set_parent(from, to)
    :child => @set_parent(to, from)
    :spouse => @marry(from, to)
    :sibling => @make_siblings(from, to)
  }

  if step.rank is some(rank) {
    @add_rank(KnownRank { holder: to, of: from, step, rank, line: @line })
  }

  if step.number is some(number) {
    @add_number(KnownNumber { holder: to, of: from, step, number, line: @line })
  }
}

fn Family.set_sex(edit self, id: Int, sex: Sex) {
  claim @can_return_to(old self)

  if @sex(id) == sex { return }
  if @sex(id) is not none { fail @both_sexes(id) }
  root = @prepare_change(id)
  @nodes[root].sex = sex
}

// Returns a person's parents, who are new placeholders if none were known.
fn Family.ensure_parents(edit self, child: Int) -> Couple {
  claim @can_return_to(old self)

  if @parents(child) is some(known) { return known }

  husband = @add_placeholder(child, kinship.father)
  wife = @add_placeholder(child, kinship.mother)
  @nodes[husband].spouses.push(wife)
  @nodes[wife].spouses.push(husband)
  for parent in [husband, wife] { @nodes[parent].children.push(child) }
  root = @prepare_change(child)
  @nodes[root].parents = Couple { husband, wife }
  Couple { husband, wife }
}

fn Family.set_parent(edit self, child: Int, parent: Int) {
  claim @can_return_to(old self)

  sex = @sex(parent) else panic("a step between a parent and a child gives the parent's sex")
  known = @ensure_parents(child)
  @join_all([
    match sex {
      :male => Join { a: known.husband, b: parent, of: child, role: :father }
      :female => Join { a: known.wife, b: parent, of: child, role: :mother }
    },
  ])
}

fn Family.marry(edit self, a: Int, b: Int) {
  claim @can_return_to(old self)

  var joins = List<Join>()
  for (person, spouse) in [(a, b), (b, a)] {
    root = @prepare_change(person)
    @nodes[root].spouses.push(spouse)
    joins.append(@limit_marriages(root))
  }

  @join_all(joins)
}

fn Family.make_siblings(edit self, a: Int, b: Int) {
  claim @can_return_to(old self)

  if @root(a) == @root(b) { fail @own_sibling(a) }
  for (person, sibling) in [(a, b), (b, a)] {
    root = @prepare_change(person)
    @nodes[root].siblings.push(sibling)
  }

  @join_all(parent_joins(@ensure_parents(a), @ensure_parents(b), b))
}
