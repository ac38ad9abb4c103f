// Makes two people one, along with everyone else who then has to be one.
part of family

// Two ids that have to be one person, because they're both this relative of `of`.
data Join { a: Int, b: Int, of: Int, role: Role }
type Role = oneself | father | mother | spouse | numbered(KnownNumber)

// Makes these joins, and all that follow from them.
fn Family.join_all(edit self, take joins: List<Join>) {
  claim @can_return_to(old self) and @has_only_narrowed(old self)

  var done = 0
  while done < joins.size {
    decreases (@people_count(), joins.size - done)

    further = @join_one(joins[done])
    joins.append(further)
    done += 1
  }
}

// Returns the further joins that this one requires.
fn Family.join_one(edit self, join: Join) -> List<Join> {
  claim if succeeds {
    @people_count() < (old self).people_count() or (result.is_empty() and @is_same_as(old self))
  }

  claim @can_return_to(old self) and @has_only_narrowed(old self)

  if @root(join.a) == @root(join.b) { return [] }
  if @obstacle_to(join) is some(conflict) { fail conflict }

  var root = @prepare_change(join.a), other = @prepare_change(join.b)
  if @nodes[root].set_size < @nodes[other].set_size { swap(edit root, edit other) }
  absorbed = copy @nodes[other]
  @nodes[other].joined_to = root

  edit node = @nodes[root]
  var further = List<Join>()
  if node.parents is some(ours) and absorbed.parents is some(theirs) {
    further = parent_joins(ours, theirs, root)
  }

  node.first = min(node.first, absorbed.first)
  node.set_size += absorbed.set_size
  node.is_mentioned = node.is_mentioned or absorbed.is_mentioned
  node.sex = node.sex else absorbed.sex
  node.parents = node.parents else absorbed.parents
  node.spouses.extend(absorbed.spouses)
  node.children.extend(absorbed.children)
  node.siblings.extend(absorbed.siblings)
  node.elders.extend(absorbed.elders)
  node.ranks.extend(absorbed.ranks)
  node.numbers.extend(absorbed.numbers)
  further + @limit_marriages(root) + @number_joins(root)
}

fn parent_joins(a: Couple, b: Couple, of: Int) -> List<Join> {
  [
    Join { a: a.husband, b: b.husband, of, role: :father },
    Join { a: a.wife, b: b.wife, of, role: :mother },
  ]
}

// Leaves someone who married once with one spouse, and returns the joins that make up for that.
// The caller has already prepared the root for a change.
fn Family.limit_marriages(edit self, root: Int) -> List<Join> {
  if @may_remarry(root) or @nodes[root].spouses.size <= 1 { return [] }
  spouse = @nodes[root].spouses[0]
  others = @nodes[root].spouses.split_off(1)
  others.map(other => Join { a: spouse, b: other, of: root, role: :spouse })
}
