// What's known about the family so far. Following a description adds a placeholder for each person
// on the way, and two people are joined when someone would otherwise have two fathers, two mothers,
// or a second marriage that the list doesn't allow, or when ranks or numbers require it.
//
// People are known by their ids. A listed person's id is their entry's position. The people who've
// been joined form a set, whose root holds all that's known about them.
import ./household { Count, Household, Link, Member, MemberRank, Parents, SpouseNumber }
import ./kinship { Ordinal, Rank, Sex, Step }
import ./listing { Description, Entry, Reading }
import ./marriage_order
import ./tree { Marriage, PersonFacts, Tree }

part family_checks, family_descent, family_doubles, family_households, family_joins
part family_labels, family_numbers, family_queries, family_ranks, family_specs, family_tree
part family_undo

// Why a reading can't be true, in the user's words.
pub data Conflict { reason: Text, blames_listed_sex: Bool = false }

pub data Couple { husband: Int, wife: Int }

type Origin = listed | relative(of: Int, step: Step, line: Int)

// Someone who was born earlier, as a line says, as ranks show, or as was chosen to fit them. Ranks
// may leave open that it's the same person, since "Rao's son" may be Rao's eldest son.
data Elder { id: Int, source: Source }
type Source = line(Int) | ranks(Grounds, is_strict: Bool) | choice

fn Elder.is_strict(self) -> Bool { @source is not :ranks(_, false) }

// That the holder is this ranked child or sibling of `of`, as a line of the list says.
data KnownRank { holder: Int, of: Int, step: Step, rank: Rank, line: Int }

// That the holder is this numbered wife or husband of `of`, as a line of the list says.
data KnownNumber { holder: Int, of: Int, step: Step, number: Ordinal, line: Int }

// The ids in here may since have been joined to others, so pass them to `root`.
type Node {
  origin: Origin,
  first: Int,  // The lowest id in the set, which is the listed person's if it has one.
  joined_to: Int? = none,
  set_size: Int = 1,
  is_mentioned: Bool = false,  // Whether they're listed, or a description passes through them.
  sex: Sex? = none,
  parents: Couple? = none,
  spouses: List<Int> = [],
  children: List<Int> = [],
  siblings: List<Int> = [],  // Just those that a description gave, who must stay other people.
  elders: List<Elder> = [],
  ranks: List<KnownRank> = [],      // Those that this person holds.
  numbers: List<KnownNumber> = [],  // Those of this person's marriages, as either partner counts.
}

pub type Family {
  pub readonly entries: List<Entry>,
  remarried_marks: Set<Sex?>,  // The sex, if any, that's marked on each remarried person's line.
  nodes: List<Node>,
  // The numbers in descriptions that were already true, each with its description's position.
  // Nothing new follows from them, so they're kept out of the nodes, and only reported.
  confirmed_numbers: List<(Int, KnownNumber)> = [],
  undo_log: List<(Int, Node)> = [],
  line: Int = 0,  // The line whose description is being followed.
  // Whether a rank was ever followed. Until then, none is looked for.
  pub readonly has_ranks: Bool = false,
}
  claim has_no_endless_path(@nodes)

// A join leads to a larger set, and a placeholder is the relative of someone with a lower id. So
// following either comes to an end.
spec fn has_no_endless_path(nodes: [Node]) -> Bool {
  every id, node in nodes {
    node.set_size >= 1
      and node.first <= id
      and (node.origin is not :relative(of, _, _) or of < id)
      and if node.joined_to is some(next) {
        0 <= next < nodes.size
          and nodes[next].set_size > node.set_size
          and nodes[next].first <= node.first
      }
  }
}

pub fn Family.new(entries: [Entry]) -> Family {
  nodes = List.filled_by(entries.size, id => {
    Node { origin: :listed, first: id, is_mentioned: true, sex: entries[id].sex }
  })

  remarried_marks = Set.of(entries.filter(entry => entry.is_remarried).map(entry => entry.sex))
  Family { entries, remarried_marks, nodes }
}

// Records that the reading is true of the subject. If that's impossible, it changes nothing.
pub fn Family.link(edit self, subject: Int, reading: Reading) -> Conflict? {
  claim terminates
  claim result is none or @nodes == old @nodes

  start = @checkpoint()
  conflict = @suppose(subject, reading)
  if conflict is not none { @roll_back(start) }
  @undo_log.clear()
  conflict
}

// Whether what's known already makes a reading true.
pub type Confirmation =
  | not_shown
  | ranks_conflict  // It's shown, but following its ranks leads to a conflict.
  | confirmed(has_added_ranks: Bool)

// If what's known already makes the reading true, records its ranks and numbers, and adds nobody.
// Otherwise it changes nothing.
pub fn Family.confirm(edit self, description: Description, reading: Reading) -> Confirmation {
  claim terminates
  claim @is_same_as(old self)
    or (result is :confirmed(true) and @has_ranks and @has_people_of(old self))
  claim result is :confirmed(_) or @confirmed_numbers == old @confirmed_numbers

  shown = @already_shown(description.subject, reading) else return :not_shown

  // A rank that follows from others may still show more than they do, since the rules don't try
  // every sex and order.
  if not shown.ranks.is_empty() {
    start = @checkpoint()
    @line = @entries[description.subject].line.number
    for rank in shown.ranks { @add_rank(rank) }
    @follow_ranks(start) catch _ {
      @roll_back(start)
      return :ranks_conflict
    }

    @undo_log.clear()
  }

  for number in shown.numbers { @confirmed_numbers.push((description.position, number)) }
  :confirmed(not shown.ranks.is_empty())
}

// Returns what would stop `link` from recording the reading, and changes nothing.
pub fn Family.conflict_with(edit self, subject: Int, reading: Reading) -> Conflict? {
  claim terminates
  claim @is_same_as(old self)

  start = @checkpoint()
  conflict = @suppose(subject, reading)
  @roll_back(start)
  conflict
}

// Returns true if the reading is possible, but would leave the other description with no reading.
pub fn Family.would_exclude(edit self, subject: Int, reading: Reading, other: Description) -> Bool {
  claim terminates
  claim @is_same_as(old self)

  start = @checkpoint()
  is_excluded = @suppose(subject, reading) is none and not @allows(other)
  @roll_back(start)
  is_excluded and @allows(other)
}

// Returns true if at least one reading is possible, and changes nothing.
pub fn Family.allows(edit self, description: Description) -> Bool {
  claim @is_same_as(old self)

  for reading in description.readings {
    if @conflict_with(description.subject, reading) is none { return true }
  }

  false
}

// Records the sex of someone whose sex wasn't known, and what follows once ranks can count them.
// Returns false if it was known, or if the ranks rule it out.
pub fn Family.learn_sex(edit self, id: Int, sex: Sex) -> Bool {
  claim @unknown_sexes() <= (old self).unknown_sexes() - Int(result)
  claim @has_people_of(old self) and (@has_links_of(old self) or (result and @has_ranks))

  if @sex(id) is not none { return false }
  start = @checkpoint()
  root = @prepare_change(id)
  @nodes[root].sex = sex
  @follow_ranks(start) catch _ {
    @roll_back(start)
    return false
  }

  @undo_log.clear()
  true
}

pub fn Family.root(self, id: Int) -> Int {
  claim 0 <= result < @nodes.size and @nodes[result].joined_to is none
  claim @nodes[result].first <= id

  var at = id
  while @nodes[at].joined_to is some(next) {
    invariant if 0 <= at < @nodes.size { @nodes[at].first <= id }
    decreases Int.max_value() - @nodes[at].set_size

    at = next
  }

  at
}

fn Family.node(self, id: Int) -> read Node { @nodes[@root(id)] }

pub fn Family.sex(self, id: Int) -> Sex? { @node(id).sex }

pub fn Family.parents(self, id: Int) -> Couple? {
  couple = try @node(id).parents
  Couple { husband: @root(couple.husband), wife: @root(couple.wife) }
}

fn Family.is_listed(self, id: Int) -> Bool { @node(id).first < @entries.size }

// A placeholder may yet turn out to be a remarried person who isn't marked as the other sex. Anyone
// who has a spouse has a known sex.
fn Family.may_remarry(self, id: Int) -> Bool {
  if @is_listed(id) { return @entries[@node(id).first].is_remarried }
  @remarried_marks.has(none) or @remarried_marks.has(@sex(id))
}

// Adds the reading's facts. After a conflict they're half added, and the caller has to roll back.
fn Family.suppose(edit self, subject: Int, reading: Reading) -> Conflict? {
  claim @can_return_to(old self)

  start = @checkpoint()
  @line = @entries[subject].line.number
  @follow(subject, reading) catch conflict { return conflict }
  @complete(start)
}

// Checks the changes since the checkpoint, and adds what the ranks make of them. A reason that
// needs no rank comes first.
fn Family.complete(edit self, start: Checkpoint) -> Conflict? {
  claim @can_return_to(old self)

  if @impossibility(@changed_since(start.log_size)) is some(conflict) { return conflict }
  @follow_ranks(start) catch conflict { return conflict }
  none
}

fn Family.follow(edit self, subject: Int, reading: Reading) {
  claim @can_return_to(old self)

  var path: List<Int> = [reading.anchor]
  for index, step in reading.meaning.steps {
    is_last = index == reading.meaning.steps.size - 1
    next = if is_last { subject } else { @add_placeholder(path[index], step) }
    if not is_last { @nodes[next].is_mentioned = true }
    @relate(path[index], step, next)
    path.push(next)
  }

  for pair in reading.meaning.seniorities {
    younger = @prepare_change(path[pair.younger])
    @nodes[younger].elders.push(Elder { id: path[pair.elder], source: :line(@line) })
  }
}

fn Family.add_placeholder(edit self, of: Int, step: Step) -> Int {
  require of < @nodes.size
  claim @can_return_to(old self) and result == (old @nodes).size

  id = @nodes.size
  @nodes.push(Node { origin: :relative(of, step, @line), first: id, sex: step.to })
  id
}

fn Family.relate(edit self, from: Int, step: Step, to: Int) {
  claim @can_return_to(old self)

  if step.from is some(sex) { @set_sex(from, sex) }
  if step.to is some(sex) { @set_sex(to, sex) }
  match step.move {
    :same => @join_all([Join { a: from, b: to, of: from, role: :oneself }])
    :parent => @set_parent(from, to)
    :child => @set_parent(to, from)
    :spouse => @marry(from, to)
    :sibling => @make_siblings(from, to)
  }

  if step.rank is some(rank) {
    @add_rank(KnownRank { holder: to, of: from, step, rank, line: @line })
  }

  if step.number is some(number) {
    @add_number(KnownNumber { holder: to, of: from, step, number, line: @line })
  }
}

fn Family.add_rank(edit self, rank: KnownRank) {
  claim @can_return_to(old self) and @has_people_of(old self) and @has_ranks

  @has_ranks = true
  holder = @prepare_change(rank.holder)
  @nodes[holder].ranks.push(rank)
}

fn Family.set_sex(edit self, id: Int, sex: Sex) {
  claim @can_return_to(old self)

  if @sex(id) == sex { return }
  if @sex(id) is not none { fail @both_sexes(id) }
  root = @prepare_change(id)
  @nodes[root].sex = sex
}

// Returns a person's parents, who are new placeholders if none were known.
fn Family.ensure_parents(edit self, child: Int) -> Couple {
  claim @can_return_to(old self)

  if @parents(child) is some(known) { return known }

  husband = @add_placeholder(child, kinship.father)
  wife = @add_placeholder(child, kinship.mother)
  @nodes[husband].spouses.push(wife)
  @nodes[wife].spouses.push(husband)
  for parent in [husband, wife] { @nodes[parent].children.push(child) }
  root = @prepare_change(child)
  @nodes[root].parents = Couple { husband, wife }
  Couple { husband, wife }
}

fn Family.set_parent(edit self, child: Int, parent: Int) {
  claim @can_return_to(old self)

  sex = @sex(parent) else panic("a step between a parent and a child gives the parent's sex")
  known = @ensure_parents(child)
  @join_all([
    match sex {
      :male => Join { a: known.husband, b: parent, of: child, role: :father }
      :female => Join { a: known.wife, b: parent, of: child, role: :mother }
    },
  ])
}

fn Family.marry(edit self, a: Int, b: Int) {
  claim @can_return_to(old self)

  var joins = List<Join>()
  for (person, spouse) in [(a, b), (b, a)] {
    root = @prepare_change(person)
    @nodes[root].spouses.push(spouse)
    joins.append(@limit_marriages(root))
  }

  @join_all(joins)
}

fn Family.make_siblings(edit self, a: Int, b: Int) {
  claim @can_return_to(old self)

  if @root(a) == @root(b) { fail @own_sibling(a) }
  for (person, sibling) in [(a, b), (b, a)] {
    root = @prepare_change(person)
    @nodes[root].siblings.push(sibling)
  }

  @join_all(parent_joins(@ensure_parents(a), @ensure_parents(b), b))
}
