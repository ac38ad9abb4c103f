// What's known about the family so far. Following a description adds a placeholder for each person
// on the way, and two people are joined when someone would otherwise have two fathers, two mothers,
// or a second marriage that the list doesn't allow, or when ranks or numbers require it.
//
// People are known by their ids. A listed person's id is their entry's position. The people who've
// been joined form a set, whose root holds all that's known about them.
import ./household { Count, Household, Link, Member, MemberRank, Parents, SpouseNumber }
import ./kinship { Ordinal, Rank, Sex, Step }
import ./listing { Description, Entry, Reading }
import ./marriage_order
import ./tree { Marriage, PersonFacts, Tree }

// These change what's known.
part family_changes, family_steps, family_joins, family_undo, family_specs

// These work out what follows from it, and what's impossible.
part family_ranks, family_households, family_numbers, family_births, family_checks, family_descent

// These give the results.
part family_queries, family_labels, family_doubles, family_tree

// Why a reading can't be true, in the user's words.
pub data Conflict { reason: Text, blames_listed_sex: Bool = false }

pub data Couple { husband: Int, wife: Int }

type Origin = listed | relative(of: Int, step: Step, line: Int)

// Someone who was born earlier, as a line says, as ranks show, or as was chosen to fit them. Ranks
// may leave open that it's the same person, since "Rao's son" may be Rao's eldest son.
data Elder { id: Int, source: Source }
type Source = line(Int) | ranks(Grounds, is_strict: Bool) | choice

fn Elder.is_strict(self) -> Bool { @source is not :ranks(_, false) }

// That the holder is this ranked child or sibling of `of`, as a line of the list says.
data KnownRank { holder: Int, of: Int, step: Step, rank: Rank, line: Int }

// That the holder is this numbered wife or husband of `of`, as a line of the list says.
data KnownNumber { holder: Int, of: Int, step: Step, number: Ordinal, line: Int }

// The ids in here may since have been joined to others, so pass them to `root`.
type Node {
  origin: Origin,
  first: Int,  // The lowest id in the set, which is the listed person's if it has one.
  joined_to: Int? = none,
  set_size: Int = 1,
  is_mentioned: Bool = false,  // Whether they're listed, or a description passes through them.
  sex: Sex? = none,
  parents: Couple? = none,
  spouses: List<Int> = [],
  children: List<Int> = [],
  siblings: List<Int> = [],  // Just those that a description gave, who must stay other people.
  elders: List<Elder> = [],
  ranks: List<KnownRank> = [],      // Those that this person holds.
  numbers: List<KnownNumber> = [],  // Those of this person's marriages, as either partner counts.
}

pub type Family {
  pub readonly entries: List<Entry>,
  remarried_marks: Set<Sex?>,  // The sex, if any, that's marked on each remarried person's line.
  nodes: List<Node>,
  // The numbers in descriptions that were already true, each with its description's position.
  // Nothing new follows from them, so they're kept out of the nodes, and only reported.
  confirmed_numbers: List<(Int, KnownNumber)> = [],
  undo_log: List<(Int, Node)> = [],
  line: Int = 0,  // The line whose description is being followed.
  // Whether a rank was ever followed. Until then, none is looked for.
  pub readonly has_ranks: Bool = false,
}
  claim has_no_endless_path(@nodes)

// A join leads to a larger set, and a placeholder is the relative of someone with a lower id. So
// following either comes to an end.
spec fn has_no_endless_path(nodes: [Node]) -> Bool {
  every id, node in nodes {
    node.set_size >= 1
      and node.first <= id
      and (node.origin is not :relative(of, _, _) or of < id)
      and if node.joined_to is some(next) {
        0 <= next < nodes.size
          and nodes[next].set_size > node.set_size
          and nodes[next].first <= node.first
      }
  }
}

pub fn Family.new(entries: [Entry]) -> Family {
  nodes = List.filled_by(entries.size, id => {
    Node { origin: :listed, first: id, is_mentioned: true, sex: entries[id].sex }
  })

  remarried_marks = Set.of(entries.filter(entry => entry.is_remarried).map(entry => entry.sex))
  Family { entries, remarried_marks, nodes }
}

pub fn Family.root(self, id: Int) -> Int {
  claim 0 <= result < @nodes.size and @nodes[result].joined_to is none
  claim @nodes[result].first <= id

  var at = id
  while @nodes[at].joined_to is some(next) {
    invariant if 0 <= at < @nodes.size { @nodes[at].first <= id }
    decreases Int.max_value() - @nodes[at].set_size

    at = next
  }

  at
}

fn Family.node(self, id: Int) -> read Node { @nodes[@root(id)] }

pub fn Family.sex(self, id: Int) -> Sex? { @node(id).sex }

pub fn Family.parents(self, id: Int) -> Couple? {
  couple = try @node(id).parents
  Couple { husband: @root(couple.husband), wife: @root(couple.wife) }
}

// Returns each person's root: the listed people in order, and then the placeholders.
fn Family.everyone(self) -> List<Int> {
  var roots = List<Int>()
  for id in 0..@nodes.size {
    if @node(id).first == id { roots.push(@root(id)) }
  }

  roots
}

fn Family.is_listed(self, id: Int) -> Bool { @node(id).first < @entries.size }

// A placeholder may yet turn out to be a remarried person who isn't marked as the other sex. Anyone
// who has a spouse has a known sex.
fn Family.may_remarry(self, id: Int) -> Bool {
  if @is_listed(id) { return @entries[@node(id).first].is_remarried }
  @remarried_marks.has(none) or @remarried_marks.has(@sex(id))
}
