// Decides what to do with each description: link it, or leave it out and say why.
import ./family { Conflict, Family, PossibleDouble }
import ./kinship { Sex }
import ./listing { Description, Listing, Reading, sole_anchor }

// What became of a description. The lists have an item for each reading, which says what rules it
// out, if anything does.
pub type Outcome =
  | linked(reading: Int)
  | already_true(reading: Int)  // The other entries say as much.
  | ambiguous(conflicts: List<Conflict?>)
  | contradicted(conflicts: List<Conflict?>)

// `outcomes` and `is_doubted` have an item for each of the listing's descriptions.
pub data Resolution {
  family: Family,
  outcomes: List<Outcome>,
  is_doubted: List<Bool>,  // Whether it was kept from ruling out the meanings of others.
  doubles: List<PossibleDouble>,
}

type Resolver {
  descriptions: [Description],
  family: Family,
  outcomes: List<Outcome?>,  // This is none for a description that hasn't been looked at.
  is_doubted: List<Bool>,
  witnesses: Set<Int> = Set(),  // The descriptions that ruled out a meaning while they were open.
}

// Open descriptions, by the person whom each describes, and by the one whom it surely starts from.
data Rivals { describing: Map<Int, List<Int>> = Map(), naming: Map<Int, List<Int>> = Map() }

// Returns those that a reading is most likely to clash with.
fn Rivals.of(self, subject: Int, reading: Reading) -> List<Int> {
  var found = List<Int>()
  for group in [@describing.get(subject), @naming.get(subject), @describing.get(reading.anchor)] {
    if group is some(positions) { found.extend(positions) }
  }

  found
}

fn Resolver.new(listing: Listing, is_doubted: [Bool]) -> Resolver {
  Resolver {
    descriptions: listing.descriptions,
    family: Family.new(listing.entries),
    outcomes: List.filled_by(listing.descriptions.size, _ => none),
    is_doubted,
  }
}

pub fn resolve(listing: Listing) -> Resolution {
  claim terminates
  claim result.family.entries == listing.entries
  claim result.outcomes.size == listing.descriptions.size
  claim before Family.link(_, _, _) { last judge returned :linked(_) }

  // A description may rule out a meaning of another, and then turn out to be contradictory itself.
  // What followed from it can't stand, so the work starts again without its say.
  var is_doubted = List.filled(listing.descriptions.size, false)
  loop {
    decreases is_doubted.count(doubted => not doubted)

    var resolver = attempt(listing, is_doubted)
    if resolver.doubt_false_witnesses(edit is_doubted) { continue }

    outcomes = resolver.outcomes.map(outcome => outcome else panic("a sweep looked at each one"))
    doubles = resolver.family.possible_doubles()
    resolver.family.choose_orders()
    return Resolution { family: take resolver.family, outcomes, is_doubted, doubles }
  }
}

fn attempt(listing: Listing, is_doubted: [Bool]) -> Resolver {
  claim result.family.entries == listing.entries
  claim result.outcomes.size == listing.descriptions.size

  // Plain descriptions go first. They're the ones to keep in a contradiction, and a longer one then
  // finds the people on its way in the tree, and needs no placeholders for them.
  order = List
    .filled_by(listing.descriptions.size, at => at)
    .sorted_by(at => listing.descriptions[at].readings[0].meaning.steps.size)
  var unlinked = Family.new(listing.entries)
  plain = order.filter(at => is_plain(listing.descriptions[at], edit unlinked))

  // "Kiran's son" has to wait for Kiran's sex. A rehearsal finds that, so it doesn't lose its turn.
  var rehearsal = Resolver(listing, is_doubted), resolver = Resolver(listing, is_doubted)
  rehearsal.settle(plain, in_pairs: false)
  for id in 0..listing.entries.size {
    if rehearsal.family.sex(id) is some(sex) { _ = resolver.family.learn_sex(id, sex) }
  }

  resolver.settle(plain, in_pairs: false)
  resolver.settle(order, in_pairs: true)
  resolver
}

// Returns true if the description has one meaning, not counting impossible ones that start from the
// person it describes. With two Ravis, "Ravi: Ravi's son" is plain, since nobody is their own son.
//
// A reading is only found impossible by trying it in a family and rolling it back. `unlinked` is a
// spare family that knows just the marks, so that no other description affects the answer.
fn is_plain(description: Description, edit unlinked: Family) -> Bool {
  if description.has_one_anchor() { return description.has_one_meaning() }
  own = description.readings.filter(reading => reading.anchor == description.subject)
  others = description.readings.filter(reading => reading.anchor != description.subject)
  Description { ..description, readings: others }.has_one_meaning()
    and not unlinked.allows(Description { ..description, readings: own })
}

// Marks each witness that was found contradictory. Returns true if there was a new one.
fn Resolver.doubt_false_witnesses(self, edit is_doubted: [Bool]) -> Bool {
  claim is_doubted.count(doubted => not doubted) + Int(result)
    <= (old is_doubted).count(doubted => not doubted)

  var has_found = false
  for at in @witnesses {
    if @outcomes[at] is some(:contradicted(_)) and not is_doubted[at] {
      is_doubted[at] = true
      has_found = true
    }
  }

  has_found
}

// Goes over these descriptions until that settles nothing more. Each round closes a description or
// finds a sex, and only closing one can add people, so the rounds run out.
fn Resolver.settle(edit self, order: [Int], in_pairs: Bool) {
  proved require order.all_distinct(at => at)

  loop {
    decreases (@open_count(), @family.unknown_sexes())

    has_changed = @sweep(order) or (in_pairs and @sweep_in_pairs(order))
    if not has_changed { return }
  }
}

fn Resolver.is_open(self, at: Int) -> Bool { @outcomes[at] is none | some(:ambiguous(_)) }

spec fn Resolver.open_count(self) -> Int {
  @outcomes.count(outcome => outcome is none | some(:ambiguous(_)))
}

// Returns true if there's no more left to settle than there was, and less if `has_changed`.
spec fn Resolver.has_gone_on_from(self, earlier: Resolver, has_changed: Bool) -> Bool {
  @open_count() < earlier.open_count()
    or (@open_count() == earlier.open_count()
      and @family.unknown_sexes() + Int(has_changed) <= earlier.family.unknown_sexes())
}

// Looks at each of these descriptions that's still open. Returns true if the family changed, which
// may settle others.
fn Resolver.sweep(edit self, order: [Int]) -> Bool {
  claim @has_gone_on_from(old self, result)

  var has_changed = false
  for at in order {
    if not @is_open(at) { continue }
    if @decide(at, Rivals {}) { has_changed = true }
  }

  has_changed
}

// Like `sweep`, but a reading is also ruled out if it fits no reading of another open description.
// Trying every combination could take for ever, so this tries pairs in which one description is of
// someone whom the other names or describes.
fn Resolver.sweep_in_pairs(edit self, order: [Int]) -> Bool {
  proved require order.all_distinct(at => at)
  claim @has_gone_on_from(old self, result)

  open = order.filter(at => @is_open(at))
  var rivals = Rivals {}
  for at in open {
    description = @descriptions[at]
    rivals.describing.get_or_insert(description.subject, []).push(at)
    if @outcomes[at] is some(:ambiguous(conflicts))
        and sole_anchor(possible_readings(description, conflicts)) is some(anchor) {
      rivals.naming.get_or_insert(anchor, []).push(at)
    }
  }

  // Going backward leaves out the later of two descriptions that can't both be true.
  var has_changed = false
  for position, at in reverse open {
    invariant @has_gone_on_from(old self, has_changed)
    invariant @outcomes.size == (old @outcomes).size
    invariant every waiting in open[..position] {
      @outcomes.get(waiting) == (old @outcomes).get(waiting)
    }

    if @decide(at, rivals) or not @is_open(at) { has_changed = true }
  }

  has_changed
}

// Returns true if the family changed.
fn Resolver.decide(edit self, at: Int, rivals: Rivals) -> Bool {
  proved require 0 <= at < @outcomes.size and @is_open(at)
  claim @has_gone_on_from(old self, result or not @is_open(at))
  claim @outcomes == (old @outcomes).with_item_at(at, @outcomes[at])
  claim before apply(_, description, outcome) {
    description == old @descriptions[at]
      and (outcome is not :linked(_) or (last judge returned judged and judged == outcome))
  }

  // A description that isn't linked gives at most a sex, though ranks may then count that person.
  // One that's true already adds nobody either, though its ranks are followed like any others.
  claim @outcomes[at] is some(:linked(_))
    or @family.has_links_of(old @family)
    or (@family.has_ranks
      and @family.has_people_of(old @family)
      and (@outcomes[at] is some(:already_true(_))
        or @family.unknown_sexes() < (old @family).unknown_sexes()))

  description = @descriptions[at]
  for position, reading in description.readings {
    match @family.confirm(description, reading) {
      :confirmed(has_added_ranks) => {
        @outcomes[at] = :already_true(position)
        return has_added_ranks  // They may join or order people, and so settle other descriptions.
      }
      // Either way the reading has to be weighed, which finds the reason for any conflict.
      :not_shown | :ranks_conflict => {}
    }
  }

  outcome = @weigh(at, rivals)
  has_changed = apply(edit @family, description, outcome)
  @outcomes[at] = outcome
  has_changed
}

fn Resolver.weigh(edit self, at: Int, rivals: Rivals) -> Outcome {
  claim before judge(weighed) { weighed.size == old @descriptions[at].readings.size }
  claim @family.is_same_as(old @family)

  description = @descriptions[at]
  var conflicts = List<Conflict?>()
  for reading in description.readings { conflicts.push(@objection_to(at, reading, rivals)) }

  judge(conflicts)
}

fn Resolver.objection_to(edit self, at: Int, reading: Reading, rivals: Rivals) -> Conflict? {
  subject = @descriptions[at].subject
  if @family.conflict_with(subject, reading) is some(conflict) { return conflict }
  for other in rivals.of(subject, reading) {
    if other == at or not @is_open(other) or @is_doubted[other] { continue }
    rival = @descriptions[other]
    if @family.would_exclude(subject, reading, rival) {
      @witnesses.add(other)
      return Conflict { reason: "{@family.label(rival.subject)} couldn't then be {rival.text}" }
    }
  }

  none
}

// Returns true if the family changed.
fn apply(edit family: Family, description: Description, outcome: Outcome) -> Bool {
  claim before Family.link(_, subject, reading) {
    outcome is :linked(only)
      and subject == description.subject
      and description.readings.get(only) == reading
  }

  match outcome {
    :linked(only) => {
      conflict = family.link(description.subject, description.readings[only])
      if conflict is not none { panic("a reading that has no conflict can be linked") }
      true
    }
    :ambiguous(conflicts) => {
      learn_sexes(edit family, description.subject, possible_readings(description, conflicts))
    }
    :already_true(_) | :contradicted(_) => false
  }
}

fn possible_readings(description: Description, conflicts: [Conflict?]) -> List<Reading> {
  var possible = List<Reading>()
  for at, reading in description.readings {
    if conflicts[at] is none { possible.push(reading) }
  }

  possible
}

// An uncle is a man, whichever kind he is. Returns true if that was news.
fn learn_sexes(edit family: Family, subject: Int, possible: [Reading]) -> Bool {
  var has_learned = false
  if agreed(possible.map(reading => reading.meaning.last_step().to)) is some(sex) {
    has_learned = family.learn_sex(subject, sex)
  }

  if sole_anchor(possible) is some(anchor)
      and agreed(possible.map(reading => reading.meaning.steps[0].from)) is some(sex)
      and family.learn_sex(anchor, sex) {
    has_learned = true
  }

  has_learned
}

fn agreed(sexes: [Sex?]) -> Sex? {
  if sexes.all(sex => sex == sexes[0]) { sexes[0] } else { none }
}

// A description is linked only if all of its readings but one are ruled out.
fn judge(conflicts: [Conflict?]) -> Outcome {
  claim if result is :linked(only) {
    0 <= only < conflicts.size
      and every at, conflict in conflicts { (conflict is none) == (at == only) }
  }

  claim (result is :linked(_)) == (conflicts.count(conflict => conflict is none) == 1)
  claim (result is :contradicted(_)) == conflicts.all(conflict => conflict is not none)

  first = conflicts.find_where(conflict => conflict is none) else return :contradicted(conflicts)
  if conflicts[first + 1..].any(conflict => conflict is none) { return :ambiguous(conflicts) }
  :linked(first)
}
