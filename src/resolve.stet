// Decides what to do with each description: link it, or leave it out and say why.
import ./family { Conflict, Family, PossibleDouble }
import ./kinship { Sex }
import ./listing { Description, Entry, Listing, Reading }

// What became of a description. The lists have an item for each reading, which says what rules it
// out, if anything does.
pub type Outcome =
  | linked(reading: Int)
  | already_true(reading: Int)  // The other entries say as much, so it needs no link.
  | ambiguous(conflicts: List<Conflict?>)
  | contradicted(conflicts: List<Conflict?>)

// There's an outcome for each of the listing's descriptions.
pub data Resolution { family: Family, outcomes: List<Outcome>, doubles: List<PossibleDouble> }

type Resolver {
  entries: [Entry],
  descriptions: [Description],
  family: Family,
  outcomes: List<Outcome?>,  // This is none for a description that hasn't been looked at.
}

fn Resolver.new(listing: Listing) -> Resolver {
  Resolver {
    entries: listing.entries,
    descriptions: listing.descriptions,
    family: Family.new(listing.entries),
    outcomes: List.filled_by(listing.descriptions.size, _ => none),
  }
}

pub fn resolve(listing: Listing) -> Resolution {
  // Plain descriptions go first. They're the ones to keep in a contradiction, and a longer one then
  // finds the people on its way in the tree, and needs no placeholders for them.
  order = List
    .filled_by(listing.descriptions.size, at => at)
    .sorted_by(at => listing.descriptions[at].readings[0].meaning.steps.size)
  plain = order.filter(at => listing.descriptions[at].has_one_meaning())

  // "Kiran's son" has to wait for Kiran's sex. A rehearsal finds that, so it doesn't lose its turn.
  var rehearsal = Resolver(listing), resolver = Resolver(listing)
  while rehearsal.sweep(plain) {}
  for id in 0..listing.entries.size {
    if rehearsal.family.sex(id) is some(sex) { _ = resolver.family.learn_sex(id, sex) }
  }

  while resolver.sweep(plain) {}
  while resolver.sweep(order) or resolver.sweep_in_pairs(order) {}

  outcomes = resolver.outcomes.map(outcome => outcome else panic("a sweep looked at each one"))
  doubles = resolver.family.possible_doubles()
  Resolution { family: take resolver.family, outcomes, doubles }
}

fn Resolver.is_open(self, at: Int) -> Bool { @outcomes[at] is none | some(:ambiguous(_)) }

// Looks at each of these descriptions that's still open. Returns true if the family changed, which
// may settle others.
fn Resolver.sweep(edit self, order: [Int]) -> Bool {
  var has_changed = false
  for at in order {
    if not @is_open(at) { continue }
    if @decide(at, []) { has_changed = true }
  }

  has_changed
}

// Like `sweep`, but a reading is also ruled out if it fits no reading of another open description.
// Trying every combination could take for ever, so this tries pairs in which one description is of
// someone whom the other names or describes.
fn Resolver.sweep_in_pairs(edit self, order: [Int]) -> Bool {
  open = order.filter(at => @is_open(at))
  var describing = List.filled(@entries.size, List<Int>()), naming = copy describing
  for at in open {
    describing[@descriptions[at].subject].push(at)
    for anchor in @descriptions[at].anchors() { naming[anchor].push(at) }
  }

  // Going backward leaves out the later of two descriptions that can't both be true.
  var has_changed = false
  for at in reverse open {
    description = @descriptions[at]
    related = describing[description.subject]
      + naming[description.subject]
      + description.anchors().flat_map(anchor => describing[anchor])
    rivals = related.filter(other => other != at and @is_open(other))
    if @decide(at, rivals) or not @is_open(at) { has_changed = true }
  }

  has_changed
}

// Returns true if the family changed.
fn Resolver.decide(edit self, at: Int, rivals: [Int]) -> Bool {
  outcome = @weigh(at, rivals)
  has_changed = apply(edit @family, @descriptions[at], outcome)
  @outcomes[at] = outcome
  has_changed
}

fn Resolver.weigh(edit self, at: Int, rivals: [Int]) -> Outcome {
  description = @descriptions[at]
  shown =
    description.readings.find_where(reading => @family.already_shows(description.subject, reading))
  if shown is some(reading) { return :already_true(reading) }

  var conflicts = List<Conflict?>()
  for reading in description.readings {
    conflicts.push(@objection_to(description.subject, reading, rivals))
  }

  judge(conflicts)
}

fn Resolver.objection_to(edit self, subject: Int, reading: Reading, rivals: [Int]) -> Conflict? {
  if @family.conflict_with(subject, reading) is some(conflict) { return conflict }
  for at in rivals {
    rival = @descriptions[at]
    if @family.would_exclude(subject, reading, rival) {
      return Conflict { reason: "{@family.label(rival.subject)} couldn't then be {rival.text}" }
    }
  }

  none
}

// Returns true if the family changed.
fn apply(edit family: Family, description: Description, outcome: Outcome) -> Bool {
  match outcome {
    :linked(only) => {
      conflict = family.link(description.subject, description.readings[only])
      if conflict is not none { panic("a reading that has no conflict can be linked") }
      true
    }
    :ambiguous(conflicts) => {
      var possible = List<Reading>()
      for at, reading in description.readings {
        if conflicts[at] is none { possible.push(reading) }
      }

      learn_sexes(edit family, description.subject, possible)
    }
    :already_true(_) | :contradicted(_) => false
  }
}

// An uncle is a man, whichever kind he is. Returns true if that was news.
fn learn_sexes(edit family: Family, subject: Int, possible: [Reading]) -> Bool {
  var has_learned = false
  if agreed(possible.map(reading => reading.meaning.last_step().to)) is some(sex) {
    has_learned = family.learn_sex(subject, sex)
  }

  anchor = possible[0].anchor
  if possible.all(reading => reading.anchor == anchor)
      and agreed(possible.map(reading => reading.meaning.steps[0].from)) is some(sex)
      and family.learn_sex(anchor, sex) {
    has_learned = true
  }

  has_learned
}

fn agreed(sexes: [Sex?]) -> Sex? {
  if sexes.all(sex => sex == sexes[0]) { sexes[0] } else { none }
}

// A description is linked only if all of its readings but one are ruled out.
fn judge(conflicts: [Conflict?]) -> Outcome {
  first = conflicts.find_where(conflict => conflict is none) else return :contradicted(conflicts)
  if conflicts[first + 1..].any(conflict => conflict is none) { return :ambiguous(conflicts) }
  :linked(first)
}
