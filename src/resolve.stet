// Decides what to do with each description: link it, or leave it out and say why.
import ./family { Conflict, Family }
import ./listing { Description, Listing }

// What became of a description. The lists have an item for each reading, which says what rules it
// out, if anything does.
pub type Outcome =
  | linked(reading: Int)
  | ambiguous(conflicts: List<Conflict?>)
  | contradicted(conflicts: List<Conflict?>)

// There's an outcome for each of the listing's descriptions.
pub data Resolution { family: Family, outcomes: List<Outcome> }

pub fn resolve(listing: Listing) -> Resolution {
  var family = Family.new(listing.entries), outcomes = List<Outcome>()
  for description in listing.descriptions { outcomes.push(decide(edit family, description)) }
  Resolution { family, outcomes }
}

fn decide(edit family: Family, description: Description) -> Outcome {
  var conflicts = List<Conflict?>()
  for reading in description.readings {
    conflicts.push(family.conflict_with(description.subject, reading))
  }

  outcome = judge(conflicts)
  if outcome is :linked(only)
      and family.link(description.subject, description.readings[only]) is not none {
    panic("a reading that has no conflict can be linked")
  }

  outcome
}

// A description is linked only if all of its readings but one are ruled out.
fn judge(conflicts: [Conflict?]) -> Outcome {
  first = conflicts.find_where(conflict => conflict is none) else return :contradicted(conflicts)
  if conflicts[first + 1..].any(conflict => conflict is none) { return :ambiguous(conflicts) }
  :linked(first)
}
