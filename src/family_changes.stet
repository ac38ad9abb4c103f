// The ways to tell the family something, or to try it out. Each one keeps all that follows from it,
// or rolls it all back.
part of family

// Records that the reading is true of the subject. If that's impossible, it changes nothing.
pub fn Family.link(edit self, subject: Int, reading: Reading) -> Conflict? {
  claim terminates
  claim result is none or @nodes == old @nodes

  start = @checkpoint()
  conflict = @suppose(subject, reading)
  if conflict is not none { @roll_back(start) }
  @undo_log.clear()
  conflict
}

// Whether what's known already makes a reading true.
pub type Confirmation =
  | not_shown
  | ranks_conflict  // It's shown, but following its ranks leads to a conflict.
  | confirmed(has_added_ranks: Bool)

// If what's known already makes the reading true, records its ranks and numbers, and adds nobody.
// Otherwise it changes nothing.
pub fn Family.confirm(edit self, description: Description, reading: Reading) -> Confirmation {
  claim terminates
  claim @is_same_as(old self)
    or (result is :confirmed(true) and @has_ranks and @has_people_of(old self))
  claim result is :confirmed(_) or @confirmed_numbers == old @confirmed_numbers

  shown = @already_shown(description.subject, reading) else return :not_shown

  // A rank that follows from others may still show more than they do, since the rules don't try
  // every sex and order.
  if not shown.ranks.is_empty() {
    start = @checkpoint()
    @line = @entries[description.subject].line.number
    for rank in shown.ranks { @add_rank(rank) }
    @follow_ranks(start) catch _ {
      @roll_back(start)
      return :ranks_conflict
    }

    @undo_log.clear()
  }

  for number in shown.numbers { @confirmed_numbers.push((description.position, number)) }
  :confirmed(not shown.ranks.is_empty())
}

// Returns what would stop `link` from recording the reading, and changes nothing.
pub fn Family.conflict_with(edit self, subject: Int, reading: Reading) -> Conflict? {
  claim terminates
  claim @is_same_as(old self)

  start = @checkpoint()
  conflict = @suppose(subject, reading)
  @roll_back(start)
  conflict
}

// Returns true if the reading is possible, but would leave the other description with no reading.
pub fn Family.would_exclude(edit self, subject: Int, reading: Reading, other: Description) -> Bool {
  claim terminates
  claim @is_same_as(old self)

  start = @checkpoint()
  is_excluded = @suppose(subject, reading) is none and not @allows(other)
  @roll_back(start)
  is_excluded and @allows(other)
}

// Returns true if at least one reading is possible, and changes nothing.
pub fn Family.allows(edit self, description: Description) -> Bool {
  claim @is_same_as(old self)

  for reading in description.readings {
    if @conflict_with(description.subject, reading) is none { return true }
  }

  false
}

// Records the sex of someone whose sex wasn't known, and what follows once ranks can count them.
// Returns false if it was known, or if the ranks rule it out.
pub fn Family.learn_sex(edit self, id: Int, sex: Sex) -> Bool {
  claim @unknown_sexes() <= (old self).unknown_sexes() - Int(result)
  claim @has_people_of(old self) and (@has_links_of(old self) or (result and @has_ranks))

  if @sex(id) is not none { return false }
  start = @checkpoint()
  root = @prepare_change(id)
  @nodes[root].sex = sex
  @follow_ranks(start) catch _ {
    @roll_back(start)
    return false
  }

  @undo_log.clear()
  true
}

// Adds the reading's facts. After a conflict they're half added, and the caller has to roll back.
fn Family.suppose(edit self, subject: Int, reading: Reading) -> Conflict? {
  claim @can_return_to(old self)

  start = @checkpoint()
  @line = @entries[subject].line.number
  @follow(subject, reading) catch conflict { return conflict }
  @complete(start)
}

// Checks the changes since the checkpoint, and adds what the ranks make of them. A reason that
// needs no rank comes first.
fn Family.complete(edit self, start: Checkpoint) -> Conflict? {
  claim @can_return_to(old self)

  if @impossibility(@changed_since(start.log_size)) is some(conflict) { return conflict }
  @follow_ranks(start) catch conflict { return conflict }
  none
}
