// Checks the reasons in a report against the model.
import ./model { Statement, Holding, World }
import ./trial { Trial }

// Returns true if the statement takes a known woman for a father, or a known man for a mother.
fn mistakes_parent(trial: Trial, statement: Statement) -> Bool {
  (statement.words[0].starts_with("his ") and trial.sexes.has((statement.anchor, false)))
    or (statement.words[0].starts_with("her ") and trial.sexes.has((statement.anchor, true)))
}

// Returns the listed people whom a reason names, in order.
fn named_in(reason: Str) -> List<Int> {
  reason.split_text("(line ")[1..].filter_map(rest => (try rest.cut(')').0.to_int()) - 1)
}

// Returns false if the label is that of a listed person who isn't this one.
fn may_name(label: Str, world: World, id: Int) -> Bool {
  named_in(label).all(listed => world.same(listed, id))
}

// Returns each rank that a reason names, as its holder, if that's given, and the words after "the".
fn cited_in(reason: Str) -> List<(Str, Str)> {
  (start, rest) =
    reason.cut_text(if reason.contains(", since ") { ", since " } else { ", though " })
  var cited = List<(Str, Str)>()
  if start.cut_text(" would be both ").0.strip_prefix("the ") is some(rank)
      and rank.cut(' ').0 is not "father" | "mother" {
    cited.push(("", rank))
  }

  if start.cut_text(" would have too many elders to be the ") is (holder, some(rank)) {
    cited.push((holder, rank))
  }

  for sentence in (rest else return cited).split_text(" and ") {
    (holder, some(rank)) = sentence.cut_text(" is the ") else panic("each sentence gives a rank")
    cited.push((holder, rank))
  }

  cited
}

// An impossible reading may join an unnamed relative to a listed person before the clash is found,
// or not, so such a relative may go by any name.
fn is_given(cited: (Str, Str), world: World) -> Bool {
  (world.ranks + world.numbers).any(held => is_cited(held, cited, world))
}

fn is_cited(held: Holding, cited: (Str, Str), world: World) -> Bool {
  cited.1.strip_prefix("{held.wording()} of ") is some(of)
    and (may_name(of, world, held.of) or not world.is_listed(held.of))
    and (may_name(cited.0, world, held.holder) or not world.is_listed(held.holder))
}

// Returns whether the world has this very obstacle, or none if it isn't about a marriage's number.
fn has_number_obstacle(reason: Str, world: World) -> Bool? {
  if reason.contains(", since ") { return none }
  if reason.cut_text(" would be both the ") is (holder, some(both)) {
    (earlier, some(later)) = both.cut_text(" and the ") else return false
    return world.numbers.any(one => {
      is_cited(one, (holder, later), world) and world.numbers.any(other => {
        other.wording() == earlier
          and other.name != one.name
          and world.same(other.of, one.of)
          and world.same(other.holder, one.holder)
      })
    })
  }

  if reason.strip_suffix(", who isn't marked as remarried") is some(start) {
    (holder, some(held)) = start.cut_text(" would be the ") else return false
    return world.numbers.any(
      one => is_cited(one, (holder, held), world) and world.is_one_too_many(one)
    )
  }

  if reason.words().get(2) is not some("wife" | "husband") or not reason.starts_with("the ") {
    return none
  }

  (held, some(both)) = reason[4..].cut_text(" would be both ") else return false
  named_in(both) is [a, b]
    and world.same(a, b)
    and world.numbers.any(one => is_cited(one, ("", held), world) and world.same(one.holder, a))
}

// Returns true if the model finds the reason's obstacle when it reads the words in one of these
// ways. A listed person's sex has to clash in all of them.
fn is_real(reason: Str, ways: [Statement], trial: Trial) -> Bool {
  named = named_in(reason)
  worlds = ways.map(way => trial.along_with([way]))
  if worlds.filter_map(world => has_number_obstacle(reason, world)) is [_, ..] {
    return worlds.any(world => has_number_obstacle(reason, world) == true)
  }

  if cited_in(reason).size > 0 {
    return worlds.any(world => {
      not world.is_possible() and cited_in(reason).all(rank => is_given(rank, world))
    })
  }

  if reason.ends_with("both a man and a woman") {
    if named is [blamed] { return worlds.all(world => world.has_both_sexes(blamed)) }
    return worlds.any(world => world.sexes.any(sex => world.has_both_sexes(sex.0)))
  }

  if reason.cut_text(" couldn't then be ").1 is some(text) {
    standing = trial.made.choices.filter(one => not trial.choices_that_are(:contradicted).has(one))
    rival =
      standing.first_where(one => one.subject == named[0] and one.text == text) else return false
    return ways.any(way => trial.excludes(way, rival))
  }

  worlds.any(world => {
    if reason.contains(" both ") {
      return world.same(named[named.size - 2], named[named.size - 1])
    }

    if reason.ends_with("their own brother or sister") { return world.has_own_sibling() }
    if reason.ends_with("their own ancestor") {
      return World { ..world, ages: [], ranked_ages: [] }.has_loop()
    }

    if reason.ends_with("older than themselves") { return world.has_loop() }
    if reason.cut_text(" would be married to an ancestor, ") is (descendant, some(ancestor)) {
      return world.marriages_to_ancestors().any(pair => {
        may_name(descendant, world, pair.0) and may_name(ancestor, world, pair.1)
      })
    }

    reason.contains(" would be married") and world.has_close_marriage()
  })
}

// Returns the report's "but" and "not" lines whose reason isn't a real obstacle to those words.
pub fn false_reasons(trial: Trial) -> List<Text> {
  var found = List<Text>(), heading = ""
  for line in trial.report.lines {
    if line.starts_with("  line ") { heading = line }
    if not line.starts_with("    but ") and not line.starts_with("    not ") { continue }
    choice = trial.made.choices.first_where(one => heading == "  {trial.made.heading(one)}")
      else panic("a reason comes under its description")
    own = choice.own_wording()
    (wording, reason) = match line[8..].cut_text(": ") {
      (meaning, some(rest)) => (meaning, rest)
      (whole, none) => (own[..], whole)
    }

    ways = choice.ways.filter(way => way.wording == wording and not mistakes_parent(trial, way))
    if ways.is_empty() or not is_real(reason, ways, trial) { found.push(line) }
  }

  found
}
