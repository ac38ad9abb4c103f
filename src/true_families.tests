// Tries the program on true lists of made-up families. A family's order of births is one that its
// list allows, so no rank or number may join or rule out anything against it.
import random
import ./testing/real_family { Real }
import ./testing/trial { logged_trial }
import ./testing/true_lists { Style, random_list, ranks_under, shuffled_list }
import ./testing/truth_checks { check_is_true }

// Describes some of the family, and checks what the program makes of that.
fn check_true_list(edit rng: random.Rng, real: Real, style: Style) {
  var listed = real.ids().filter(id => id == 0 or real.spouses(id).size > 1 or rng.below(3) > 0)
  rng.shuffle(edit listed)
  check_is_true(random_list(real, edit rng, listed, style), real, listed)
}

test "a true list has no contradiction, and its tree is true of the family" (seed: u32) {
  var rng = random.new(seed)
  real = Real(edit rng)
  check_true_list(edit rng, real, Style {})
}

test "elder, younger or a rank before our own word never rules out the true meaning" (seed: u32) {
  var rng = random.new(seed)
  real = Real(edit rng)
  check_true_list(edit rng, real, Style { own_words: ["annayya", "annayya", "thambi", "thambi"] })
}

test "a rank before our own word never rules out a half-brother" (seed: u32) {
  var rng = random.new(seed)
  real = Real(edit rng, odds: 1)
  own_words: List<Text> = ["half-brother", "half-brother", "thammudu", "thammudu"]
  check_true_list(edit rng, real, Style { own_words })
}

// A description may lead back to the person whom it starts from.
test "a shared name is never taken for the wrong person, even on that person's own line" (
  seed: u32,
) {
  var rng = random.new(seed)
  real = Real(edit rng)
  name_count = real.ids().size / 2
  check_true_list(edit rng, real, Style { name_count })
}

// Many of these ranks follow from the others. Nothing is told of one child, not even their sex, so
// only the very rank that they lay claim to may be in their way.
fn check_stated_ranks(edit rng: random.Rng) {
  real = Real.small(edit rng)
  var children = real.relatives(0, "child"), listed = children + [0]
  rng.shuffle(edit listed)
  vague = children.remove(rng.below(children.size))
  ranks = ranks_under(real, 0).filter(rank => rank.0 != vague and rng.below(3) > 0)
  var told = ranks + [(vague, "P0's child")]
  for at in 1..children.size {
    if rng.below(4) > 0 {
      told.push((children[at], "P{children[at - 1]}'s younger sibling"))
    }
  }

  check_is_true(shuffled_list(real, edit rng, listed, told), real, listed)
  for (_, rank) in ranks {
    tried = logged_trial(shuffled_list(real, edit rng, listed, told + [(vague, copy rank)]))
    expect tried.kept().count(statement => statement.wording == rank) <= 1
  }
}

test "each rank has one holder and is written in its place, whatever the order of the list" (
  seed: u32,
) {
  var rng = random.new(seed)
  for _ in 0..10 { check_stated_ranks(edit rng) }
}

// The list gives everyone's parents, but few ages and ranks, so an order has to be chosen.
fn check_intermarried(edit rng: random.Rng) {
  real = Real.intermarried(edit rng)
  var listed = real.ids(), told = List<(Int, Text)>()
  rng.shuffle(edit listed)
  for id in listed {
    if real.parents[id] is some((father, mother)) {
      told.extend([(id, "P{father}'s child"), (id, "P{mother}'s child")])
    }

    told.append(ranks_under(real, id).filter(_ => rng.below(8) == 0))
    for cousin in real.relatives(id, "younger dayadi") {
      is_told = rng.below(if real.spouses(cousin).is_empty() { 12 } else { 2 }) == 0
      if is_told { told.push((cousin, "P{id}'s younger dayadi")) }
    }
  }

  check_is_true(shuffled_list(real, edit rng, listed, told), real, listed)
}

test "a true list gives a tree in the order of its ranks, though generations intermarry" (
  seed: u32,
) {
  var rng = random.new(seed)
  for _ in 0..10 { check_intermarried(edit rng) }
}
