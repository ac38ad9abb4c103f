// Checks what the program makes of a true list against the family that it describes.
import ./model { Holding, World }
import ./real_family { Real }
import ./trial { Trial, logged_trial }
import ./true_lists { ordinals }

// `listed` says whom each line is about.
pub fn check_is_true(text: Str, real: Real, listed: [Int]) {
  tried = logged_trial(text)
  expect not tried.fates.has(:contradicted)
  var matched = Map.of(tried.made.ids(), line => (line, listed[line]))
  expect matches(real, tried.written, edit matched)
  for statement in tried.kept().filter(statement => statement.words.size == 1) {
    for held in statement.holdings([statement.anchor, statement.subject]) {
      if not held.is_number() { check_written_order(tried, held) }
    }
  }
}

// Returns true if the tree's other people can be matched with real ones, so that each link is true.
fn matches(real: Real, tree: World, edit matched: Map<Int, Int>) -> Bool {
  for (child, father, mother) in tree.births {
    if matched.get(child) is some(person) {
      parents = real.parents[person] else return false
      if (matched.get(father) else parents.0, matched.get(mother) else parents.1) != parents {
        return false
      }
    }
  }

  for (husband, wife) in tree.marriages {
    if matched.get(husband) is some(one) and matched.get(wife) is some(other) {
      if not real.marriages.has((one, other)) { return false }
    }
  }

  if tree.sexes.any(sex => matched.get(sex.0) is some(person) and real.is_male[person] != sex.1) {
    return false
  }

  // Going up and across before going down leaves few choices.
  unmatched = tree.labels.filter(id => not matched.has(id))
  next = ["child", "spouse", "father", "mother"]
      .flat_map(word => unmatched.filter(id => tree.kin(id, word).any(kin => matched.has(kin))))
      .first()
    else return true
  for person in real.ids() {
    matched[next] = person
    if matches(real, tree, edit matched) { return true }
  }

  _ = matched.swap_remove(next)
  false
}

// Of the listed children of their own parents, the holder of a rank isn't written after more than a
// number allows, or before any if they're the youngest.
fn check_written_order(tried: Trial, held: Holding) {
  written = tried.written
  counted = tried.made.ids().filter(id => {
    id != held.of
      and written.have_same_parents(id, held.holder)
      and (model.is_male(held.word) is not some(male) or written.has_sex(id, male))
      and (held.side != "elder" or written.is_older(id, held.of))
      and (held.side != "younger" or written.is_older(held.of, id))
  })

  if held.name is "youngest" | "only" {
    expect not counted.any(id => written.is_older(held.holder, id))
  }

  if held.name != "youngest" {
    expect counted.count(id => written.is_older(id, held.holder))
      <= (ordinals.find(held.name) else 0)
  }
}
