// Makes up a family with a known order of births, and describes some of it truthfully, with ranks
// and numbered marriages. That order is one that the list allows, so no rank or number may join or
// rule out anything against it.
import random
import ./model { Holding, World }
import ./samples
import ./trial { Trial, logged_trial }

// People are numbered in the order they were born.
data Real {
  is_male: List<Bool> = [],
  parents: List<(Int, Int)?> = [],
  marriages: List<(Int, Int)> = [],
}

fn Real.add(edit self, is_male: Bool, parents: (Int, Int)? = none) -> Int {
  @is_male.push(is_male)
  @parents.push(parents)
  @is_male.size - 1
}

fn Real.marry(edit self, person: Int) { @wed(person, @add(not @is_male[person])) }

fn Real.wed(edit self, person: Int, spouse: Int) {
  @marriages.push(if @is_male[person] { (person, spouse) } else { (spouse, person) })
}

// Each grandparent has remarried in one case out of `odds`, and the cousins are born in any order.
fn Real.new(edit rng: random.Rng, odds: Int = 5) -> Real {
  var real = Real {}
  real.marry(real.add(true))
  for grandparent in 0..2 {
    if rng.below(odds) == 0 { real.marry(grandparent) }
  }

  first = real.marriages.size
  children = List.filled_by(2 + rng.below(6), _ => {
    real.add(rng.below(3) > 0, real.marriages[if rng.below(2) == 0 { 0 } else { rng.below(first) }])
  })

  for child in children { real.marry(child) }
  for _ in 0..rng.below(7) {
    _ = real.add(rng.below(2) == 0, real.marriages[first + rng.below(children.size)])
  }

  real
}

// One couple and their children.
fn Real.small(edit rng: random.Rng) -> Real {
  var real = Real {}
  real.marry(real.add(true))
  for _ in 0..3 + rng.below(3) { _ = real.add(rng.below(2) == 0, real.marriages[0]) }
  real
}

// Two brothers marry. Once one has a child, he also marries the other's next daughter, and every
// couple may go on having children.
fn Real.intermarried(edit rng: random.Rng) -> Real {
  var real = Real {}
  real.marry(real.add(true))
  brothers = List.filled_by(2, _ => real.add(true, real.marriages[0]))
  for brother in brothers { real.marry(brother) }
  for _ in 0..5 + rng.below(3) {
    // The later marriages are the likelier ones.
    count = real.marriages.size
    couple = real.marriages[max(1 + rng.below(count - 1), rng.below(count))]
    baby = real.add(rng.below(2) == 0, couple)
    uncle = if couple.0 == brothers[0] { brothers[1] } else { brothers[0] }
    is_ready = real.spouses(uncle).size == 1 and real.relatives(uncle, "child").size > 0
    if is_ready and not real.is_male[baby] and real.parents[couple.1] is none {
      real.wed(uncle, baby)
    }
  }

  real
}

fn Real.ids(self) -> List<Int> { List.filled_by(@is_male.size, id => id) }

fn Real.spouses(self, of: Int) -> List<Int> {
  @ids().filter(id => @marriages.has((id, of)) or @marriages.has((of, id)))
}

// Returns the relatives, eldest first. A later spouse happens to be a younger one.
fn Real.relatives(self, of: Int, word: Str) -> List<Int> {
  noun = word.cut(' ').1 else word
  @ids().filter(id => {
    is_kin = match noun {
      "father" | "mother" => @parents[of] is some(pair) and (pair.0 == id or pair.1 == id)
      "husband" | "wife" => @spouses(of).has(id)
      "son" | "daughter" | "child" => @parents[id] is some(pair) and (pair.0 == of or pair.1 == of)
      "dayadi" => @relatives(of, "father").any(father => {
        @relatives(father, "brother").any(uncle => @relatives(uncle, "child").has(id))
      })
      "half-brother" => @parents[of] is some(ours)
        and @parents[id] is some(theirs)
        and ours.0 == theirs.0
        and ours.1 != theirs.1
      else => id != of and @parents[of] is not none and @parents[id] == @parents[of]
    }

    is_kin
      and not word.starts_with(if id < of { "younger" } else { "elder" })
      and (noun is "child" | "sibling" | "dayadi"
        or @is_male[id] == (noun is "father" | "husband" | "son" | "brother" | "half-brother"))
  })
}

const plain_words: List<Text> = [
  "father", "mother", "husband", "wife", "wife", "elder dayadi", "younger dayadi",
]

const rankable_words: List<Text> = [
  "son", "son", "son", "daughter", "child", "brother", "brother", "sister", "sibling",
  "elder brother", "younger brother", "elder sister", "younger sibling",
]

const ordinals: List<Text> = ["eldest", "second", "third", "fourth", "fifth", "sixth", "seventh"]

// The family's own words, with the kinds of relative that they use each one for.
table kinds_called(word: Str) -> List<Text>? {
  "annayya"      => ["elder brother", "father's elder brother's son"]
  "thambi"       => ["younger brother", "father's younger brother's son"]
  "half-brother" => ["half-brother"]
  "thammudu"     => ["younger brother", "younger half-brother"]
  else           => none
}

fn Real.reached(self, from: Int, chain: Str) -> List<Int> {
  (first, rest) = chain.cut_text("'s ")
  found = @relatives(from, first)
  if rest is some(more) { found.flat_map(next => @reached(next, more)) } else { found }
}

// Picks one of these relatives as the family would, by their age among all whom the word is for.
fn Real.own_step(self, edit rng: random.Rng, from: Int, word: Str, kinds: [Text]) -> (Int, Text)? {
  found = Set.of(kinds.flat_map(kind => @reached(from, kind))).keys().sorted()
  if found.is_empty() { return none }
  at = rng.below(found.size)
  var prefixes: List<Text> = [""]
  if at == 0 { prefixes.extend(["eldest ", "elder "]) }
  if at == found.size - 1 { prefixes.extend(["youngest ", "younger "]) }

  // An elder half-brother is older than the person, and not just than the other half-brothers.
  if word == "half-brother" {
    prefixes.retain(prefix => prefix is not "elder " | "younger ")
  }

  (found[at], "{prefixes[rng.below(prefixes.size)]}{word}")
}

// Returns a relative and true words for them, if the word that's drawn fits anyone.
fn Real.step(self, edit rng: random.Rng, from: Int, own_words: [Text]) -> (Int, Text)? {
  words = plain_words + rankable_words + own_words
  word = words[rng.below(words.size)]
  if kinds_called(word) is some(kinds) { return @own_step(edit rng, from, word, kinds) }
  found = @relatives(from, word)
  if found.is_empty() { return none }
  at = rng.below(found.size)
  if word is "husband" | "wife" and rng.below(2) == 0 {
    return (found[at], "{["first", "second"][at]} {word}")
  }

  // The list uses a wider word than dayadi, so that the program has two meanings to weigh.
  if word.ends_with("dayadi") {
    return (found[at], word.replace("dayadi", "parallel-cousin"))
  }

  if plain_words.has(word) or rng.below(3) == 0 { return (found[at], word) }

  ranks = true_ranks(at, found.size)
  (found[at], "{ranks[rng.below(ranks.size)]} {word}")
}

fn true_ranks(at: Int, count: Int) -> List<Text> {
  var ranks: List<Text> = [ordinals[at]]
  if at == count - 1 { ranks.push("youngest") }
  if count == 1 { ranks.push("only") }
  ranks
}

// How a list is written.
data Style { own_words: List<Text> = [], name_count: Int? = none }

fn Style.name(self, id: Int) -> Text {
  "P{if @name_count is some(count) { id % count } else { id }}"
}

fn Real.marks(self, id: Int, shows_sex: Bool) -> Text {
  is_male: Bool? = if shows_sex { @is_male[id] } else { none }
  samples.marks(is_male, is_remarried: @spouses(id).size > 1)
}

fn Real.list(self, edit rng: random.Rng, listed: [Int], style: Style) -> Text {
  var lines = listed.map(id => {
    shows_sex = @spouses(id).size > 1 or rng.below(2) == 1
    "{style.name(id)} {@marks(id, shows_sex)}:"
  })

  for _ in 0..20 + rng.below(80) {
    var at = listed[rng.below(listed.size)]
    var text = style.name(at)
    for _ in 0..3 {
      (next, words) = @step(edit rng, at, style.own_words) else break
      at = next
      text.add("'s {words}")
      subject = listed.find(at) else continue
      if rng.below(4) == 0 { continue }
      lines[subject].add(" {text};")
      break
    }
  }

  lines.join("\n")
}

// Returns true if the tree's other people can be matched with real ones, so that each link is true.
fn Real.matches(self, tree: World, edit matched: Map<Int, Int>) -> Bool {
  for (child, father, mother) in tree.births {
    if matched.get(child) is some(real) {
      parents = @parents[real] else return false
      if (matched.get(father) else parents.0, matched.get(mother) else parents.1) != parents {
        return false
      }
    }
  }

  for (husband, wife) in tree.marriages {
    if matched.get(husband) is some(one) and matched.get(wife) is some(other) {
      if not @marriages.has((one, other)) { return false }
    }
  }

  if tree.sexes.any(sex => matched.get(sex.0) is some(real) and @is_male[real] != sex.1) {
    return false
  }

  // Going up and across before going down leaves few choices.
  unmatched = tree.labels.filter(id => not matched.has(id))
  next = ["child", "spouse", "father", "mother"]
      .flat_map(word => unmatched.filter(id => tree.kin(id, word).any(kin => matched.has(kin))))
      .first()
    else return true
  for real in @ids() {
    matched[next] = real
    if @matches(tree, edit matched) { return true }
  }

  _ = matched.swap_remove(next)
  false
}

// Of the listed children of their own parents, the holder of a rank isn't written after more than a
// number allows, or before any if they're the youngest.
fn check_written_order(tried: Trial, held: Holding) {
  written = tried.written
  counted = tried.made.ids().filter(id => {
    id != held.of
      and written.have_same_parents(id, held.holder)
      and (model.is_male(held.word) is not some(male) or written.has_sex(id, male))
      and (held.side != "elder" or written.is_older(id, held.of))
      and (held.side != "younger" or written.is_older(held.of, id))
  })

  if held.name is "youngest" | "only" {
    expect not counted.any(id => written.is_older(held.holder, id))
  }

  if held.name != "youngest" {
    expect counted.count(id => written.is_older(id, held.holder))
      <= (ordinals.find(held.name) else 0)
  }
}

// Describes some of the family, and checks what the program makes of that.
fn check_true_list(edit rng: random.Rng, real: Real, style: Style) {
  var listed = real.ids().filter(id => id == 0 or real.spouses(id).size > 1 or rng.below(3) > 0)
  rng.shuffle(edit listed)
  check_is_true(real.list(edit rng, listed, style), real, listed)
}

// `listed` says whom each line is about.
fn check_is_true(text: Str, real: Real, listed: [Int]) {
  tried = logged_trial(text)
  expect not tried.fates.has(:contradicted)
  var matched = Map.of(tried.made.ids(), line => (line, listed[line]))
  expect real.matches(tried.written, edit matched)
  for statement in tried.kept().filter(statement => statement.words.size == 1) {
    for held in statement.holdings([statement.anchor, statement.subject]) {
      if not held.is_number() { check_written_order(tried, held) }
    }
  }
}

test "a true list has no contradiction, and its tree is true of the family" (seed: u32) {
  var rng = random.new(seed)
  real = Real(edit rng)
  check_true_list(edit rng, real, Style {})
}

test "elder, younger or a rank before our own word never rules out the true meaning" (seed: u32) {
  var rng = random.new(seed)
  real = Real(edit rng)
  check_true_list(edit rng, real, Style { own_words: ["annayya", "annayya", "thambi", "thambi"] })
}

test "a rank before our own word never rules out a half-brother" (seed: u32) {
  var rng = random.new(seed)
  real = Real(edit rng, odds: 1)
  own_words: List<Text> = ["half-brother", "half-brother", "thammudu", "thammudu"]
  check_true_list(edit rng, real, Style { own_words })
}

// A description may lead back to the person whom it starts from.
test "a shared name is never taken for the wrong person, even on that person's own line" (
  seed: u32,
) {
  var rng = random.new(seed)
  real = Real(edit rng)
  name_count = real.ids().size / 2
  check_true_list(edit rng, real, Style { name_count })
}

// Returns each rank that anyone has among this parent's children.
fn Real.ranks(self, parent: Int) -> List<(Int, Text)> {
  var found = List<(Int, Text)>()
  for word in ["son", "daughter", "child"] {
    counted = @relatives(parent, word)
    for at, child in counted {
      for rank in true_ranks(at, counted.size) { found.push((child, "P{parent}'s {rank} {word}")) }
    }
  }

  found
}

// Gives each person's descriptions in any order. Only those who married have their sex marked.
fn Real.shuffled_list(
  self,
  edit rng: random.Rng,
  listed: [Int],
  descriptions: [(Int, Text)],
) -> Text {
  var lines = List<Text>()
  for id in listed {
    var own = descriptions.filter(one => one.0 == id).map(one => copy one.1)
    rng.shuffle(edit own)
    lines.push("P{id} {@marks(id, shows_sex: not @spouses(id).is_empty())}: {own.join("; ")}")
  }

  lines.join("\n")
}

// Many of these ranks follow from the others. Nothing is told of one child, not even their sex, so
// only the very rank that they lay claim to may be in their way.
fn check_stated_ranks(edit rng: random.Rng) {
  real = Real.small(edit rng)
  var children = real.relatives(0, "child"), listed = children + [0]
  rng.shuffle(edit listed)
  vague = children.remove(rng.below(children.size))
  ranks = real.ranks(0).filter(rank => rank.0 != vague and rng.below(3) > 0)
  var told = ranks + [(vague, "P0's child")]
  for at in 1..children.size {
    if rng.below(4) > 0 {
      told.push((children[at], "P{children[at - 1]}'s younger sibling"))
    }
  }

  check_is_true(real.shuffled_list(edit rng, listed, told), real, listed)
  for (_, rank) in ranks {
    tried = logged_trial(real.shuffled_list(edit rng, listed, told + [(vague, copy rank)]))
    expect tried.kept().count(statement => statement.wording == rank) <= 1
  }
}

test "each rank has one holder and is written in its place, whatever the order of the list" (
  seed: u32,
) {
  var rng = random.new(seed)
  for _ in 0..10 { check_stated_ranks(edit rng) }
}

// The list gives everyone's parents, but few ages and ranks, so an order has to be chosen.
fn check_intermarried(edit rng: random.Rng) {
  real = Real.intermarried(edit rng)
  var listed = real.ids(), told = List<(Int, Text)>()
  rng.shuffle(edit listed)
  for id in listed {
    if real.parents[id] is some((father, mother)) {
      told.extend([(id, "P{father}'s child"), (id, "P{mother}'s child")])
    }

    told.append(real.ranks(id).filter(_ => rng.below(8) == 0))
    for cousin in real.relatives(id, "younger dayadi") {
      is_told = rng.below(if real.spouses(cousin).is_empty() { 12 } else { 2 }) == 0
      if is_told { told.push((cousin, "P{id}'s younger dayadi")) }
    }
  }

  check_is_true(real.shuffled_list(edit rng, listed, told), real, listed)
}

test "a true list gives a tree in the order of its ranks, though generations intermarry" (
  seed: u32,
) {
  var rng = random.new(seed)
  for _ in 0..10 { check_intermarried(edit rng) }
}
