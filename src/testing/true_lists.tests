// Writes lists that describe a made-up family truthfully, with ranks and numbered marriages.
import random
import ./real_family { Real }
import ./samples

const plain_words: List<Text> = [
  "father", "mother", "husband", "wife", "wife", "elder dayadi", "younger dayadi",
]

const rankable_words: List<Text> = [
  "son", "son", "son", "daughter", "child", "brother", "brother", "sister", "sibling",
  "elder brother", "younger brother", "elder sister", "younger sibling",
]

pub const ordinals: List<Text> = [
  "eldest", "second", "third", "fourth", "fifth", "sixth", "seventh",
]

// The family's own words, with the kinds of relative that they use each one for.
table kinds_called(word: Str) -> List<Text>? {
  "annayya"      => ["elder brother", "father's elder brother's son"]
  "thambi"       => ["younger brother", "father's younger brother's son"]
  "half-brother" => ["half-brother"]
  "thammudu"     => ["younger brother", "younger half-brother"]
  else           => none
}

// How a list is written.
pub data Style { own_words: List<Text> = [], name_count: Int? = none }

fn Style.name(self, id: Int) -> Text {
  "P{if @name_count is some(count) { id % count } else { id }}"
}

// Describes the listed people by short random walks from each other.
pub fn random_list(real: Real, edit rng: random.Rng, listed: [Int], style: Style) -> Text {
  var lines = listed.map(id => {
    shows_sex = real.spouses(id).size > 1 or rng.below(2) == 1
    "{style.name(id)} {marks(real, id, shows_sex)}:"
  })

  for _ in 0..20 + rng.below(80) {
    var at = listed[rng.below(listed.size)]
    var text = style.name(at)
    for _ in 0..3 {
      (next, words) = step(real, edit rng, at, style.own_words) else break
      at = next
      text.add("'s {words}")
      subject = listed.find(at) else continue
      if rng.below(4) == 0 { continue }
      lines[subject].add(" {text};")
      break
    }
  }

  lines.join("\n")
}

// Gives each person's descriptions in any order. Only those who married have their sex marked.
pub fn shuffled_list(
  real: Real,
  edit rng: random.Rng,
  listed: [Int],
  descriptions: [(Int, Text)],
) -> Text {
  var lines = List<Text>()
  for id in listed {
    var own = descriptions.filter(one => one.0 == id).map(one => copy one.1)
    rng.shuffle(edit own)
    shows_sex = not real.spouses(id).is_empty()
    lines.push("P{id} {marks(real, id, shows_sex)}: {own.join("; ")}")
  }

  lines.join("\n")
}

fn marks(real: Real, id: Int, shows_sex: Bool) -> Text {
  is_male: Bool? = if shows_sex { real.is_male[id] } else { none }
  samples.marks(is_male, is_remarried: real.spouses(id).size > 1)
}

// Returns a relative and true words for them, if the word that's drawn fits anyone.
fn step(real: Real, edit rng: random.Rng, from: Int, own_words: [Text]) -> (Int, Text)? {
  words = plain_words + rankable_words + own_words
  word = words[rng.below(words.size)]
  if kinds_called(word) is some(kinds) { return own_step(real, edit rng, from, word, kinds) }
  found = real.relatives(from, word)
  if found.is_empty() { return none }
  at = rng.below(found.size)
  if word is "husband" | "wife" and rng.below(2) == 0 {
    return (found[at], "{["first", "second"][at]} {word}")
  }

  // The list uses a wider word than dayadi, so that the program has two meanings to weigh.
  if word.ends_with("dayadi") {
    return (found[at], word.replace("dayadi", "parallel-cousin"))
  }

  if plain_words.has(word) or rng.below(3) == 0 { return (found[at], word) }

  ranks = true_ranks(at, found.size)
  (found[at], "{ranks[rng.below(ranks.size)]} {word}")
}

// Picks one of these relatives as the family would, by their age among all whom the word is for.
fn own_step(real: Real, edit rng: random.Rng, from: Int, word: Str, kinds: [Text]) -> (Int, Text)? {
  found = Set.of(kinds.flat_map(kind => real.reached(from, kind))).keys().sorted()
  if found.is_empty() { return none }
  at = rng.below(found.size)
  var prefixes: List<Text> = [""]
  if at == 0 { prefixes.extend(["eldest ", "elder "]) }
  if at == found.size - 1 { prefixes.extend(["youngest ", "younger "]) }

  // An elder half-brother is older than the person, and not just than the other half-brothers.
  if word == "half-brother" {
    prefixes.retain(prefix => prefix is not "elder " | "younger ")
  }

  (found[at], "{prefixes[rng.below(prefixes.size)]}{word}")
}

// Returns each rank that anyone has among this parent's children.
pub fn ranks_under(real: Real, parent: Int) -> List<(Int, Text)> {
  var found = List<(Int, Text)>()
  for word in ["son", "daughter", "child"] {
    counted = real.relatives(parent, word)
    for at, child in counted {
      for rank in true_ranks(at, counted.size) { found.push((child, "P{parent}'s {rank} {word}")) }
    }
  }

  found
}

fn true_ranks(at: Int, count: Int) -> List<Text> {
  var ranks: List<Text> = [ordinals[at]]
  if at == count - 1 { ranks.push("youngest") }
  if count == 1 { ranks.push("only") }
  ranks
}
