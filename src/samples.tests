// Makes up small lists, which are often ambiguous or contradictory.
import random

const words: List<Text> = [
  "father", "mother", "parent", "husband", "wife", "spouse", "brother", "sister", "elder brother",
  "younger sister", "son", "daughter", "thatha", "babai", "vadina",
]

// Long chains of these often lead to one person's spouse by two ways.
const marriage_words: List<Text> = ["father", "mother", "spouse", "spouse", "son", "sister"]

// These make a step from a parent to a child, often from someone whose sex isn't marked.
const child_words: List<Text> = ["son", "daughter", "son", "father", "mother", "spouse", "vadina"]

pub fn common(seed: u32) -> Text { list_of(seed, words, max_chain: 2) }

pub fn with_children(seed: u32) -> Text { list_of(seed, child_words, max_chain: 3) }

pub fn with_remarriage(seed: u32, is_male: Bool?) -> Text {
  list_of(seed, marriage_words, max_chain: 3) + "Remarried {marks(is_male, is_remarried: true)}:"
}

fn list_of(seed: u32, pool: [Text], max_chain: Int) -> Text {
  var rng = random.new(seed), text = ""
  count = 2 + rng.below(4)
  names = List.filled_by(count, id => if rng.below(6) == 0 { "Twin" } else { "P{id}" })
  for subject, name in names {
    is_male: Bool? = if rng.below(3) == 0 { rng.below(2) == 0 } else { none }
    text.add("{name} {marks(is_male, is_remarried: rng.below(10) == 0)}:")
    for _ in 0..rng.below(3) {
      other = (subject + 1 + rng.below(count - 1)) % count
      chain = List.filled_by(1 + rng.below(max_chain), _ => copy pool[rng.below(pool.size)])
      text.add(" {names[other]}'s {chain.join("'s ")};")
    }

    text.add("\n")
  }

  text
}

fn marks(is_male: Bool?, is_remarried: Bool) -> Text {
  var found = List<Text>()
  if is_male is some(male) {
    found.push(if male { "m" } else { "f" })
  }

  if is_remarried { found.push("remarried") }
  "({found.join(",")})"
}
