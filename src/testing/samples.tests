// Makes up small lists, which are often ambiguous or contradictory.
import random

const words: List<Text> = [
  "father", "mother", "parent", "husband", "wife", "spouse", "brother", "sister", "elder brother",
  "younger sister", "son", "daughter", "thatha", "babai", "vadina",
]

// Long chains of these often lead to one person's spouse by two ways.
const marriage_words: List<Text> = ["father", "mother", "spouse", "spouse", "son", "sister"]

// These make a step from a parent to a child, often from someone whose sex isn't marked.
const child_words: List<Text> = ["son", "daughter", "son", "father", "mother", "spouse", "vadina"]

// The words that the other pools lack, and enough plain ones to settle them.
const varied_words: List<Text> = [
  "child",
  "sibling",
  "elder sibling",
  "older sister",
  "younger brother",
  "man's son",
  "woman's child",
  "menalludu",
  "parallel-cousin",
  "elder parallel-cousin",
  "younger parallel-cousin",
  "eldest son",
  "younger wife",
  "elder daughter",
  "youngest brother",
  "oldest child",
  "father",
  "father",
  "mother",
  "mother",
  "husband",
  "wife",
  "brother",
  "sister",
  "son",
  "parent",
  "thatha",
  "bidda",
]

const comparisons: List<Text> = ["", "elder ", "older ", "younger ", "eldest ", "youngest "]

const compared_words: List<Text> = [
  "brother", "sibling", "parallel-cousin", "son", "wife", "babai", "vadina", "menalludu", "bidda",
  "anna", "chelli", "bava", "annayya", "thambi", "half-brother", "thammudu",
]

const ambiguous_words: List<Text> = [
  "thatha", "thatha", "babai", "parent", "spouse", "parallel-cousin",
]

// Each of these makes a marriage, between listed people or unnamed ones.
const partner_words: List<Text> = [
  "spouse", "spouse", "spouse", "child's parent", "father's wife", "mother's husband",
  "daughter's husband", "spouse's father", "spouse's son", "sister's husband",
]

pub fn common(seed: u32) -> Text { list_of(seed, words, max_chain: 2) }

pub fn with_children(seed: u32) -> Text { list_of(seed, child_words, max_chain: 3) }

pub fn with_remarriage(seed: u32, is_male: Bool?) -> Text {
  list_of(seed, marriage_words, max_chain: 3) + "Remarried {marks(is_male, is_remarried: true)}:"
}

// Picks another of this many people.
fn anyone_but(edit rng: random.Rng, person: Int, count: Int) -> Int {
  (person + 1 + rng.below(count - 1)) % count
}

fn list_of(seed: u32, pool: [Text], max_chain: Int) -> Text {
  var rng = random.new(seed), text = ""
  count = 2 + rng.below(4)
  names = List.filled_by(count, id => if rng.below(6) == 0 { "Twin" } else { "P{id}" })
  for subject, name in names {
    is_male: Bool? = if rng.below(3) == 0 { rng.below(2) == 0 } else { none }
    text.add("{name} {marks(is_male, is_remarried: rng.below(10) == 0)}:")
    for _ in 0..rng.below(3) {
      other = anyone_but(edit rng, subject, count)
      chain = List.filled_by(1 + rng.below(max_chain), _ => copy pool[rng.below(pool.size)])
      text.add(" {names[other]}'s {chain.join("'s ")};")
    }

    text.add("\n")
  }

  text
}

// A few people, with many ambiguous descriptions that narrow or contradict each other.
pub fn with_rivals(seed: u32) -> Text {
  var rng = random.new(seed), text = ""
  count = 2 + rng.below(2)
  for subject in 0..count {
    text.add("P{subject}:")
    for _ in 0..1 + rng.below(2) {
      other = anyone_but(edit rng, subject, count)
      start = if rng.below(3) == 0 { "son's " } else { "" }
      text.add(" P{other}'s {start}{ambiguous_words[rng.below(ambiguous_words.size)]};")
    }

    text.add("\n")
  }

  text
}

// A line of descent, some of it unnamed, and marriages that may be along it. The lines are
// shuffled, so a marriage, a birth or a join may come last.
pub fn with_descent(seed: u32) -> Text {
  var rng = random.new(seed)
  count = 3 + rng.below(3)
  is_male = List.filled_by(count, _ => rng.below(2) == 0)
  var described = List.filled(count, Text())
  for child in 1..count {
    parent = if rng.below(4) == 0 { rng.below(child) } else { child - 1 }
    if rng.below(2) == 0 {
      between = ["", "", "father's ", "mother's "][rng.below(4)]
      word = if is_male[parent] { "father" } else { "mother" }
      described[parent].add(" P{child}'s {between}{word};")
    } else {
      between = ["", "", "son's ", "daughter's "][rng.below(4)]
      described[child].add(" P{parent}'s {between}child;")
    }
  }

  for _ in 0..1 + rng.below(2) {
    subject = rng.below(count)
    other = anyone_but(edit rng, subject, count)
    described[subject].add(" P{other}'s {partner_words[rng.below(partner_words.size)]};")
  }

  var lines = List.filled_by(count, id => {
    "P{id} {marks(is_male[id], is_remarried: rng.below(3) > 0)}:{described[id]}\n"
  })

  rng.shuffle(edit lines)
  lines.join("")
}

const numbered_words: List<Text> = [
  "first wife",
  "second wife",
  "second bharya",
  "third spouse",
  "first spouse",
  "second spouse",
  "first husband",
  "second husband",
  "spouse",
  "thalli",
  "father's second wife",
  "mother's first husband",
  "first spouse's son",
  "second spouse's son",
  "second spouse's spouse",
  "second spouse's first spouse",
  "second wife's sister",
  "first spouse's father",
  "father",
  "mother",
  "son",
  "son's father",
]

pub fn with_numbers(seed: u32) -> Text { around_marriages(seed, numbered_words) }

// One person's spouses are often sisters or brothers here, so that ranks have to count them.
const numbered_and_ranked_words: List<Text> = [
  "first spouse",
  "second spouse",
  "first spouse's only sibling",
  "second spouse's eldest sibling",
  "first spouse's sibling",
  "second spouse's father",
  "first spouse's father's only child",
  "second spouse's father's second child",
  "second spouse's eldest son",
  "second son",
  "first spouse's only son",
  "only sibling",
  "eldest child",
  "eldest child's first spouse",
]

pub fn with_numbers_and_ranks(seed: u32) -> Text {
  around_marriages(seed, numbered_and_ranked_words)
}

// Most of these people have remarried, and most descriptions start from the first of them.
fn around_marriages(seed: u32, pool: [Text]) -> Text {
  var rng = random.new(seed), text = ""
  count = 3 + rng.below(3)
  for subject in 0..count {
    is_male: Bool? = if subject == 0 or rng.below(5) == 0 { rng.below(3) > 0 } else { none }
    text.add(
      "P{subject} {marks(is_male, is_remarried: rng.below(if subject == 0 { 8 } else { 2 }) > 0)}:"
    )
    for _ in 0..rng.below(3) + Int(subject > 0 and rng.below(2) == 0) {
      other = if subject > 0 and rng.below(3) > 0 {
        0
      } else {
        anyone_but(edit rng, subject, count)
      }

      text.add(" P{other}'s {pool[rng.below(pool.size)]};")
    }

    text.add("\n")
  }

  text
}

// Any comparison may come before any word here.
pub fn with_comparisons(seed: u32) -> Text {
  pool = comparisons.flat_map(prefix => compared_words.map(word => "{prefix}{word}"))
  list_of(seed, pool, max_chain: 1)
}

const ranks: List<Text> = [
  "", "", "", "eldest ", "first ", "second ", "second ", "third ", "youngest ", "only ",
]

const sibling_words: List<Text> = [
  "brother", "brother", "sister", "sibling", "elder brother", "elder brother", "younger brother",
  "elder sibling",
]

// Two parents, either of whom may have remarried, and people who crowd around their children.
pub fn with_ranks(seed: u32) -> Text {
  var rng = random.new(seed), children = List<Text>()
  var text = "P0 {marks(true, is_remarried: rng.below(5) == 0)}:\n"
  text.add("P1 {marks(false, is_remarried: rng.below(8) == 0)}: P0's wife\n")
  for subject in 2..4 + rng.below(3) {
    tail = if children.is_empty() { "" } else { ["", "", "", "'s wife", "'s son"][rng.below(5)] }
    text.add("P{subject}:")
    for _ in 0..1 + rng.below(2) {
      rank = ranks[rng.below(ranks.size)]
      if children.is_empty() or rng.below(2) == 0 {
        word = ["son", "son", "son", "child", "daughter"][rng.below(5)]
        text.add(" P{rng.below(2)}'s {rank}{word}{tail};")
      } else {
        word = sibling_words[rng.below(sibling_words.size)]
        text.add(" {children[rng.below(children.size)]}'s {rank}{word}{tail};")
      }
    }

    if tail == "" { children.push("P{subject}") }
    text.add("\n")
  }

  text
}

// Some of these lines have a tag or no name, and some descriptions start from their own person.
pub fn varied(seed: u32) -> Text {
  var rng = random.new(seed), text = ""
  count = 2 + rng.below(4)
  titles = List.filled_by(count, id => {
    options = ["P{id}", "P{id}", "P{id}", "Twin", "Twin [a]", "Twin [t{id}]", "[t{id}]", "", ""]
    copy options[rng.below(if id == 0 { 7 } else { 9 })]
  })

  for subject, title in titles {
    is_male: Bool? = if rng.below(3) == 0 { rng.below(2) == 0 } else { none }
    start = "{title} {marks(is_male, is_remarried: rng.below(8) == 0)}:"
    others = (titles[..subject] + titles[subject + 1..]).filter(other => not other.is_empty())
    var descriptions = List<Text>()
    for _ in 0..rng.below(3) {
      if others.is_empty() { break }
      anchor = if title.size > 0 and rng.below(20) == 0 {
        title
      } else {
        others[rng.below(others.size)]
      }

      chain = List.filled_by(1 + rng.below(2), _ => copy varied_words[rng.below(varied_words.size)])
      called: Text = if anchor.starts_with("Twin") and rng.below(4) == 0 { "TWIN" } else { anchor }
      descriptions.push("{called}'s {chain.join("'s ")}")
    }

    is_bare = start == " ():" and not descriptions.is_empty()
    text.add("{if is_bare { "" } else { start }} {descriptions.join("; ")}".trim() + "\n")
  }

  text
}

// All that means something in a line when it's outside a tag, and some plain words.
const tag_pieces: List<Text> = [
  "'s",
  "\u{2019}s",
  "s'",
  ":",
  ";",
  ",",
  "#",
  "(",
  ")",
  "(f)",
  "(m, remarried)",
  "P0",
  "P1's wife",
  "Twin",
  "అమ్మ",
]

// Puts other words into each tag that `varied` uses. A seed always gives a tag the same new words,
// which no other tag has.
pub fn with_tags_reworded(text: Str, seed: u32) -> Text {
  var rng = random.new(seed), reworded: Text = text
  for tag in ["a", "t0", "t1", "t2", "t3", "t4"] {
    wording = "{tag_words(edit rng, depth: 2)}<{tag}>{tag_words(edit rng, depth: 2)}"
    reworded = reworded.replace("[{tag}]", "[{wording}]")
  }

  reworded
}

fn tag_words(edit rng: random.Rng, depth: Int) -> Text {
  var text = ""
  for at in 0..rng.below(4) {
    if at > 0 and rng.below(2) == 0 { text.add(" ") }
    if depth > 0 and rng.below(5) == 0 {
      text.add("[{tag_words(edit rng, depth - 1)}]")
    } else {
      text.add(tag_pieces[rng.below(tag_pieces.size)])
    }
  }

  text
}

// Returns the marks on a line, as in "(m,remarried)".
pub fn marks(is_male: Bool?, is_remarried: Bool) -> Text {
  var found = List<Text>()
  if is_male is some(male) {
    found.push(if male { "m" } else { "f" })
  }

  if is_remarried { found.push("remarried") }
  "({found.join(",")})"
}
