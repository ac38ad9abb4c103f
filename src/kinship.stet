// The basic relationships, which every other kinship word is defined by.

pub type Sex = male | female

// `same` stays with one person, so that a meaning can say whether they're a man or a woman.
pub type Move = same | parent | spouse | sibling | child

// Where a rank puts someone among those who are counted. Numbers count from the eldest.
pub table Place | number: Int? | is_last: Bool {
  eldest        | 1            | false
  second        | 2            | false
  third         | 3            | false
  fourth        | 4            | false
  fifth         | 5            | false
  sixth         | 6            | false
  seventh       | 7            | false
  eighth        | 8            | false
  ninth         | 9            | false
  tenth         | 10           | false
  eleventh      | 11           | false
  twelfth       | 12           | false
  youngest      | none         | true
  only          | 1            | true
}

pub fn place_named(word: Str) -> Place? {
  if word is "oldest" | "first" { :eldest } else { Place.from_name(word) }
}

// "Second elder brother" counts only the elder brothers.
pub type Among = all | elder | younger

pub data Rank { place: Place, among: Among }

// Which of someone's marriages is meant. It says nothing of anyone's age.
pub type Ordinal =
  | first
  | second
  | third
  | fourth
  | fifth
  | sixth
  | seventh
  | eighth
  | ninth
  | tenth
  | eleventh
  | twelfth

// A move from one person to the next, with whatever it says about the sex of each. Only a move to a
// child or a sibling has a rank, and only one to a spouse has a number.
pub data Step {
  move: Move,
  from: Sex? = none,
  to: Sex? = none,
  rank: Rank? = none,
  number: Ordinal? = none,
}

// Two positions along a meaning's steps, where 0 is the person that they start from.
pub data Seniority { elder: Int, younger: Int }

// One way to get from a person to their relative.
pub data Meaning {
  text: Text,
  steps: List<Step>,
  seniorities: List<Seniority> = [],
  unused_ranks: List<Text> = [],  // Such as "elder son", which doesn't say who is compared.
} where steps.size > 0

// What "elder" or "younger" says before a kinship word.
pub type Comparison = elder | younger

pub table comparison_named(word: Str) -> Comparison? {
  "elder" or "older" => :elder
  "younger"          => :younger
  else               => none
}

pub table Step.word(self) -> Str {
  Step { move: :same, to: some(:male), .. }      => "man"
  Step { move: :same, .. }                       => "woman"
  Step { move: :parent, to: some(:male), .. }    => "father"
  Step { move: :parent, .. }                     => "mother"
  Step { move: :spouse, to: some(:male), .. }    => "husband"
  Step { move: :spouse, .. }                     => "wife"
  Step { move: :sibling, to: some(:male), .. }   => "brother"
  Step { move: :sibling, to: some(:female), .. } => "sister"
  Step { move: :sibling, .. }                    => "sibling"
  Step { move: :child, to: some(:male), .. }     => "son"
  Step { move: :child, to: some(:female), .. }   => "daughter"
  Step { move: :child, .. }                      => "child"
}

// Returns the step's word along with any rank or number, as in "second elder brother".
pub fn Step.wording(self) -> Text {
  if @number is some(number) { return "{number.name} {@word()}" }
  rank = @rank else return @word()
  if rank.among == :all { return "{rank.place.name} {@word()}" }
  "{rank.place.name} {rank.among.name} {@word()}"
}

// Returns the steps that a basic word may stand for, or none if it isn't a basic word.
table basic_steps(word: Str) -> List<Step>? {
  "man"      => [Step { move: :same, from: :male, to: :male }]
  "woman"    => [Step { move: :same, from: :female, to: :female }]
  "father"   => [father]
  "mother"   => [mother]
  "parent"   => [father, mother]
  "husband"  => [husband]
  "wife"     => [wife]
  "spouse"   => [husband, wife]
  "brother"  => [Step { move: :sibling, to: :male }]
  "sister"   => [Step { move: :sibling, to: :female }]
  "sibling"  => [Step { move: :sibling }]
  "son"      => child_steps(:male)
  "daughter" => child_steps(:female)
  "child"    => child_steps(none)
  else       => none
}

pub const father = Step { move: :parent, to: :male }
pub const mother = Step { move: :parent, to: :female }
const husband = Step { move: :spouse, from: :female, to: :male }
const wife = Step { move: :spouse, from: :male, to: :female }

// A link to a child has to say whether it's from the father or the mother, so there are two.
fn child_steps(to: Sex?) -> List<Step> {
  [Step { move: :child, from: :male, to }, Step { move: :child, from: :female, to }]
}

pub fn basic_meanings(word: Str) -> List<Meaning>? {
  (try basic_steps(word)).map(step => Meaning { text: step.word(), steps: [step] })
}

// Returns the meanings of "A's B", given those of A and of B.
pub fn chain(firsts: [Meaning], seconds: [Meaning]) -> List<Meaning> {
  var chained = List<Meaning>()
  for first in firsts {
    for second in seconds {
      if not is_for_other_parent(second.steps[0], first.last_step().to) {
        chained.push(first.then(second))
      }
    }
  }

  chained
}

// "Father's son" needs only one of the two steps that "son" stands for.
fn is_for_other_parent(step: Step, parent: Sex?) -> Bool {
  step.move == :child and parent is not none and step.from != parent
}

pub fn Meaning.last_step(self) -> Step { @steps[@steps.size - 1] }

fn Meaning.then(self, next: Meaning) -> Meaning {
  shifted = next.seniorities.map(pair => {
    Seniority { elder: pair.elder + @steps.size, younger: pair.younger + @steps.size }
  })

  Meaning {
    text: "{@text}'s {next.text}",
    steps: @steps + next.steps,
    seniorities: @seniorities + shifted,
    unused_ranks: @unused_ranks + next.unused_ranks,
  }
}

// Puts a word such as "elder" before a kinship word.
pub fn compare(meanings: [Meaning], word: Str, comparison: Comparison) -> List<Meaning> {
  // If a meaning already says who is older, as anna does, and none says the opposite, then the
  // younger anna is the younger of those who are called anna.
  if meanings.any(one => one.says(:elder)) != meanings.any(one => one.says(:younger)) {
    return meanings.map(meaning => meaning.with_unused_rank(word))
  }

  // Ravi's elder brother or cousin is older than Ravi, but his elder son or wife is older than
  // someone who isn't named.
  meanings.map(meaning => {
    if meaning.is_peer() {
      meaning.compared(word, comparison)
    } else {
      meaning.with_unused_rank(word)
    }
  })
}

// Makes the relative older, or younger, than the person they're counted from.
fn Meaning.compared(self, word: Str, comparison: Comparison) -> Meaning {
  var compared = Meaning { ..self, text: @text_after(word) }
  if @says(comparison) { return compared }
  compared.seniorities.push(match comparison {
    :elder => Seniority { elder: @steps.size, younger: 0 }
    :younger => Seniority { elder: 0, younger: @steps.size }
  })

  compared
}

fn Meaning.with_unused_rank(self, word: Str) -> Meaning {
  text = @text_after(word)
  Meaning { ..self, text, unused_ranks: @unused_ranks + [text] }
}

// Returns the text with a word before the whole of it, as in "elder (father's brother's son)".
fn Meaning.text_after(self, word: Str) -> Text {
  if @steps.size == 1 { "{word} {@text}" } else { "{word} ({@text})" }
}

// Puts a rank such as "second" before a kinship word. Returns none if no meaning can use it, unless
// it's a rank that may go unused.
pub fn rank(meanings: [Meaning], word: Str, place: Place) -> List<Meaning>? {
  var ranked = List<Meaning>(), unused = 0
  for meaning in meanings {
    if meaning.step_to_rank() is some(at) {
      ranked.push(meaning.ranked(at, place))
    } else {
      ranked.push(meaning.with_unused_rank(word))
      unused += 1
    }
  }

  // A word has no meanings if its definition has a mistake, which is reported there.
  if 0 < unused == meanings.size and word is not "eldest" | "oldest" | "youngest" { return none }
  ranked
}

// Returns the position of the meaning's one step to a child or sibling, unless it has a rank. A
// parent's children include the person themselves, so the eldest half-brother needn't be the
// father's eldest son.
fn Meaning.step_to_rank(self) -> Int? {
  if not @unused_ranks.is_empty() or @steps.any(step => step.rank is not none) { return none }
  if @steps.count(step => step.move is :child | :sibling) != 1 { return none }
  at = try @steps.find_where(step => step.move is :child | :sibling)
  previous = @steps[..at].last_where(step => step.move != :same)
  if @steps[at].move == :child and previous?.move == :parent { none } else { at }
}

fn Meaning.ranked(self, at: Int, place: Place) -> Meaning {
  var ranked = copy self
  ranked.steps[at].rank = Rank { place, among: @among(at) }
  ranked.text = @text_with(place.name, at)
  ranked
}

// Puts a marriage's number such as "second" before a kinship word. Returns none if that isn't a
// number, or if any meaning can't take one.
pub fn number_marriage(meanings: [Meaning], word: Str) -> List<Meaning>? {
  number = try Ordinal.from_name(word)
  if not meanings.all(meaning => meaning.is_plain_spouse()) { return none }
  meanings.map(meaning => meaning.numbered(number))
}

// Returns true for a wife or a husband who has no number or rank yet.
fn Meaning.is_plain_spouse(self) -> Bool {
  @unused_ranks.is_empty()
    and @steps.filter(step => step.move != :same) is [Step { move: :spouse, number: none, .. }]
}

fn Meaning.numbered(self, number: Ordinal) -> Meaning {
  at = @steps.find_where(step => step.move == :spouse) else panic("only a spouse is numbered")
  var numbered = copy self
  numbered.steps[at].number = number
  numbered.text = @text_with(number.name, at)
  numbered
}

// Returns the text with a word such as "second" before this step.
fn Meaning.text_with(self, word: Str, at: Int) -> Text {
  // The text has a part for each step. In "elder (son's mother)", the rank goes inside the bracket.
  var parts = @text.split_text("'s ").map(part => "{part}")
  inside = parts[at].find_last('(').map(bracket => bracket + 1) else 0
  parts[at].insert(inside, "{word} ")
  parts.join("'s ")
}

// Returns whom a rank on this step counts, going by how the step's two people compare.
fn Meaning.among(self, at: Int) -> Among {
  for pair in @seniorities {
    (first, last) = (min(pair.elder, pair.younger), max(pair.elder, pair.younger))
    if pair.spans(at) and @steps[first..last].count(step => step.move != :same) == 1 {
      return if pair.elder == last { :elder } else { :younger }
    }
  }

  :all
}

// Returns true for a blood relative of the same generation, such as a sister or a cousin.
fn Meaning.is_peer(self) -> Bool {
  @steps.count(step => step.move == :parent) == @steps.count(step => step.move == :child)
    and not @steps.any(step => step.move == :spouse)
}

// Returns true if the meaning says that the relative is older, or younger, than the person they're
// counted from. That may take several comparisons, as in "elder sister's elder brother".
fn Meaning.says(self, comparison: Comparison) -> Bool {
  pairs = @seniorities.filter(pair => (pair.elder > pair.younger) == (comparison == :elder))
  not pairs.is_empty()
    and every at, step in @steps { step.move == :same or pairs.any(pair => pair.spans(at)) }
}

// Returns true if this step is on the way between the two who are compared.
fn Seniority.spans(self, at: Int) -> Bool { min(@elder, @younger) <= at < max(@elder, @younger) }
