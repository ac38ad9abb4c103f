// The basic relationships, which every other kinship word is defined by.

pub type Sex = male | female

// `same` stays with one person, so that a meaning can say whether they're a man or a woman.
pub type Move = same | parent | spouse | sibling | child

// A move from one person to the next, with whatever it says about the sex of each.
pub data Step { move: Move, from: Sex? = none, to: Sex? = none }

// Two positions along a meaning's steps, where 0 is the person that they start from.
pub data Seniority { elder: Int, younger: Int }

// One way to get from a person to their relative.
pub data Meaning {
  text: Text,
  steps: List<Step>,
  seniorities: List<Seniority> = [],
  rankings: List<Text> = [],  // Words such as "eldest son", which don't say who is compared.
} where steps.size > 0

// A word that may come before a kinship word.
pub type Comparison = elder | younger | ranking

pub table comparison_named(word: Str) -> Comparison? {
  "elder" or "older"                 => :elder
  "younger"                          => :younger
  "eldest" or "oldest" or "youngest" => :ranking
  else                               => none
}

pub table Step.word(self) -> Str {
  Step { move: :same, to: some(:male), .. }      => "man"
  Step { move: :same, .. }                       => "woman"
  Step { move: :parent, to: some(:male), .. }    => "father"
  Step { move: :parent, .. }                     => "mother"
  Step { move: :spouse, to: some(:male), .. }    => "husband"
  Step { move: :spouse, .. }                     => "wife"
  Step { move: :sibling, to: some(:male), .. }   => "brother"
  Step { move: :sibling, to: some(:female), .. } => "sister"
  Step { move: :sibling, .. }                    => "sibling"
  Step { move: :child, to: some(:male), .. }     => "son"
  Step { move: :child, to: some(:female), .. }   => "daughter"
  Step { move: :child, .. }                      => "child"
}

// Returns the steps that a basic word may stand for, or none if it isn't a basic word.
table basic_steps(word: Str) -> List<Step>? {
  "man"      => [Step { move: :same, from: :male, to: :male }]
  "woman"    => [Step { move: :same, from: :female, to: :female }]
  "father"   => [father]
  "mother"   => [mother]
  "parent"   => [father, mother]
  "husband"  => [husband]
  "wife"     => [wife]
  "spouse"   => [husband, wife]
  "brother"  => [Step { move: :sibling, to: :male }]
  "sister"   => [Step { move: :sibling, to: :female }]
  "sibling"  => [Step { move: :sibling }]
  "son"      => child_steps(:male)
  "daughter" => child_steps(:female)
  "child"    => child_steps(none)
  else       => none
}

pub const father = Step { move: :parent, to: :male }
pub const mother = Step { move: :parent, to: :female }
const husband = Step { move: :spouse, from: :female, to: :male }
const wife = Step { move: :spouse, from: :male, to: :female }

// A link to a child has to say whether it's from the father or the mother, so there are two.
fn child_steps(to: Sex?) -> List<Step> {
  [Step { move: :child, from: :male, to }, Step { move: :child, from: :female, to }]
}

pub fn basic_meanings(word: Str) -> List<Meaning>? {
  (try basic_steps(word)).map(step => Meaning { text: step.word(), steps: [step] })
}

// Returns the meanings of "A's B", given those of A and of B.
pub fn chain(firsts: [Meaning], seconds: [Meaning]) -> List<Meaning> {
  var chained = List<Meaning>()
  for first in firsts {
    for second in seconds {
      if not is_for_other_parent(second.steps[0], first.last_step().to) {
        chained.push(first.then(second))
      }
    }
  }

  chained
}

// "Father's son" needs only one of the two steps that "son" stands for.
fn is_for_other_parent(step: Step, parent: Sex?) -> Bool {
  step.move == :child and parent is not none and step.from != parent
}

pub fn Meaning.last_step(self) -> Step { @steps[@steps.size - 1] }

fn Meaning.then(self, next: Meaning) -> Meaning {
  shifted = next.seniorities.map(pair => {
    Seniority { elder: pair.elder + @steps.size, younger: pair.younger + @steps.size }
  })

  Meaning {
    text: "{@text}'s {next.text}",
    steps: @steps + next.steps,
    seniorities: @seniorities + shifted,
    rankings: @rankings + next.rankings,
  }
}

// Puts a word such as "elder" before a kinship word. If that already says who is older, as anna
// does, then the younger anna is the younger of the elder brothers, which is just a ranking.
pub fn compare(meanings: [Meaning], word: Str, comparison: Comparison) -> List<Meaning> {
  ages = meanings.filter(meaning => meaning.is_peer()).map(meaning => meaning.age())
  is_ranking = ages.all(age => age is not none and age == ages[0])
  meanings.map(meaning => meaning.compared(word, if is_ranking { :ranking } else { comparison }))
}

// Puts a word such as "elder" before the meaning. Ravi's elder brother or cousin is older than
// Ravi, but his elder son or wife is older than someone who isn't named, so that's just a ranking.
fn Meaning.compared(self, word: Str, comparison: Comparison) -> Meaning {
  var compared = copy self
  compared.text = if @steps.size == 1 { "{word} {@text}" } else { "{word} ({@text})" }
  match comparison {
    :elder | :younger if @age() == comparison => {}
    :elder if @is_peer() => compared.seniorities.push(Seniority { elder: @steps.size, younger: 0 })
    :younger if @is_peer() =>
      compared.seniorities.push(Seniority { elder: 0, younger: @steps.size })
    else => compared.rankings.push(compared.text)
  }

  compared
}

// Returns true for a blood relative of the same generation, such as a sister or a cousin.
fn Meaning.is_peer(self) -> Bool {
  @steps.count(step => step.move == :parent) == @steps.count(step => step.move == :child)
    and not @steps.any(step => step.move == :spouse)
}

// Returns how the relative compares with the person they're counted from, if the meaning says.
fn Meaning.age(self) -> Comparison? {
  for pair in @seniorities {
    if @are_ends(pair.younger, pair.elder) { return :elder }
    if @are_ends(pair.elder, pair.younger) { return :younger }
  }

  none
}

// Returns true if these positions are those of the first person and the last.
fn Meaning.are_ends(self, first: Int, last: Int) -> Bool {
  (@steps[..first] + @steps[last..]).all(step => step.move == :same)
}
