// Grows a made-up family, in which every birth and marriage is known, and so is their order.
import random

// People are numbered in the order they were born.
pub data Real {
  is_male: List<Bool> = [],
  parents: List<(Int, Int)?> = [],
  marriages: List<(Int, Int)> = [],
}

fn Real.add(edit self, is_male: Bool, parents: (Int, Int)? = none) -> Int {
  @is_male.push(is_male)
  @parents.push(parents)
  @is_male.size - 1
}

fn Real.marry(edit self, person: Int) { @wed(person, @add(not @is_male[person])) }

fn Real.wed(edit self, person: Int, spouse: Int) {
  @marriages.push(if @is_male[person] { (person, spouse) } else { (spouse, person) })
}

// Each grandparent has remarried in one case out of `odds`, and the cousins are born in any order.
pub fn Real.new(edit rng: random.Rng, odds: Int = 5) -> Real {
  var real = Real {}
  real.marry(real.add(true))
  for grandparent in 0..2 {
    if rng.below(odds) == 0 { real.marry(grandparent) }
  }

  first = real.marriages.size
  children = List.filled_by(2 + rng.below(6), _ => {
    real.add(rng.below(3) > 0, real.marriages[if rng.below(2) == 0 { 0 } else { rng.below(first) }])
  })

  for child in children { real.marry(child) }
  for _ in 0..rng.below(7) {
    _ = real.add(rng.below(2) == 0, real.marriages[first + rng.below(children.size)])
  }

  real
}

// One couple and their children.
pub fn Real.small(edit rng: random.Rng) -> Real {
  var real = Real {}
  real.marry(real.add(true))
  for _ in 0..3 + rng.below(3) { _ = real.add(rng.below(2) == 0, real.marriages[0]) }
  real
}

// Two brothers marry. Once one has a child, he also marries the other's next daughter, and every
// couple may go on having children.
pub fn Real.intermarried(edit rng: random.Rng) -> Real {
  var real = Real {}
  real.marry(real.add(true))
  brothers = List.filled_by(2, _ => real.add(true, real.marriages[0]))
  for brother in brothers { real.marry(brother) }
  for _ in 0..5 + rng.below(3) {
    // The later marriages are the likelier ones.
    count = real.marriages.size
    couple = real.marriages[max(1 + rng.below(count - 1), rng.below(count))]
    baby = real.add(rng.below(2) == 0, couple)
    uncle = if couple.0 == brothers[0] { brothers[1] } else { brothers[0] }
    is_ready = real.spouses(uncle).size == 1 and real.relatives(uncle, "child").size > 0
    if is_ready and not real.is_male[baby] and real.parents[couple.1] is none {
      real.wed(uncle, baby)
    }
  }

  real
}

pub fn Real.ids(self) -> List<Int> { List.filled_by(@is_male.size, id => id) }

pub fn Real.spouses(self, of: Int) -> List<Int> {
  @ids().filter(id => @marriages.has((id, of)) or @marriages.has((of, id)))
}

// Returns the relatives, eldest first. A later spouse happens to be a younger one.
pub fn Real.relatives(self, of: Int, word: Str) -> List<Int> {
  noun = word.cut(' ').1 else word
  @ids().filter(id => {
    is_kin = match noun {
      "father" | "mother" => @parents[of] is some(pair) and (pair.0 == id or pair.1 == id)
      "husband" | "wife" => @spouses(of).has(id)
      "son" | "daughter" | "child" => @parents[id] is some(pair) and (pair.0 == of or pair.1 == of)
      "dayadi" => @relatives(of, "father").any(father => {
        @relatives(father, "brother").any(uncle => @relatives(uncle, "child").has(id))
      })
      "half-brother" => @parents[of] is some(ours)
        and @parents[id] is some(theirs)
        and ours.0 == theirs.0
        and ours.1 != theirs.1
      else => id != of and @parents[of] is not none and @parents[id] == @parents[of]
    }

    is_kin
      and not word.starts_with(if id < of { "younger" } else { "elder" })
      and (noun is "child" | "sibling" | "dayadi"
        or @is_male[id] == (noun is "father" | "husband" | "son" | "brother" | "half-brother"))
  })
}

pub fn Real.reached(self, from: Int, chain: Str) -> List<Int> {
  (first, rest) = chain.cut_text("'s ")
  found = @relatives(from, first)
  if rest is some(more) { found.flat_map(next => @reached(next, more)) } else { found }
}
