// A slow and obvious model of a family, which uses none of the program's code. People are numbers,
// with the listed ones first.
import ./model_ranks

// The marks on a listed person's line.
pub data Person { is_male: Bool?, is_remarried: Bool }

// A rank or a marriage's number on one of a statement's words. `side` is "elder" or "younger" if
// just those are counted.
pub data Place { at: Int, name: Text, side: Text }

// That the holder has a rank or a marriage's number, as the relative of `of` by this word.
pub data Holding { holder: Int, of: Int, word: Text, name: Text, side: Text }

pub fn Holding.is_number(self) -> Bool { @word is "wife" | "husband" }

// Returns words such as "second elder brother".
pub fn Holding.wording(self) -> Text {
  [@name[..], @side[..], @word.cut(' ').1 else @word[..]].filter(part => part != "").join(" ")
}

// That the subject is the anchor's relative, by basic words. A word for a child begins with "his"
// or "her", for the parent's sex.
pub data Statement {
  subject: Int,
  anchor: Int,
  words: List<Text>,
  ages: List<(Int, Int)>,  // An elder and a younger, by how many words lead to each.
  places: List<Place>,
  unused_ranks: List<Text>,  // Those such as "elder son", which say nothing to the model.
  wording: Text,             // The report's words for all of it.
}

// Returns the ranks and numbers that the statement gives, if it leads through these people.
pub fn Statement.holdings(self, path: [Int]) -> List<Holding> {
  @places.map(place => Holding {
    holder: path[place.at + 1],
    of: path[place.at],
    word: @words[place.at],
    name: place.name,
    side: place.side,
  })
}

pub data World {
  listed: List<Person>,
  labels: List<Int>,                   // Two numbers are one person if they have the same label.
  births: List<(Int, Int, Int)> = [],  // The child, the father and the mother.
  marriages: List<(Int, Int)> = [],    // The husband and the wife.
  sexes: List<(Int, Bool)> = [],       // True for a man.
  siblings: List<(Int, Int)> = [],
  ages: List<(Int, Int)> = [],  // The elder and the younger.
  ranks: List<Holding> = [],  // Such as "second son".
  numbers: List<Holding> = [],  // Such as "second wife".
  ranked_ages: List<(Int, Int)> = [],  // By the ranks, the first is older or is the same person.
  makers: List<Int> = [],  // For each number, the subject of the statement that brought it in.
  paths: List<List<Int>> = [],  // For each statement, its anchor and whom each word leads to.
}

// `sexes` are those that are known in some other way than by a mark.
pub fn World.new(listed: [Person], statements: [Statement], sexes: [(Int, Bool)] = []) -> World {
  ids = List.filled_by(listed.size, id => id)
  var world = World { listed, labels: ids, makers: ids, sexes }
  for id, person in listed {
    if person.is_male is some(is_male) { world.sexes.push((id, is_male)) }
  }

  for position, statement in statements {
    // The last one may be impossible, and that would hide what the ranks make of the others.
    if position == statements.size - 1 and not world.ranks.is_empty() {
      while world.join_some() {}
    }

    var path: List<Int> = [statement.anchor]
    for at, word in statement.words { path.push(world.relative(path[at], word)) }
    for (elder, younger) in statement.ages { world.ages.push((path[elder], path[younger])) }
    for held in statement.holdings(path) { world.add_holding(held) }
    _ = world.make_one(path[path.size - 1], statement.subject)
    world.paths.push(path)
    world.makers.grow_to(world.labels.size, statement.subject)
  }

  while world.join_some() {}
  world
}

fn World.add_holding(edit self, held: Holding) {
  if held.is_number() { @numbers.push(held) } else { @ranks.push(held) }
}

pub fn World.someone(edit self) -> Int {
  @labels.push(@labels.size)
  @labels.size - 1
}

pub fn World.wed(edit self, husband: Int, wife: Int) {
  @marriages.push((husband, wife))
  @sexes.extend([(husband, true), (wife, false)])
}

// Returns true if the word is for a man, false if it's for a woman, and none if it doesn't say.
pub table is_male(word: Str) -> Bool? {
  "man" or "father" or "husband" or "brother" or "his son" or "her son" => true
  "woman" or "mother" or "wife" or "sister" or "his daughter" or "her daughter" => false
  else => none
}

// Returns a new father and mother for the child.
fn World.beget(edit self, child: Int) -> (Int, Int) {
  father = @someone()
  mother = @someone()
  @wed(father, mother)
  @births.push((child, father, mother))
  (father, mother)
}

fn World.relative(edit self, of: Int, word: Str) -> Int {
  relative = @someone()
  if is_male(word) is some(male) { @sexes.push((relative, male)) }
  match word.cut(' ').0 {
    "man" | "woman" => _ = @make_one(relative, of)
    "father" => _ = @make_one(relative, @beget(of).0)
    "mother" => _ = @make_one(relative, @beget(of).1)
    "his" => _ = @make_one(of, @beget(relative).0)
    "her" => _ = @make_one(of, @beget(relative).1)
    "husband" => @wed(relative, of)
    "wife" => @wed(of, relative)
    "brother" | "sister" | "sibling" => {
      (father, mother) = @beget(of)
      @births.push((relative, father, mother))
      @siblings.push((of, relative))
    }
    else => panic("the model doesn't know {word}")
  }

  relative
}

pub fn World.same(self, a: Int, b: Int) -> Bool { @labels[a] == @labels[b] }

fn World.make_one(edit self, a: Int, b: Int) -> Bool {
  (kept, dropped) = (@labels[a], @labels[b])
  @labels = @labels.map(label => if label == dropped { kept } else { label })
  kept != dropped
}

pub fn World.marries_once(self, id: Int, is_male: Bool) -> Bool {
  // In an impossible world, one person may have several lines.
  lines = List.filled_by(@listed.size, at => at).filter(at => @same(at, id))
  if not lines.is_empty() { return lines.any(at => not @listed[at].is_remarried) }
  @listed.filter(person => person.is_remarried).all(person => person.is_male == some(not is_male))
}

fn World.join_some(edit self) -> Bool {
  var joins = List<(Int, Int)>()
  for a in @births {
    for b in @births {
      if @same(a.0, b.0) { joins.extend([(a.1, b.1), (a.2, b.2)]) }
    }
  }

  for a in @marriages {
    for b in @marriages {
      if @same(a.0, b.0) and @marries_once(a.0, is_male: true) { joins.push((a.1, b.1)) }
      if @same(a.1, b.1) and @marries_once(a.1, is_male: false) { joins.push((a.0, b.0)) }
    }
  }

  // One number is one person.
  for a in @numbers {
    for b in @numbers {
      if @same(a.of, b.of) and a.name == b.name { joins.push((a.holder, b.holder)) }
    }
  }

  (a, b) = joins.first_where(pair => not @same(pair.0, pair.1)) else return @follow_a_rank()
  @make_one(a, b)
}

fn World.follow_a_rank(edit self) -> Bool {
  fact = model_ranks.next_fact(self) else return false
  match fact {
    :same(a, b) => _ = @make_one(a, b)
    :no_later(a, b) => @ranked_ages.push((a, b))
    :earlier(a, b) => @ages.push((a, b))
  }

  true
}

// Returns the labels of a person's "father", "mother", "child" or "spouse".
pub fn World.kin(self, of: Int, word: Str) -> List<Int> {
  ids: List<Int> = match word {
    "father" => @births.filter(birth => @same(birth.0, of)).map(birth => birth.1)
    "mother" => @births.filter(birth => @same(birth.0, of)).map(birth => birth.2)
    "child" =>
      @births.filter(birth => @same(birth.1, of) or @same(birth.2, of)).map(birth => birth.0)
    else => @marriages.filter(pair => @same(pair.0, of)).map(pair => pair.1)
      + @marriages.filter(pair => @same(pair.1, of)).map(pair => pair.0)
  }

  ids.map(id => @labels[id])
}

// Returns each person's label, once.
pub fn World.everyone(self) -> List<Int> { Set.of(@labels).keys() }

pub fn World.is_listed(self, id: Int) -> Bool { @labels[..@listed.size].has(@labels[id]) }

// Returns true if the person is listed, or a statement passes through them.
pub fn World.is_mentioned(self, id: Int) -> Bool {
  @is_listed(id) or @paths.any(path => path.any(other => @same(other, id)))
}

pub fn World.has_sex(self, id: Int, male: Bool) -> Bool {
  @sexes.any(sex => @same(sex.0, id) and sex.1 == male)
}

// Returns the labels along each way to follow the words, starting with the anchor's.
pub fn World.routes(self, anchor: Int, words: [Text]) -> List<List<Int>> {
  var found: List<List<Int>> = [[@labels[anchor]]]
  for at, word in words {
    found = found.flat_map(route => @known_as(route[at], word).map(next => route + [next]))
  }

  found
}

fn World.known_as(self, of: Int, word: Str) -> List<Int> {
  found: List<Int> = match word.cut(' ').0 {
    "man" | "woman" => [of]
    "father" | "mother" => @kin(of, word)
    "husband" | "wife" => @kin(of, "spouse")
    "his" | "her" => if @has_sex(of, word.starts_with("his")) { @kin(of, "child") } else { [] }
    else => @everyone().filter(other => other != of and @have_same_parents(of, other))
  }

  Set.of(found).keys().filter(id => is_male(word) is not some(male) or @has_sex(id, male))
}

pub fn World.have_same_parents(self, a: Int, b: Int) -> Bool {
  ["father", "mother"].all(word => @kin(a, word).any(parent => @kin(b, word).has(parent)))
}

pub fn World.is_older(self, elder: Int, younger: Int) -> Bool {
  not @same(elder, younger) and World { ..self, ages: @ages + [(younger, elder)] }.has_loop()
}

pub fn World.could_be_one(self, a: Int, b: Int) -> Bool {
  var joined = copy self
  _ = joined.make_one(a, b)
  while joined.join_some() {}
  joined.is_possible()
}

// Returns true if anyone who was given this rank would have to be its holder.
pub fn World.implies(self, held: Holding) -> Bool {
  var tried = copy self
  other = tried.relative(held.of, held.word)
  if held.side == "elder" { tried.ages.push((other, held.of)) }
  if held.side == "younger" { tried.ages.push((held.of, other)) }
  tried.add_holding(Holding { ..held, holder: other })
  while tried.join_some() {}
  tried.same(other, held.holder)
}

pub fn World.is_possible(self) -> Bool {
  Set.of(@labels[..@listed.size]).size == @listed.size
    and not @has_own_sibling()
    and not @sexes.any(sex => @has_both_sexes(sex.0))
    and not @has_close_marriage()
    and not @has_loop()
    and @marriages_to_ancestors().is_empty()
    and not model_ranks.is_crowded(self)
    and not @numbers.any(held => @have_different_numbers(held.holder, held.holder))
    and not @numbers.any(held => @is_one_too_many(held))
}

pub fn World.have_different_numbers(self, a: Int, b: Int) -> Bool {
  @numbers.any(one => {
    @same(one.holder, a) and @numbers.any(other => {
      @same(other.holder, b) and @same(one.of, other.of) and one.name != other.name
    })
  })
}

// Returns true for a later marriage of someone who married once.
pub fn World.is_one_too_many(self, held: Holding) -> Bool {
  held.name != "first" and @marries_once(held.of, is_male: held.word == "wife")
}

pub fn World.has_own_sibling(self) -> Bool { @siblings.any(pair => @same(pair.0, pair.1)) }

pub fn World.has_both_sexes(self, id: Int) -> Bool { @has_sex(id, true) and @has_sex(id, false) }

pub fn World.has_close_marriage(self) -> Bool {
  @marriages.any(pair => @are_close_kin(pair.0, pair.1))
}

// Returns true if one is the other's parent, or they share a parent.
fn World.are_close_kin(self, a: Int, b: Int) -> Bool {
  ours = [@labels[a]] + @kin(a, "father") + @kin(a, "mother")
  ours.any(label => {
    label == @labels[b] or @kin(b, "father").has(label) or @kin(b, "mother").has(label)
  })
}

// Returns the labels of each descendant and ancestor who are married, in that order.
pub fn World.marriages_to_ancestors(self) -> List<(Int, Int)> {
  couples = @marriages.map(pair => (@labels[pair.0], @labels[pair.1]))
  (couples + couples.map(pair => (pair.1, pair.0))).filter(pair => @ancestors(pair.0).has(pair.1))
}

fn World.ancestors(self, of: Int) -> List<Int> {
  var found = List<Int>(), waiting: List<Int> = [of]
  while waiting.pop() is some(child) {
    for parent in @kin(child, "father") + @kin(child, "mother") {
      if found.has(parent) { continue }
      found.push(parent)
      waiting.push(parent)
    }
  }

  found
}

// Sets aside those whom nobody was born before, until only loops are left.
pub fn World.has_loop(self) -> Bool {
  var earlier = @ages
    + @ranked_ages.filter(pair => not @same(pair.0, pair.1))
    + @births.flat_map(birth => [(birth.1, birth.0), (birth.2, birth.0)])
  loop {
    left = earlier.filter(pair => earlier.any(other => @same(other.1, pair.0)))
    if left.size == earlier.size { return not left.is_empty() }
    earlier = left
  }
}

// Returns true if one statement of each choice can be true, along with those that are given.
pub fn is_possible(
  listed: [Person],
  given: [Statement],
  choices: [List<Statement>],
  sexes: [(Int, Bool)] = [],
) -> Bool {
  if not World(listed, given, sexes).is_possible() { return false }
  choice = choices.first() else return true
  choice.any(statement => is_possible(listed, given + [statement], choices[1..], sexes))
}
