// The model's account of ranks, rule by rule as README.md gives them. It uses none of the program's
// code, and does no longer count than those rules need.
import ./model { Holding, World }

pub type Fact = same(Int, Int) | no_later(Int, Int) | earlier(Int, Int)

// Each pair of labels in which the first was born no later than the second, and those in which
// they're known to be two people.
data Order { no_later: Set<(Int, Int)>, earlier: Set<(Int, Int)> }

fn order_in(world: World) -> Order {
  stated = world.ages.map(pair => (world.labels[pair.0], world.labels[pair.1]))
  ranked = world.ranked_ages.map(pair => (world.labels[pair.0], world.labels[pair.1]))
  var no_later = Set.of(stated + ranked + world.everyone().map(id => (id, id)))
  while no_later.keys()
        .flat_map(pair => through(pair, no_later))
        .first_where(p => not no_later.has(p))
      is some(pair) {
    no_later.add(pair)
  }

  firm = no_later.keys().filter(pair => stated.has(pair) or plainly_differ(world, pair.0, pair.1))
  earlier = no_later.keys().filter(((a, b)) => {
    firm.any(((c, d)) => no_later.has((a, c)) and no_later.has((d, b)))
  })

  Order { no_later, earlier: Set.of(earlier) }
}

fn through(first: (Int, Int), pairs: Set<(Int, Int)>) -> List<(Int, Int)> {
  pairs.keys().filter(pair => pair.0 == first.1).map(pair => (first.0, pair.1))
}

fn plainly_differ(world: World, a: Int, b: Int) -> Bool {
  not world.same(a, b)
    and ((world.is_listed(a) and world.is_listed(b))
      or [true, false].any(male => world.has_sex(a, male) and world.has_sex(b, not male))
      or world.siblings.any(((c, d)) => {
        (world.same(a, c) and world.same(b, d)) or (world.same(a, d) and world.same(b, c))
      })
      or world.have_different_numbers(a, b)
      or (only_spouse(world, a) is some(one)
        and only_spouse(world, b) is some(other)
        and one != other))
}

fn only_spouse(world: World, id: Int) -> Int? {
  if not world.marries_once(id, world.has_sex(id, true)) { return none }
  world.kin(id, "spouse").first_where(spouse => world.is_listed(spouse))
}

fn differ(world: World, order: Order, a: Int, b: Int) -> Bool {
  plainly_differ(world, a, b) or order.earlier.has((a, b)) or order.earlier.has((b, a))
}

fn Holding.is_of_child(self) -> Bool { @word.has(' ') }

// Returns true if the person has the parents and the sex that the rank asks for.
fn is_eligible(world: World, rank: Holding, id: Int) -> Bool {
  (model.is_male(rank.word) is not some(male) or world.has_sex(id, male))
    and if rank.is_of_child() {
      world.kin(rank.of, "child").has(id)
    } else {
      world.have_same_parents(id, rank.of)
    }
}

fn is_counted(world: World, order: Order, rank: Holding, id: Int) -> Bool {
  is_eligible(world, rank, id) and match rank.side {
    "elder" => order.earlier.has((id, rank.of))
    "younger" => order.earlier.has((rank.of, id))
    else => rank.is_of_child() or differ(world, order, id, rank.of)
  }
}

fn labeled_ranks(world: World) -> List<Holding> {
  world.ranks.map(rank => {
    Holding { ..rank, holder: world.labels[rank.holder], of: world.labels[rank.of] }
  })
}

// Returns something that follows from the ranks, and that the world lacks.
pub fn next_fact(world: World) -> Fact? {
  if world.ranks.is_empty() { return none }
  order = order_in(world)
  var facts = List<Fact>()
  for (a, b) in order.no_later {
    if a == b or not order.no_later.has((b, a)) { continue }

    // Two eldests who count each other are one, even where that makes the world impossible.
    by_ranks = order_in(World { ..world, ages: [] }).no_later
    if by_ranks.has((a, b)) and by_ranks.has((b, a)) { return :same(a, b) }
  }

  given = labeled_ranks(world)
  ranks = given + given.flat_map(rank => elders_of_second(world, order, rank))
  for rank in ranks {
    for other in ranks.filter(other => count_alike(world, order, rank, other)) {
      if rank.name == other.name and rank.name != "youngest" {
        facts.push(:same(rank.holder, other.holder))
      } else if number(rank.name) is some(low) and number(other.name) is some(high) and low < high {
        facts.push(:earlier(rank.holder, other.holder))
      }
    }

    for id in world.everyone().filter(id => is_eligible(world, rank, id)) {
      facts.append(at_the_ends(world, order, rank, id))
    }
  }

  facts.first_where(fact => match fact {
    :same(a, b) => a != b
    :no_later(a, b) => not order.no_later.has((a, b))
    :earlier(a, b) => not order.earlier.has((a, b))
  })
}

// Nobody who's counted comes before the eldest or after the youngest.
fn at_the_ends(world: World, order: Order, rank: Holding, id: Int) -> List<Fact> {
  (holder, of) = (rank.holder, rank.of)
  (is_first, is_last) = (rank.name is "eldest" | "only", rank.name is "youngest" | "only")

  // Whoever came before the eldest of someone's elders would be an elder too, and so on.
  is_in = is_counted(world, order, rank, id)
  var facts = List<Fact>()
  if is_first and (is_in or (rank.side != "younger" and order.earlier.has((holder, of)))) {
    facts.push(:no_later(holder, id))
  }

  if is_last and (is_in or (rank.side != "elder" and order.earlier.has((of, holder)))) {
    facts.push(:no_later(id, holder))
  }

  is_out = (is_first and order.earlier.has((id, holder)))
    or (is_last and order.earlier.has((holder, id)))
    or (is_first and is_last and differ(world, order, id, holder))
  if is_in or not is_out { return facts }
  has_sex = [id, of].map(one => world.has_sex(one, true) or world.has_sex(one, false))
  match rank.side {
    "elder" => facts.push(:no_later(of, id))
    "younger" => facts.push(:no_later(id, of))
    else => if has_sex[1] or not has_sex[0] or not world.is_listed(of) { facts.push(:same(id, of)) }
  }

  facts
}

table number(name: Str) -> Int? {
  "eldest" or "only" => 1
  "second"           => 2
  "third"            => 3
  "youngest"         => none
  else               => panic("the model doesn't know {name}")
}

// Returns true if a number means the same in both ranks.
fn count_alike(world: World, order: Order, a: Holding, b: Holding) -> Bool {
  if model.is_male(a.word) != model.is_male(b.word) { return false }
  if (a.of, a.side, a.is_of_child()) == (b.of, b.side, b.is_of_child()) { return true }
  a.name != "only"
    and parents_counted(world, order, a) is some(parents)
    and parents_counted(world, order, b) == parents
}

// Returns the parents, or the one remarried parent, if the number counts from their first child.
fn parents_counted(world: World, order: Order, rank: Holding) -> List<Int>? {
  parents = ["father", "mother"].map(word => world.kin(rank.holder, word)[0])
  if rank.is_of_child() {
    return if world.marries_once(rank.of, rank.word.starts_with("his")) {
      parents
    } else {
      [rank.of]
    }
  }

  is_other_sex = model.is_male(rank.word) is some(male) and world.has_sex(rank.of, not male)
  if order.earlier.has((rank.holder, rank.of)) or (rank.side == "" and is_other_sex) {
    parents
  } else {
    none
  }
}

fn counted_before(world: World, order: Order, rank: Holding) -> List<Int> {
  world.everyone().filter(id => {
    is_counted(world, order, rank, id) and order.earlier.has((id, rank.holder))
  })
}

// Any elder brother of a second son is the eldest son.
fn elders_of_second(world: World, order: Order, rank: Holding) -> List<Holding> {
  if rank.name != "second" { return [] }
  counted_before(world, order, rank).map(holder => Holding { ..rank, holder, name: "eldest" })
}

// Returns true if someone has more listed people before them than their number allows.
pub fn is_crowded(world: World) -> Bool {
  if world.ranks.is_empty() { return false }
  order = order_in(world)
  labeled_ranks(world).any(rank => {
    number(rank.name) is some(place)
      and counted_before(world, order, rank).count(id => world.is_listed(id)) >= place
  })
}
