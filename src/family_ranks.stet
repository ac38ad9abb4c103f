// Follows the ranks after each change, by joining people and putting them in order.
part of family

// The one or two ranks that something follows from.
data Grounds { rank: KnownRank, other: KnownRank? = none }

fn Grounds.ranks(self) -> List<KnownRank> {
  if @other is some(other) { [@rank, other] } else { [@rank] }
}

fn MappedHousehold.grounds(self, cited: household.CitedRanks) -> Grounds {
  Grounds { rank: @known_ranks[cited.rank], other: cited.other.map(other => @known_ranks[other]) }
}

data RankedJoin { a: Int, b: Int, ranks: List<KnownRank> }

// What the ranks show that the family doesn't know yet. The elders are listed by the younger
// person.
data News { joins: List<RankedJoin> = [], elders: Map<Int, List<Elder>> = Map() }

fn Family.add_rank(edit self, rank: KnownRank) {
  claim @can_return_to(old self) and @has_people_of(old self) and @has_ranks

  @has_ranks = true
  holder = @prepare_change(rank.holder)
  @nodes[holder].ranks.push(rank)
}

// Adds all that the ranks make of the changes since the checkpoint, or fails with a conflict.
fn Family.follow_ranks(edit self, start: Checkpoint) {
  claim @can_return_to(old self) and @has_only_narrowed(old self)
  claim @has_ranks or @is_same_as(old self)

  if not @has_ranks { return }
  var seen = start.log_size, joined_by = Set<Text>()

  // Each round joins two people, puts two in order, or finds that two who are in order differ.
  for _ in 0..=3 * @nodes.size * @nodes.size {
    changed = @changed_since(seen)
    by_age = @birth_order(changed, :ages) catch found {
      joined_by.add_all(@join_by_rank(@close_loop(found, joined_by)))
      continue
    }

    news = @news_among(@heads_near(changed, by_age))
    seen = @undo_log.size
    if news.joins.is_empty() and news.elders.is_empty() {
      @check_ranked(@changed_since(start.log_size), joined_by)
      return
    }

    for younger, elders in news.elders {
      root = @prepare_change(younger)
      @nodes[root].elders.extend(elders)
    }

    for join in news.joins { joined_by.add_all(@join_by_rank(join)) }
  }

  panic("each round finds something new about two people")
}

fn Family.news_among(self, heads: [Int]) -> News {
  var news = News {}
  for head in heads {
    mapped = @household_under(head) else continue
    members = mapped.household.members
    findings = mapped.household.findings() catch e { fail @crowded(mapped.grounds(e.cited)) }
    for finding in findings {
      grounds = mapped.grounds(finding.cited)
      match finding.fact {
        :same(a, b) =>
          news.joins.push(RankedJoin { a: members[a].id, b: members[b].id, ranks: grounds.ranks() })
        :earlier(link) => {
          elder = Elder { id: members[link.elder].id, source: :ranks(grounds, link.is_strict) }
          news.elders.get_or_insert(members[link.younger].id, []).push(elder)
        }
      }
    }
  }

  news
}

// Returns the parents among whose children these changes may have told us something. A spouse
// counts, since two men with different wives may be known to differ. `by_age` has those who changed
// and all their elders.
fn Family.heads_near(self, changed: [Int], by_age: [Int]) -> List<Int> {
  has_outsiders = by_age.any(root => @has_other_elder(root))
  var heads = Set<Int>()
  for root in changed {
    node = @nodes[root]
    for child in [root] + node.children + node.spouses { heads.extend(@heads_over(child)) }
    if has_outsiders and not node.elders.is_empty() { heads.extend(@heads_around(root)) }
  }

  heads.keys()
}

// Returns the parents who have one child before this person, and may have another after them. That
// one would have a cousin or a half-sibling for an elder.
fn Family.heads_around(self, root: Int) -> List<Int> {
  by_age = @eldest_first([root], :ages)
  outsiders = by_age.filter(elder => @parents(elder) != @parents(root))
  earlier = Set.of(by_age)
  Set.of(outsiders.flat_map(elder => @heads_over(elder))).keys().filter(head => {
    @nodes[head].children.any(child => not earlier.has(@root(child)) and @has_other_elder(child))
  })
}

// Returns the ranks that it went by, in words that name people as they were before the join.
fn Family.join_by_rank(edit self, ranked: RankedJoin) -> Set<Text> {
  claim @can_return_to(old self) and @has_only_narrowed(old self)

  if @root(ranked.a) == @root(ranked.b) { return Set() }
  join = Join { a: ranked.a, b: ranked.b, of: ranked.a, role: :oneself }
  if @obstacle_to(join) is not none { fail @two_holders(ranked) }
  sentences = @rank_sentences(ranked.ranks)
  @join_all([join]) catch conflict { fail conflict.since(sentences) }
  sentences
}

// If each person in a loop may be the next, they're all one. Any other loop is a conflict.
fn Family.close_loop(self, found: BirthLoop, joined_by: Set<Text>) -> RankedJoin {
  var ranks = List<KnownRank>(), is_strict = false, ranked_pair: (Int, Int)? = none
  for at, younger in found.people {
    elder = found.people[(at + 1) % found.people.size]
    ties = @nodes[younger].elders.filter(tie => @root(tie.id) == elder)
    firmest = ties.max_by(tie => (tie.source is :line(_), tie.is_strict()))
    if firmest?.source is some(:ranks(grounds, is_firm)) {
      ranks.extend(grounds.ranks())
      is_strict = is_strict or is_firm
      if ranked_pair is none or not is_firm { ranked_pair = (elder, younger) }
    } else {
      is_strict = true
    }
  }

  (elder, younger) = ranked_pair else fail @explain_loop(found).since(joined_by)
  if not is_strict { return RankedJoin { a: elder, b: younger, ranks } }
  if elder == younger { fail @explain_loop(found).since(@rank_sentences(ranks)) }
  against = @rank_sentences(ranks).keys().join(" and ")
  fail Conflict {
    reason: "{@label(younger)} would be older than {@label(elder)}, though {against}",
  }
}

// A rank's joins may break any of the other rules, and its order may clash with a line of descent.
fn Family.check_ranked(self, changed: [Int], joined_by: Set<Text>) {
  if not joined_by.is_empty() and @impossibility(changed) is some(conflict) {
    fail conflict.since(joined_by)
  }

  _ = @birth_order(changed, :all) catch found {
    _ = @close_loop(found, joined_by)
    panic("a loop through a parent is a conflict, and the other loops have been closed")
  }
}

fn Family.two_holders(self, join: RankedJoin) -> Conflict {
  (pair, both) = ([@root(join.a), @root(join.b)], @both_holders(join.a, join.b))
  held = join.ranks.first_where(rank => pair.has(@root(rank.holder)))
    else return Conflict { reason: "one person would be {both}" }.since(@rank_sentences(join.ranks))
  others = join.ranks.filter(rank => rank != held)
  Conflict { reason: "{@rank_label(held)} would be {both}" }.since(@rank_sentences(others))
}

fn Family.crowded(self, grounds: Grounds) -> Conflict {
  rank = grounds.rank
  reason = "{@label(rank.holder)} would have too many elders to be {@rank_label(rank)}"
  Conflict { reason }.since(@rank_sentences(grounds.ranks()[1..]))
}

// Adds the ranks that led to the conflict to its reason.
fn Conflict.since(self, sentences: Set<Text>) -> Conflict {
  if sentences.is_empty() { return self }
  Conflict { ..self, reason: "{@reason}, since {sentences.keys().join(" and ")}" }
}
