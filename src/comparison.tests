// Compares the program with the model, on small random lists that are often contradictory.
import ./gedcom
import ./listing
import ./resolve
import ./vocabulary
import ./testing/gedcom_reader
import ./testing/label_checks
import ./testing/model { Statement }
import ./testing/model_list { Choice, terms }
import ./testing/reason_checks { false_reasons }
import ./testing/report_checks
import ./testing/samples
import ./testing/sex_checks
import ./testing/tree_checks
import ./testing/trial { Trial, logged_trial }

// A contradiction anywhere in a list makes every reading of the whole list impossible. So this asks
// for less to stand in a meaning's way: the other links, and one more description at most.
fn is_ruled_out(tried: Trial, at: Int, way: Statement) -> Bool {
  var rest = copy tried
  rest.fates[at] = :ambiguous
  not rest.along_with([way]).is_possible()
    or standing_apart_from(tried, at).any(other => rest.excludes(way, other))
}

// Returns the other descriptions, without those that were left out as contradictory.
fn standing_apart_from(tried: Trial, at: Int) -> List<Choice> {
  List
    .filled_by(tried.fates.size, other => other)
    .filter(other => other != at and tried.fates[other] != :contradicted)
    .map(other => tried.made.choices[other])
}

fn check_decisions(tried: Trial) {
  (people, choices) = (tried.made.people, tried.made.ways())
  if tried.is_doubted.has(true) { expect not model.is_possible(people, [], choices) }
  for at, fate in tried.fates {
    match fate {
      :linked(chosen) => {
        others = choices[at].filter(statement => statement != chosen)
        expect not model.is_possible(people, [], [others] + choices[..at] + choices[at + 1..])
        standing = standing_apart_from(tried, at).map(choice => choice.ways)
        expect not model.is_possible(people, [], [others] + standing, tried.sexes)
        expect others.all(other => is_ruled_out(tried, at, other))
      }
      :ambiguous => expect choices[at].count(one => tried.along_with([one]).is_possible()) > 1
      :contradicted => expect not model.is_possible(people, [], choices)
      :already_true(_) => {}
    }
  }
}

// Runs the program on the list, and checks all that it did.
fn compare(text: Str) -> Trial {
  tried = logged_trial(text)
  tree_checks.check_joins(tried)
  tree_checks.check_kept_are_true(tried)
  tree_checks.check_already_true(tried)
  tree_checks.check_people(tried)
  sex_checks.check_none_is_invented(tried)
  sex_checks.check_none_is_lost(tried)
  check_decisions(tried)
  expect false_reasons(tried) == []
  report_checks.check_left_out(tried)
  report_checks.check_settled(tried)
  report_checks.check_loners(tried)
  label_checks.check_notes(tried)
  label_checks.check_seniority(tried)
  label_checks.check_kept_apart(tried)
  label_checks.check_marriage_order(tried)
  tried
}

test "the tree and each decision agree with the model" (seed: u32) {
  _ = compare(samples.common(seed))
}

test "unnamed relatives marry as often as the model allows, whoever has remarried" (
  seed: u32,
  is_male: Bool?,
) {
  _ = compare(samples.with_remarriage(seed, is_male))
}

test "the model finds each obstacle to a reading that would join several listed people" {
  _ = compare("""
    P0 (m):
    P1:
    P2 (remarried): P0's sister's father's son; P4's spouse
    P3: P1's spouse's mother; P1's son's father
    P4: P1's spouse's spouse; P2's spouse's sister
    Remarried (remarried):
    """)
}

test "a sex may follow from one that a contradicted description gave" {
  tried = compare("Sita: Rao's son's son's mother; Rao's spouse\nRao:")
  expect tried.fates[0] == :contradicted and tried.sexes.has((1, true))
}

test "no sex follows from a meaning that only a contradicted description chose" {
  _ = compare("""
    P0: P2's son's daughter; P2's babai's daughter
    P1: P0's babai; P2's sister
    P2: P0's parent
    """)
}

test "a contradiction that rested on the description's own say leaves it ambiguous" {
  tried = compare("""
    P0: P2's babai; P1's parent
    P1: P0's parent; P2's parallel-cousin
    P2: P0's thatha; P0's son's thatha
    """)
  expect tried.is_doubted[4] and tried.fates[4] == :ambiguous and tried.fates[0] == :ambiguous
}

test "two unnamed men who may be one aren't taken for each other's brothers" {
  tried = compare("""
    Ravi:
    Sita: Ravi's brother's wife
    Teja: Ravi's brother's son; Sita's husband's brother's son
    """)
  expect tried.fates[2] is :linked(_)
}

test "a reason cites a rank as it was given, and not as its own join would leave it" {
  _ = compare("""
    P0: P1's father's youngest brother; P2's elder sibling
    P1: P2's eldest son's thatha
    P2: P1's thatha
    """)
}

test "the order that's chosen for ranked children keeps a father before his son's younger uncle" {
  _ = compare("""
    P0:
    P1: P0's youngest anna
    P2: P0's older sibling
    P3 (m): P2's elder parallel-cousin; P2's bidda
    """)
}

test "the model finds an obstacle that rests on an earlier rank's join" {
  _ = compare("""
    P0 (f): P2's wife
    P1 (m): P0's youngest brother's child
    P2: P1's parent
    P3: P0's youngest brother
    """)
}

test "a reason may name an unnamed relative as the person whom the reading would make them" {
  _ = compare("""
    P0 (m): P2's elder sibling's youngest brother
    P1: P2's thatha's eldest son
    P2 (m): P1's younger parallel-cousin
    P3: P0's younger brother
    """)
}

test "the report gives a real reason against anyone's child" (seed: u32) {
  _ = compare(samples.with_children(seed))
}

test "the model agrees where ambiguous descriptions crowd each other" (seed: u32) {
  _ = compare(samples.with_rivals(seed))
}

test "the model agrees on elder and younger, whatever word they come before" (seed: u32) {
  _ = compare(samples.with_comparisons(seed))
}

test "the model agrees on tags, ranks, lines without a name, and every kind of word" (seed: u32) {
  _ = compare(samples.varied(seed))
}

test "nobody is married to an ancestor, and other kin may marry as in the model" (seed: u32) {
  _ = compare(samples.with_descent(seed))
}

test "the model agrees on numbered marriages" (seed: u32) {
  _ = compare(samples.with_numbers(seed))
}

test "the samples reach every kind of reason that names a marriage's number" {
  set_time_limit(120s)
  reports =
    List.filled_by(400, seed => compare(samples.with_numbers(u32(seed))).report.lines.join("\n"))
  kinds = [
    "but the second wife of ",
    "but the first husband of ",
    " would be both the ",
    " would be the second wife of ",
    "thalli: ",
  ]

  expect kinds.filter(kind => not reports.any(text => text.contains(kind))) == []
}

test "the samples reach listed and unnamed ancestors, married to listed and unnamed descendants" {
  set_time_limit(120s)
  var kinds = Set<(Bool, Bool)>()
  for seed in 0..300 {
    for line in compare(samples.with_descent(u32(seed))).report.lines {
      (descendant, some(ancestor)) =
        line.cut_text(" would be married to an ancestor, ") else continue
      kinds.add((descendant.contains("(unnamed"), ancestor.contains("(unnamed")))
    }
  }

  expect kinds.size == 4
}

test "the samples reach every kind of decision" {
  set_time_limit(120s)
  var settled = 0, already_true = 0, ambiguous = 0, contradicted = 0
  for seed in 0..1000 {
    tried = compare(samples.common(u32(seed)))
    for at, fate in tried.fates {
      match fate {
        :linked(_) => if tried.made.choices[at].ways.size > 2 { settled += 1 }
        :already_true(_) => already_true += 1
        :ambiguous => ambiguous += 1
        :contradicted => contradicted += 1
      }
    }
  }

  expect [settled, already_true, ambiguous, contradicted].all(count => count >= 20)
}

test "the samples reach every kind of line in the report" {
  set_time_limit(120s)
  var reports = List<Text>()
  for seed in 0..600 {
    reports.push(compare(samples.varied(u32(seed))).report.lines.join("\n"))
  }

  kinds = [
    "\n    but ",
    "\n    not ",
    "\n    may be ",
    "(m) or (f)",
    "(the Twin of",
    "] (line",
    "man's",
    "order of the children",
    ": not kept",
    "rank is not kept",
    ") is the eldest ",
    "Kept apart",
    "Settled",
  ]

  expect kinds.filter(kind => reports.count(text => text.contains(kind)) < 5) == []
  expect reports.count(text => not text.starts_with("Contra") and not text.starts_with("Ambig"))
    >= 50
}

// Changes one byte of a list, or cuts the list off there.
test "a damaged list is refused or gives a possible tree" (seed: u32, position: u16, byte: u8?) {
  var damaged = copy each(samples.common(seed), samples.varied(seed)).bytes
  at = Int(position) % damaged.size
  if byte is some(replacement) { damaged[at] = replacement } else { damaged.truncate(at) }
  list = listing.parse(damaged.utf8_lossy(), vocabulary.parse(terms)) catch _ { return }
  expect gedcom_reader.world_of(gedcom.write(resolve.resolve(list).family.tree())).is_possible()
}
